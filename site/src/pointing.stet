// The bell that the player holds, and the cow that's pointed at.
import ./hints { Hint }
import ./rules/bells { Bell }
import ./sound

// The bell that the player has picked up. It stays on its cow until it's given to another.
pub var held: Bell? = none

// The cow under the mouse, and the one with the focus.
var hovered: Size? = none
var focused: Size? = none

// The cow who was last picked without a move being made. A finger can't hover, so its first tap on
// a cow only shows what would happen.
pub var tapped: Size? = none

pub var hint: Hint? = none

pub live pointed = @hovered else @focused
pub live suggested_cow: Size? = if @hint is some(:suggested(move, _)) { move.cow } else { none }

// The cow whose move is previewed, if she has one.
pub live considered_cow = @tapped else @pointed else @suggested_cow

pub fn hover(cow: Size?) {
  if cow is some(next) { turn_to(next) }
  @hovered = cow
}

pub fn focus(cow: Size?) {
  if cow is some(next) { turn_to(next) }
  @focused = cow
}

// Whatever last pointed at a cow takes over the preview.
fn turn_to(cow: Size) {
  @hovered = none
  if @held is not none and @tapped != cow { @tapped = none }
}

pub fn tap(cow: Size) { @tapped = cow }

pub fn pick_up(bell: Bell) {
  (@held, @tapped, @hint) = (bell, none, none)
  sound.ring(bell)
}

pub fn put_back() {
  (@held, @hint) = (none, none)
  (@hovered, @focused, @tapped) = (none, none, none)
}

pub fn show_hint(given: Hint) {
  put_back()
  if given is :suggested(move, _) { pick_up(move.bell) }
  @hint = given
}
