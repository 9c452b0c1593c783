// What the player's controls do.
import ./address
import ./animation
import ./dealing
import ./hints
import ./links
import ./on_show
import ./pointing
import ./preview
import ./rules/game { Game }
import ./rules/herd { Collar }
import ./rules/level { Level }

// A press can move the focus, and so change the preview too late for anyone to see. This is the
// move that was on show when the last press began.
var seen: Collar? = none

pub fn note_press() { @seen = preview.move }

pub fn hover(cow: Size?) {
  if on_show.can_move { pointing.hover(cow) }
}

pub fn focus(cow: Size?) {
  if on_show.can_move { pointing.focus(cow) }
}

// Picks up this cow's bell, puts it back, or gives her the one that's held. A move that isn't the
// one on show is shown first.
pub fn choose(cow: Size) {
  if not on_show.can_move { return }

  if on_show.game.herd.bell_on(cow) is some(bell) {
    if pointing.held == bell { pointing.put_back() } else { pointing.pick_up(bell) }
  } else if preview.move_to(cow) is some(move) and @seen == move {
    make_move(move)
  } else {
    pointing.tap(cow)
  }
}

pub fn ask_for_hint() {
  if on_show.can_move { pointing.show_hint(hints.ask(on_show.game)) }
}

fn make_move(move: Collar) {
  move_on()
  stages = preview.stages_of(move)
  var next = copy on_show.game
  next.play(move)
  on_show.put(next, :transfer)
  animation.act_out(stages)
}

pub fn undo() { switch_to(on_show.game.undone()) }

pub fn restart() {
  if not on_show.game.moves.is_empty() { switch_to(on_show.game.restarted()) }
}

pub fn open(level: Level) {
  resumed = on_show.progress.resume(level)
  switch_to(if resumed.herd.is_home() { resumed.restarted() } else { resumed })
}

fn switch_to(other: Game) {
  move_on()
  on_show.put(other, :switch)
}

// Goes back to the game that's on offer.
pub fn take_back() {
  taken = Game(on_show.game.level, moves: on_show.offer else return)
  cancel_arrivals()
  on_show.put(taken, :taken_back)
}

pub fn deal() {
  if dealing.is_running { return }

  move_on()
  dealing.deal()
}

// No herd that's on its way may take the place of the game that the player has just chosen.
fn cancel_arrivals() {
  dealing.cancel()
  links.cancel()
}

// The same, and it also gives up on a link that's waiting in the address for a reload.
fn move_on() {
  cancel_arrivals()
  address.drop_link()
}
