// The game that's being played, and the move that's being chosen.
import storage
import ./animation
import ./guests
import ./hints { Hint }
import ./rules/bells { Bell }
import ./rules/game { Game }
import ./rules/herd { Collar, Herd }
import ./rules/herdbook { Herdbook }
import ./rules/level { Level }
import ./rules/maps { own_levels }
import ./rules/progress { Progress }
import ./rules/puzzle { Puzzle }
import ./rules/walk { stretch }
import ./sound

live store = storage.slot("who-wears-the-bell", Progress {}, on.outside_change: catch_up())
pub live saved = @store.value

live herd_store = storage.slot("who-wears-the-bell.herds", Herdbook {})
pub live herdbook = @herd_store.value

// The id of this tab's level. No game is lost if it can't be saved, so that needs no notice.
live tab_level_id =
  storage.slot<Text?>("who-wears-the-bell.pasture", none, area: :tab, shows_notice: false)

// This tab's herd, if it's a guest. Until it's been played, it may be saved nowhere else.
live tab_puzzle =
  storage.slot<Puzzle?>("who-wears-the-bell.guest", none, area: :tab, shows_notice: false)

// Tabs can show different herds, but those on the same one share its game.
pub var current = @saved.resume_tab(
  own_levels + [@tab_puzzle.value, @herdbook.latest].filter_map(puzzle => (try puzzle).level()),
  @tab_level_id.value,
)

// This also runs as the page opens, since a tab may be reloaded before it has saved anything. It
// runs again if Back revives the page from the browser's cache, after a link took the tab
// elsewhere.
task remember_level {
  restart on @current.level.id, @tab_level_id.value

  @tab_level_id.set(@current.level.id)
  @tab_puzzle.set(Puzzle.from(@current.level))
}

// Whether the game on show is still just as it came by a link.
pub var is_as_sent = false

// The moves of a game on this herd that was set aside.
pub live offer = @saved.offer(@current.level)

// The bell that the player has picked up. It stays on its cow until it's given to another.
pub var held: Bell? = none

// The cow under the mouse, and the one with the focus.
var hovered: Size? = none
var focused: Size? = none

// The cow who was last picked without a move being made. A finger can't hover, so its first tap on
// a cow only shows what would happen.
pub var tapped: Size? = none

// A press can move the focus, and so change the preview too late for anyone to see. This is the
// move that was on show when the last press began.
var seen: Collar? = none

pub var hint: Hint? = none

pub live pasture_number = maps.pasture_number(@current.level)
pub live mountain = @current.chart.mountain
pub live is_won = @current.herd.is_home() and not animation.is_walking
pub live can_move = not animation.is_walking and not @is_won
pub live suggested_cow: Size? = if @hint is some(:suggested(move, _)) { move.cow } else { none }
live pointed = @hovered else @focused
pub live considered = move_to(@tapped else @pointed else @suggested_cow)
pub live forecast: List<Herd> = if @considered is some(move) { stages_of(move) } else { [] }
pub live shown = animation.herd else @forecast.first() else @current.herd

// No move is on show, so a bell will change necks before the herd that's shown takes a step.
pub live is_undecided = @can_move and @considered is none

// The bell whose reach is drawn.
pub live sounded = @held else if @pointed is some(cow) { @current.herd.bell_on(cow) } else { none }

pub fn note_press() { @seen = @considered }

pub fn hover(cow: Size?) {
  if not @can_move { return }
  if cow is some(next) { turn_to(next) }
  @hovered = cow
}

pub fn focus(cow: Size?) {
  if not @can_move { return }
  if cow is some(next) { turn_to(next) }
  @focused = cow
}

// Whatever last pointed at a cow takes over the preview.
fn turn_to(cow: Size) {
  @hovered = none
  if @held is not none and @tapped != cow { @tapped = none }
}

// Picks up this cow's bell, puts it back, or gives her the one that's held. A move that isn't the
// one on show is shown first.
pub fn choose(cow: Size) {
  if not @can_move { return }

  if @current.herd.bell_on(cow) is some(bell) {
    if @held == bell { put_back() } else { pick_up(bell) }
  } else if move_to(cow) is some(move) {
    if @seen == move { make_move(move) } else { @tapped = cow }
  } else {
    @tapped = cow
  }
}

fn pick_up(bell: Bell) {
  (@held, @tapped, @hint) = (bell, none, none)
  sound.ring(bell)
}

pub fn put_back() {
  (@held, @hint) = (none, none)
  (@hovered, @focused, @tapped) = (none, none, none)
}

pub fn ask_for_hint() {
  if not @can_move { return }

  put_back()
  given = hints.ask(@current)
  if given is :suggested(move, _) { pick_up(move.bell) }
  @hint = given
}

fn move_to(target: Size?) -> Collar? {
  cow = try target
  if @current.herd.bell_on(cow) is not none { return none }
  Collar { bell: try @held, cow }
}

fn stages_of(move: Collar) -> List<Herd> {
  stretch(@current.herd, @mountain, move) catch _ { panic("the page offered an illegal move") }
}

fn make_move(move: Collar) {
  guests.cancel()
  stages = stages_of(move)
  put_back()
  @current.play(move)
  @is_as_sent = false
  note_transfer(@current.level)
  save(@current)
  animation.act_out(stages)
}

pub fn undo() { switch_to(@current.undone()) }

pub fn restart() {
  if not @current.moves.is_empty() { switch_to(@current.restarted()) }
}

pub fn open(level: Level) {
  resumed = @saved.resume(level)
  switch_to(if resumed.herd.is_home() { resumed.restarted() } else { resumed })
}

// Shows a herd that was dealt or linked to, with its game just as it was left.
pub fn arrive(level: Level) {
  show(@saved.resume(level))
  remember_guest(level)
  @store.change(it => it.visit(level))
}

// Shows a game that came by a link, in place of the one that its herd had.
pub fn receive(sent: Game) {
  show(sent)
  @is_as_sent = true
  note_transfer(sent.level)
  remember_guest(sent.level)
  @store.change(it => it.receive(sent))
}

pub fn take_offer() {
  taken = Game(@current.level, moves: @offer else return)

  // A link that's only waiting for a reload stays in the address.
  if guests.is_dealing or guests.is_opening { guests.cancel() }
  show(taken)
  remember_guest(taken.level)
  @store.change(it => it.take_back(taken))
}

pub fn drop_offer() {
  (level, named) = (@current.level, @offer else return)
  @store.change(it => it.forget(level, named))
}

// A tab that fell behind would save its old game over the moves that were made in another.
fn catch_up() {
  if not @saved.moves.has(@current.level.id) { return }

  shared = @saved.resume(@current.level)
  if shared != @current { show(shared) }
}

fn switch_to(take other: Game) {
  guests.cancel()
  show(other)
  save(@current)
}

fn show(take other: Game) {
  animation.stop()
  put_back()
  hints.forget_last_found()
  @is_as_sent = false
  @current = other
}

fn save(played: Game) {
  remember_guest(played.level)
  @store.change(it => it.record(played))
}

fn note_transfer(level: Level) {
  if Puzzle.from(level) is some(puzzle) { @herd_store.change(it => it.note_transfer(puzzle)) }
}

fn remember_guest(level: Level) {
  if Puzzle.from(level) is some(puzzle) { @herd_store.change(it => it.latest = copy puzzle) }
}
