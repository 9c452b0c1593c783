// The game that's being played, and the move that's being chosen.
import storage
import ./animation
import ./guests
import ./herds
import ./hints
import ./pointing
import ./rules/game { Game }
import ./rules/herd { Collar, Herd }
import ./rules/level { Level }
import ./rules/maps
import ./rules/progress { Progress }
import ./rules/walk { stretch }

live store = storage.slot("who-wears-the-bell", Progress {}, on.outside_change: catch_up())
pub live saved = @store.value

// Tabs can show different herds, but those on the same one share its game.
pub var current = @saved.resume_tab(herds.opening_levels(), herds.tab_level_id)

// This also runs as the page opens, since a tab may be reloaded before it has saved anything. It
// runs again if Back revives the page from the browser's cache, after a link took the tab
// elsewhere.
task remember_level {
  restart on @current.level.id, herds.tab_level_id

  herds.note_tab_level(@current.level)
}

// Whether the game on show is still just as it came by a link.
pub var is_as_sent = false

// The moves of a game on this herd that was set aside.
pub live offer = @saved.offer(@current.level)

// A press can move the focus, and so change the preview too late for anyone to see. This is the
// move that was on show when the last press began.
var seen: Collar? = none

pub live pasture_number = maps.pasture_number(@current.level)
pub live mountain = @current.chart.mountain
pub live is_won = @current.herd.is_home() and not animation.is_walking
pub live can_move = not animation.is_walking and not @is_won
pub live considered = move_to(pointing.considered_cow)
pub live forecast: List<Herd> = if @considered is some(move) { stages_of(move) } else { [] }
pub live shown = animation.herd else @forecast.first() else @current.herd

// No move is on show, so a bell will change necks before the herd that's shown takes a step.
pub live is_undecided = @can_move and @considered is none

// The bell whose reach is drawn.
pub live sounded = pointing.held
  else if pointing.pointed is some(cow) { @current.herd.bell_on(cow) } else { none }

pub fn note_press() { @seen = @considered }

pub fn hover(cow: Size?) {
  if @can_move { pointing.hover(cow) }
}

pub fn focus(cow: Size?) {
  if @can_move { pointing.focus(cow) }
}

// Picks up this cow's bell, puts it back, or gives her the one that's held. A move that isn't the
// one on show is shown first.
pub fn choose(cow: Size) {
  if not @can_move { return }

  if @current.herd.bell_on(cow) is some(bell) {
    if pointing.held == bell { pointing.put_back() } else { pointing.pick_up(bell) }
  } else if move_to(cow) is some(move) {
    if @seen == move { make_move(move) } else { pointing.tap(cow) }
  } else {
    pointing.tap(cow)
  }
}

pub fn ask_for_hint() {
  if @can_move { pointing.show_hint(hints.ask(@current)) }
}

fn move_to(target: Size?) -> Collar? {
  cow = try target
  if @current.herd.bell_on(cow) is not none { return none }
  Collar { bell: try pointing.held, cow }
}

fn stages_of(move: Collar) -> List<Herd> {
  stretch(@current.herd, @mountain, move) catch _ { panic("the page offered an illegal move") }
}

fn make_move(move: Collar) {
  guests.cancel()
  stages = stages_of(move)
  pointing.put_back()
  @current.play(move)
  @is_as_sent = false
  herds.note_transfer(@current.level)
  save(@current)
  animation.act_out(stages)
}

pub fn undo() { switch_to(@current.undone()) }

pub fn restart() {
  if not @current.moves.is_empty() { switch_to(@current.restarted()) }
}

pub fn open(level: Level) {
  resumed = @saved.resume(level)
  switch_to(if resumed.herd.is_home() { resumed.restarted() } else { resumed })
}

// Shows a herd that was dealt or linked to, with its game just as it was left.
pub fn arrive(level: Level) {
  show(@saved.resume(level))
  herds.note_latest(level)
  @store.change(it => it.visit(level))
}

// Shows a game that came by a link, in place of the one that its herd had.
pub fn receive(sent: Game) {
  show(sent)
  @is_as_sent = true
  herds.note_transfer(sent.level)
  herds.note_latest(sent.level)
  @store.change(it => it.receive(sent))
}

pub fn take_offer() {
  taken = Game(@current.level, moves: @offer else return)

  // A link that's only waiting for a reload stays in the address.
  if guests.is_dealing or guests.is_opening { guests.cancel() }
  show(taken)
  herds.note_latest(taken.level)
  @store.change(it => it.take_back(taken))
}

pub fn drop_offer() {
  (level, named) = (@current.level, @offer else return)
  @store.change(it => it.forget(level, named))
}

// A tab that fell behind would save its old game over the moves that were made in another.
fn catch_up() {
  if not @saved.moves.has(@current.level.id) { return }

  shared = @saved.resume(@current.level)
  if shared != @current { show(shared) }
}

fn switch_to(take other: Game) {
  guests.cancel()
  show(other)
  save(@current)
}

fn show(take other: Game) {
  animation.stop()
  pointing.put_back()
  hints.forget_last_found()
  @is_as_sent = false
  @current = other
}

fn save(played: Game) {
  herds.note_latest(played.level)
  @store.change(it => it.record(played))
}
