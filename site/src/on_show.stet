// The game on show, and the saved progress that it's a part of.
import storage
import ./animation
import ./herds
import ./hints
import ./pointing
import ./rules/game { Game }
import ./rules/level { Level }
import ./rules/maps
import ./rules/progress { Progress }

live progress_slot = storage.slot("who-wears-the-bell", Progress {}, on.outside_change: catch_up())
pub live progress = @progress_slot.value

// Tabs can show different levels, but those on the same one share its game.
pub var game = @progress.resume_tab(herds.opening_levels(), herds.tab_level_id)

// Whether the game is still just as it came by a link.
pub var is_as_sent = false

pub live pasture_number = maps.pasture_number(@game.level)
pub live mountain = @game.chart.mountain
pub live is_won = @game.herd.is_home() and not animation.is_walking
pub live can_move = not animation.is_walking and not @is_won

// The moves of a game on this level that was set aside.
pub live offer = @progress.offer(@game.level)

// Why a game is put on show.
pub type Cause =
  | transfer    // The player made a move.
  | switch      // The player pressed Undo or Restart, or opened a level.
  | arrival     // A herd was dealt or linked to, and its game is just as it was left.
  | sent        // The game came by a link, in place of the one that its herd had.
  | taken_back  // The game had been set aside.
  | other_tab   // Another tab changed the game, and has saved it.

// The game changes only here, so every difference between the causes is in this and `save`.
pub fn put(next: Game, cause: Cause) {
  animation.stop()
  pointing.put_back()
  if cause != :transfer { hints.forget_last_found() }
  @is_as_sent = cause == :sent
  @game = next
  if cause != :other_tab { save(next, cause) }
}

fn save(next: Game, cause: Cause) {
  // A link's transfers count as the player's do, for "Your herds".
  if cause is :transfer | :sent { herds.note_transfer(next.level) }
  herds.note_latest(next.level)
  @progress_slot.change(it => match cause {
    :arrival => it.visit(next.level)
    :sent => it.receive(next)
    :taken_back => it.take_back(next)
    else => it.record(next)
  })
}

// Shows a herd that was dealt or linked to.
pub fn arrive(level: Level) { put(@progress.resume(level), :arrival) }

// Forgets the game that's on offer.
pub fn forget() {
  (level, named) = (@game.level, @offer else return)
  @progress_slot.change(it => it.forget(level, named))
}

// A tab that fell behind would save its old game over the moves that were made in another.
fn catch_up() {
  if not @progress.moves.has(@game.level.id) { return }

  shared = @progress.resume(@game.level)
  if shared != @game { put(shared, :other_tab) }
}

// This also runs as the page opens, since a tab may be reloaded before it has saved anything. It
// runs again if Back revives the page from the browser's cache, after a link took the tab
// elsewhere.
task remember_level {
  restart on @game.level.id, herds.tab_level_id

  herds.note_tab_level(@game.level)
}
