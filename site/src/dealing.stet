// Deals a fresh herd. The game on show can be played meanwhile.
import worker
import widgets/toasts
import ./herds
import ./on_show
import ./solver
import ./words { offline }

pub live is_running = deal.running

pub action deal() {
  skip if running

  pasture = on_show.pasture_number
  barred = herds.book.played.map(puzzle => puzzle.query) + [on_show.game.level.id]
  seed = Random.below(Int.max_value())
  match await worker.run(() => solver.deal_on(pasture, barred, seed)) {
    some(some(puzzle)) => on_show.arrive(puzzle.trusted_level())
    some(none) => toasts.show("No fresh herd was found this time. Try again.", kind: :error)
    none => toasts.show("No herd can be dealt. {offline}", kind: :error)
  }
}

pub fn cancel() { deal.stop() }
