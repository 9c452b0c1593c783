// Deals a herd, or brings one in by its link. The game on show can be played meanwhile.
import browser
import router
import worker
import widgets/toasts
import ./herds
import ./on_show
import ./rules/level { Level }
import ./rules/link { Fault, Link, is_link, read_transfers }
import ./rules/puzzle { Puzzle, known_level, link_to }
import ./rules/sending { game_from, transfers_of }
import ./solver
import ./words { reason_for }

const offline = "Part of the page couldn't be loaded, so try again when you're online."

live address = router.url.cut('#').0
live path: Text = @address.cut('?').0
live query: Text = @address.cut('?').1 else ""

pub live is_dealing = deal.running
pub live is_opening = open_link.running

// The whole address of the herd on show.
pub fn own_link() -> Text { address_of(link_to(on_show.game.level).query()) }

// The same, with the transfers so far.
pub fn game_link() -> Text {
  address_of(link_to(on_show.game.level).query_with(transfers_of(on_show.game)))
}

fn address_of(search: Str) -> Text { "{window.origin}{@path}?{search}" }

pub action deal() {
  skip if running

  stop_opening()
  pasture = on_show.pasture_number
  barred = herds.book.played.map(puzzle => puzzle.query) + [on_show.game.level.id]
  seed = Random.below(Int.max_value())
  match await worker.run(() => solver.deal_on(pasture, barred, seed)) {
    some(some(puzzle)) => arrive(level_of(puzzle))
    some(none) => toasts.show("No fresh herd was found this time. Try again.", kind: :error)
    none => toasts.show("No herd can be dealt. {offline}", kind: :error)
  }
}

task follow_link {
  if is_link(@query) { open_link(@query) }
}

data SolverMissing {}

action open_link(text: Text) {
  skip if running

  await bring_in(text) catch error {
    match error {
      Fault(fault) => refuse(reason_for(fault))

      // Nothing is known to be wrong with the link, so it stays for a reload to try again.
      SolverMissing(_) => return refuse(offline)
    }
  }

  drop_link()
}

fn bring_in(text: Str) {
  link = Link.read(text)
  transfers = read_transfers(text)
  level = known_level(link, herds.book.puzzles())
    else match await worker.run(() => solver.solve(link)) {
      some(some(puzzle)) => level_of(puzzle)
      some(none) => return refuse("No way was found to bring its herd home.")
      none => fail SolverMissing {}
    }

  if transfers is some(sent) { on_show.put(game_from(level, sent), :sent) } else { arrive(level) }
}

fn arrive(level: Level) { on_show.put(on_show.progress.resume(level), :arrival) }

fn level_of(puzzle: Puzzle) -> Level { puzzle.level() else panic("a route doesn't lead home") }

fn refuse(reason: Str) {
  toasts.show("That link can't be opened. {reason}", kind: :error, duration: 0s)
}

pub fn cancel() {
  deal.stop()
  stop_opening()
}

fn stop_opening() {
  open_link.stop()
  drop_link()
}

// If the link stayed in the address, a reload would go back to it from wherever the tab had gone.
fn drop_link() {
  if is_link(@query) { router.replace(Href.on_this_site(@path) else "/") }
}
