// Brings in a herd by its link. The game on show can be played meanwhile.
import browser
import router
import widgets/toasts
import worker
import ./play
import ./rules/link { Link, is_link }
import ./rules/puzzle { Puzzle, known_level, link_to }
import ./solver
import ./words { reason_for }

live address = router.url.cut('#').0
live path: Text = @address.cut('?').0
live query: Text = @address.cut('?').1 else ""

pub live is_opening = open_link.running

// The whole address of the herd on show.
pub fn own_link() -> Text { "{window.origin}{@path}?{link_to(play.current.level).query()}" }

task follow_link {
  if is_link(@query) { open_link(@query) }
}

action open_link(text: Text) {
  skip if running

  await bring_in(text) catch fault { refuse(reason_for(fault)) }
  drop_link()
}

fn bring_in(text: Str) {
  link = Link.read(text)
  if known_level(link, play.herdbook.puzzles()) is some(level) { return play.arrive(level) }

  match await worker.run(() => solver.solve(link)) {
    some(some(puzzle)) => welcome(puzzle)
    some(none) => refuse("No way was found to bring its herd home.")
    none => refuse("The search for its way home couldn't be loaded. Try again when you're online.")
  }
}

fn welcome(puzzle: Puzzle) { play.arrive(puzzle.level() else panic("a route doesn't lead home")) }

fn refuse(reason: Str) {
  toasts.show("That link can't be opened. {reason}", kind: :error, duration: 0s)
}

pub fn cancel() {
  open_link.stop()
  drop_link()
}

// If the link stayed in the address, a reload would go back to it from wherever the tab had gone.
fn drop_link() {
  if is_link(@query) { router.replace(Href.on_this_site(@path) else "/") }
}
