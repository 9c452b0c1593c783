// Opens the link that the page was loaded with. The game on show can be played meanwhile.
//
// A link leaves the address once it's opened, refused or canceled. The exception is one that was
// refused for want of the solver, which stays for a reload to try again.
import worker
import widgets/toasts
import ./address
import ./herds
import ./on_show
import ./rules/level { Level }
import ./rules/link { Fault, Link, read_transfers }
import ./rules/puzzle { known_level }
import ./rules/sending { game_from }
import ./solver
import ./words { reason_for }

pub live is_opening = open.running

task follow_link {
  if address.link_query() is some(query) { open(query) }
}

action open(query: Text) {
  skip if running

  refusal = await try_to_show(query)
  if refusal is some(fault) {
    toasts.show("That link can't be opened. {reason_for(fault)}", kind: :error, duration: 0s)
  }

  if refusal != :solver_missing { address.drop_link() }
}

// Puts the link's game on show, or else gives the reason for refusing it.
fn try_to_show(query: Str) -> Fault? {
  {
    link = Link.read(query)
    transfers = read_transfers(query)
    level = known_level(link, herds.book.puzzles()) else await solve(link)
    if transfers is some(sent) {
      on_show.put(game_from(level, sent), :sent)
    } else {
      on_show.arrive(level)
    }

    none
  } catch fault {
    fault
  }
}

fn solve(link: Link) -> Level {
  found = (await worker.run(() => solver.solve(link))) else fail Fault.solver_missing
  (found else fail Fault.no_route).trusted_level()
}

// This does nothing unless a link is being opened.
pub fn cancel() {
  if not @is_opening { return }

  open.stop()
  address.drop_link()
}
