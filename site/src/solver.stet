// The searches that are too heavy for the page's own thread. They run as Wasm, in a worker.
import ./rules/deal { deal }
import ./rules/link { Link }
import ./rules/puzzle { Puzzle }

export fn solve(link: Link) -> Puzzle? {
  Puzzle.solve(link) catch _ { panic("a link wasn't checked before its search") }
}

export fn deal_on(pasture: Size, barred: [Text], seed: Int) -> Puzzle? {
  deal(pasture, barred, seed)
}
