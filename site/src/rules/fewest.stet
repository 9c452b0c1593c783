// Settles how few transfers can bring a herd home. Its limits count moves and not time, so a herd
// gets the same answer on every device.
import json { Json }
import ./herd { Collar, Herd }
import ./mountain { Mountain }
import ./search { find_route, legal_moves }
import ./walk { step, steps_per_move }

// The number to aim at is the length of `route`. Unless `is_fewest`, it's only the best known.
pub data Target { route: List<Collar>, is_fewest: Bool }

Target is Json

// README.md gives these limits. Changing one can change the number that a link shows.
const most_moves = 20
const narrow_width = 40
const wide_tries_a_move = 5_000
const most_tries = 400_000

// Looks for a good route, and then tries every shorter one, until its `tries` are spent. This is
// none if it finds no route.
pub fn settle(herd: Herd, mountain: Mountain, tries: Size = most_tries) -> Target? {
  route = try good_route(herd, mountain)
  var sweep = Sweep { tries_left: tries }
  for count in 0..route.size {
    match sweep.look(herd, mountain, count) {
      :found(shorter) => return Target { route: shorter, is_fewest: true }
      :ruled_out => continue
      :out_of_tries => return Target { route, is_fewest: false }
    }
  }

  Target { route, is_fewest: true }
}

// A cheap guess at whether `settle` would soon find the fewest. Each further move that has to be
// ruled out takes up to about 50 times the tries, so this leaves out the last.
pub fn looks_easy(herd: Herd, mountain: Mountain) -> Bool {
  route = find_route(herd, mountain, most_moves, narrow_width) else return false
  var sweep = Sweep { tries_left: most_tries / 64 }
  sweep.look(herd, mountain, max(0, route.size - 2)) != :out_of_tries
}

// What a narrow search finds lets a wide one drop far more positions.
fn good_route(herd: Herd, mountain: Mountain) -> List<Collar>? {
  first = find_route(herd, mountain, most_moves, narrow_width)
  limit = if first is some(route) { route.size - 1 } else { most_moves }
  shorter = find_route(herd, mountain, limit, wide_tries_a_move / legal_moves(herd).size)
  if shorter is none { first } else { shorter }
}

type Finding = found(List<Collar>) | ruled_out | out_of_tries

// `ruled_out` has, for each position that's been searched, a number of moves that's too few.
data Sweep { tries_left: Size, ruled_out: Map<Herd, Size> = Map() }

// Tries every route of up to `count` moves.
fn Sweep.look(edit self, herd: Herd, mountain: Mountain, count: Size) -> Finding {
  if herd.is_home() { return :found([]) }
  if count == 0 { return :ruled_out }
  if @ruled_out.get(herd) is some(too_few) and count <= too_few { return :ruled_out }

  for move in legal_moves(herd) {
    if @tries_left == 0 { return :out_of_tries }
    @tries_left -= 1
    next = hopeful_move(herd, mountain, move, count - 1) else continue
    match @look(next, mountain, count - 1) {
      :found(rest) => return :found([move] + rest)
      :ruled_out => continue
      :out_of_tries => return :out_of_tries
    }
  }

  @ruled_out[herd] = count
  :ruled_out
}

// The herd after a move, or none if some cow couldn't then be home in `count` more. Most moves that
// are tried turn out hopeless within a step or two, so this doesn't finish their walk.
fn hopeful_move(herd: Herd, mountain: Mountain, move: Collar, count: Size) -> Herd? {
  var walking = copy herd
  walking.transfer(move) catch _ { panic("a legal move was refused") }
  for left in reverse 0..steps_per_move {
    step(edit walking, mountain)
    if has_straggler(walking, mountain, count * steps_per_move + left) { return none }
  }

  walking
}

// Whether some cow is more than `steps` from her barn.
fn has_straggler(herd: Herd, mountain: Mountain, steps: Int) -> Bool {
  for cow, spot in herd.spots {
    :out(place) = spot else continue
    if mountain.steps_between(place, mountain.barn(herd.farms[cow])) > steps { return true }
  }

  false
}
