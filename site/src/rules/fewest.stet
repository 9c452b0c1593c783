// Settles how few transfers can bring a herd home. Its limits count moves and not time, so a herd
// gets the same answer on every device.
import json { Json }
import ./distance {
  far_after_step, far_needs_more, has_single_barns, is_far, needs_more_than, straggler,
}
import ./herd { Collar, Herd }
import ./mountain { Mountain }
import ./replay { brings_home, can_go_on, can_stop_early, moved, replayed }
import ./search { find_route, legal_moves }
import ./walk { after_move, step, steps_per_move, stretch }

// The number to aim at is the length of `route`. Unless `is_fewest`, it's only the best known.
pub data Target { route: List<Collar>, is_fewest: Bool }

Target is Json

// The herd can be brought home in the number shown, and never in fewer than a "Fewest possible".
pub spec fn Target.is_true_of(self, herd: Herd, mountain: Mountain) -> Bool {
  brings_home(herd, mountain, @route)
    and (not @is_fewest or needs_more_than(herd, mountain, @route.size - 1))
}

// README.md gives these limits. Changing one can change the number that a link shows. The first two
// happen to match those for a hint, in advice.stet, but either pair can be changed by itself.
const most_moves = 20
const narrow_width = 40
const wide_tries_a_move = 5_000
const most_tries = 400_000

// Looks for a good route, and then tries every shorter one, until its `tries` are spent. This is
// none if it finds no route.
pub fn settle(herd: Herd, mountain: Mountain, tries: Size = most_tries) -> Target? {
  require has_single_barns(mountain)
  claim if result is some(target) { target.is_true_of(herd, mountain) }

  route = try good_route(herd, mountain)
  var sweep = Sweep { tries_left: tries }
  for count in 0..route.size {
    // Every smaller count has been ruled out, so a route that turns up now is a shortest.
    invariant sweep.is_sound(mountain) and needs_more_than(herd, mountain, count - 1)

    match sweep.look(herd, mountain, count) {
      :found(shorter) => return Target { route: shorter, is_fewest: true }
      :ruled_out => continue
      :out_of_tries => return Target { route, is_fewest: false }
    }
  }

  Target { route, is_fewest: true }
}

// A cheap guess at whether `settle` would soon find the fewest. Each further move that has to be
// ruled out takes up to about 50 times the tries, so this leaves out the last.
pub fn looks_easy(herd: Herd, mountain: Mountain) -> Bool {
  require has_single_barns(mountain)

  route = find_route(herd, mountain, most_moves, narrow_width) else return false
  var sweep = Sweep { tries_left: most_tries / 64 }
  sweep.look(herd, mountain, max(0, route.size - 2)) != :out_of_tries
}

// What a narrow search finds lets a wide one drop far more positions.
fn good_route(herd: Herd, mountain: Mountain) -> List<Collar>? {
  claim if result is some(route) { brings_home(herd, mountain, route) }

  first = find_route(herd, mountain, most_moves, narrow_width)
  limit = if first is some(route) { route.size - 1 } else { most_moves }
  shorter = find_route(herd, mountain, limit, wide_tries_a_move / legal_moves(herd).size)
  if shorter is none { first } else { shorter }
}

type Finding = found(List<Collar>) | ruled_out | out_of_tries

// `ruled_out` has, for each position that's been searched, a number of moves that's too few.
data Sweep { tries_left: Size, ruled_out: Map<Herd, Size> = Map() }

spec fn Sweep.is_sound(self, mountain: Mountain) -> Bool {
  every herd, too_few in @ruled_out { needs_more_than(herd, mountain, too_few) }
}

// Tries every route of up to `count` moves.
fn Sweep.look(edit self, herd: Herd, mountain: Mountain, count: Size) -> Finding {
  proved require has_single_barns(mountain) and @is_sound(mountain)
  claim @is_sound(mountain)
  claim if result is :found(route) { route.size <= count and brings_home(herd, mountain, route) }
  claim if result == :ruled_out { needs_more_than(herd, mountain, count) }

  if herd.is_home() { return :found([]) }
  if count == 0 { return :ruled_out }
  if @ruled_out.get(herd) is some(too_few) and count <= too_few { return :ruled_out }

  moves = legal_moves(herd)
  for at, move in moves {
    invariant @is_sound(mountain)
    invariant every tried in moves[..at] { is_dead_end(herd, mountain, tried, count - 1) }

    if @tries_left == 0 { return :out_of_tries }
    @tries_left -= 1
    if leaves_straggler(herd, mountain, move, count - 1) { continue }

    next = after_move(herd, mountain, move) catch _ { panic("a legal move was refused") }
    match @look(next, mountain, count - 1) {
      :found(rest) => {
        proof can_go_on(herd, mountain, [move], next, rest)
        return :found([move] + rest)
      }
      :ruled_out => continue
      :out_of_tries => return :out_of_tries
    }
  }

  proof all_dead_ends(herd, mountain, count)
  @ruled_out[herd] = count
  :ruled_out
}

// After this move, `count` more are too few.
spec fn is_dead_end(herd: Herd, mountain: Mountain, move: Collar, count: Int) -> Bool {
  next = moved(herd, mountain, move) else return true
  needs_more_than(next, mountain, count)
}

proof fn all_dead_ends(herd: Herd, mountain: Mountain, count: Size) {
  require not herd.is_home()
  require every move: Collar {
    if herd.allows(move) { is_dead_end(herd, mountain, move, count - 1) }
  }

  claim needs_more_than(herd, mountain, count)

  prove every route: List<Collar> {
    if 1 <= route.size <= count { not brings_home(herd, mountain, route) }
  } by {
    can_stop_early(herd, mountain, route, 1)
    if replayed(herd, mountain, route[..1]) is some(next) {
      can_go_on(herd, mountain, route[..1], next, route[1..])
    }
  }
}

// Whether this move leaves a cow too far from her barn to walk there in `count` more. Most moves
// that are tried do, and that shows within a step or two, so their walk isn't finished.
fn leaves_straggler(herd: Herd, mountain: Mountain, move: Collar, count: Size) -> Bool {
  proved require has_single_barns(mountain)
  claim if result { is_dead_end(herd, mountain, move, count) }

  var walking = copy herd
  walking.transfer(move) catch _ { panic("a legal move was refused") }
  for taken in 0..steps_per_move {
    invariant if stretch(herd, mountain, move) returns stages { walking == stages[taken] }

    step(edit walking, mountain)
    steps_left = (count + 1) * steps_per_move - (taken + 1)
    if straggler(walking, mountain, steps_left) is some(cow) {
      proof far_midway(herd, mountain, move, taken + 1, cow, count)
      return true
    }
  }

  false
}

proof fn far_midway(
  herd: Herd,
  mountain: Mountain,
  move: Collar,
  taken: Size,
  cow: Size,
  count: Size,
) {
  require has_single_barns(mountain) and taken <= steps_per_move
  require if stretch(herd, mountain, move) returns stages {
    is_far(stages[taken], mountain, cow, (count + 1) * steps_per_move - taken)
  }

  claim is_dead_end(herd, mountain, move, count)
  decreases steps_per_move - taken

  if stretch(herd, mountain, move) returns stages {
    if taken == steps_per_move {
      far_needs_more(stages[taken], mountain, cow, count)
    } else {
      far_after_step(
        stages[taken],
        stages[taken + 1],
        mountain,
        cow,
        (count + 1) * steps_per_move - taken,
      )
      far_midway(herd, mountain, move, taken + 1, cow, count)
    }
  }
}
