// Looks for a short route, which is a list of moves that brings everyone home.
import ./herd { Collar, Herd }
import ./mountain { Mountain }
import ./replay { brings_home, moved, replayed }
import ./traffic { Spot }
import ./walk { after_move, place_of, steps_per_move }

data Attempt { herd: Herd, moves: List<Collar>, straggle: Int }

// Tries every move from each position, but goes on from only the `width` most promising ones. With
// a width that's never reached it's exhaustive, and finds a shortest route if there is one.
pub fn find_route(herd: Herd, mountain: Mountain, most_moves: Size, width: Size) -> List<Collar>? {
  claim if result is some(found) { brings_home(herd, mountain, found) }

  var attempts: List<Attempt> = [Attempt { herd, moves: [], straggle: 0 }]
  var seen = Set<Herd>()
  for moves_left in reverse 0..most_moves {
    invariant every attempt in attempts { replayed(herd, mountain, attempt.moves) == attempt.herd }

    if attempts.any(attempt => attempt.herd.is_home()) { break }

    attempts = attempts.flat_map(attempt => attempt.extend(mountain, moves_left, edit seen))
    attempts = by_promise(attempts)
    attempts.truncate(width)
  }

  attempts.first_where(attempt => attempt.herd.is_home())?.moves
}

// The herds that are nearest home come first, but one that differs from an earlier one only in who
// wears the bells goes to the back. Otherwise a single jam, in which the bells can go round and
// nobody moves, would crowd out every way of backing off.
fn by_promise(take attempts: List<Attempt>) -> List<Attempt> {
  claim is_permutation(result, old attempts)

  attempts.sort_by(attempt => attempt.straggle)
  var front = List<Attempt>(), back = List<Attempt>(), placings = Set<List<Spot>>()
  for at, attempt in attempts {
    invariant is_permutation(front + back, attempts[..at])

    if placings.has(attempt.herd.spots) {
      back.push(attempt)
    } else {
      placings.add(attempt.herd.spots)
      front.push(attempt)
    }
  }

  front + back
}

// The new positions that are one move on, and from which every cow could still be home in time.
fn Attempt.extend(
  self,
  mountain: Mountain,
  moves_left: Size,
  edit seen: Set<Herd>,
) -> List<Attempt> {
  claim every next in result { next.follows(self, mountain) }

  var longer = List<Attempt>()
  for move in legal_moves(@herd) {
    herd = after_move(@herd, mountain, move) catch _ { panic("a legal move was refused") }
    distances = steps_from_home(herd, mountain)
    if distances.any(steps => steps > moves_left * steps_per_move) or seen.has(herd) { continue }

    seen.add(herd)
    longer.push(Attempt {
      herd,
      moves: @moves + [move],
      straggle: distances.sum(steps => steps * steps),
    })
  }

  longer
}

spec fn Attempt.follows(self, earlier: Attempt, mountain: Mountain) -> Bool {
  move = @moves.last() else return false
  @moves[..@moves.size - 1] == earlier.moves
    and (earlier.herd.is_home() or moved(earlier.herd, mountain, move) == @herd)
}

pub fn legal_moves(herd: Herd) -> List<Collar> {
  claim every move: Collar { result.has(move) == herd.allows(move) }

  var moves = List<Collar>()
  for collar in herd.collars {
    for cow in 0..herd.spots.size {
      if herd.bell_on(cow) is none { moves.push(Collar { bell: collar.bell, cow }) }
    }
  }

  moves
}

fn steps_from_home(herd: Herd, mountain: Mountain) -> List<Int> {
  List<Int>.filled_by(herd.spots.size, cow => {
    mountain.steps_between(place_of(herd, mountain, cow), mountain.barn(herd.farms[cow]))
  })
}
