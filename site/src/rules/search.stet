// Looks for a short way to bring everyone home.
import ./herd { Collar, Herd }
import ./mountain { Mountain }
import ./walk { after_move, place_of, steps_per_move }

data Attempt { herd: Herd, moves: List<Collar>, straggle: Int }

// Tries every move from each position, but goes on from only the `width` most promising ones. With
// a width that's never reached it's exhaustive, and finds a shortest route if there is one.
pub fn find_route(herd: Herd, mountain: Mountain, most_moves: Size, width: Size) -> List<Collar>? {
  var attempts: List<Attempt> = [Attempt { herd, moves: [], straggle: 0 }]
  var seen = Set<Herd>()
  for moves_left in reverse 0..most_moves {
    if attempts.any(attempt => attempt.herd.is_home()) { break }

    attempts = attempts.flat_map(attempt => attempt.extend(mountain, moves_left, edit seen))
    attempts.sort_by(attempt => attempt.straggle)
    attempts.truncate(width)
  }

  attempts.first_where(attempt => attempt.herd.is_home())?.moves
}

// The new positions that are one move on, and from which every cow could still be home in time.
fn Attempt.extend(
  self,
  mountain: Mountain,
  moves_left: Size,
  edit seen: Set<Herd>,
) -> List<Attempt> {
  var longer = List<Attempt>()
  for move in legal_moves(@herd) {
    herd = after_move(@herd, mountain, move) catch _ { panic("a legal move was refused") }
    distances = steps_from_home(herd, mountain)
    if distances.any(steps => steps > moves_left * steps_per_move) or seen.has(herd) { continue }

    seen.add(herd)
    longer.push(Attempt {
      herd,
      moves: @moves + [move],
      straggle: distances.sum(steps => steps * steps),
    })
  }

  longer
}

pub fn legal_moves(herd: Herd) -> List<Collar> {
  var moves = List<Collar>()
  for collar in herd.collars {
    for cow in 0..herd.spots.size {
      if herd.bell_on(cow) is none { moves.push(Collar { bell: collar.bell, cow }) }
    }
  }

  moves
}

fn steps_from_home(herd: Herd, mountain: Mountain) -> List<Int> {
  List<Int>.filled_by(herd.spots.size, cow => {
    mountain.steps_between(place_of(herd, mountain, cow), mountain.barn(herd.farms[cow]))
  })
}
