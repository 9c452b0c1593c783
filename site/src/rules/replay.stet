// What a list of moves makes of a herd. Only claims use this.
import ./herd { Collar, Herd }
import ./mountain { Mountain }
import ./walk { after_move }

// This is none if a move isn't allowed, or comes after everyone is home.
pub spec fn replayed(start: Herd, mountain: Mountain, moves: [Collar]) -> Herd? {
  move = moves.last() else return start
  moved(try replayed(start, mountain, moves[..moves.size - 1]), mountain, move)
}

pub fn moved(herd: Herd, mountain: Mountain, move: Collar) -> Herd? {
  if herd.is_home() { return none }
  after_move(herd, mountain, move) catch _ { return none }
}

// If a list of moves can be played, so can its first few.
pub proof fn can_stop_early(start: Herd, mountain: Mountain, moves: [Collar], count: Int) {
  require 0 <= count <= moves.size
  claim if replayed(start, mountain, moves) is not none {
    replayed(start, mountain, moves[..count]) is not none
  }

  if count < moves.size {
    can_stop_early(start, mountain, moves[..moves.size - 1], count)
  }
}

pub spec fn brings_home(start: Herd, mountain: Mountain, moves: [Collar]) -> Bool {
  replayed(start, mountain, moves) is some(end) and end.is_home()
}

// Playing two lists of moves in turn is the same as playing them as one.
pub proof fn can_go_on(
  start: Herd,
  mountain: Mountain,
  first: [Collar],
  midway: Herd,
  rest: [Collar],
) {
  require replayed(start, mountain, first) == midway
  claim replayed(start, mountain, first + rest) == replayed(midway, mountain, rest)

  if rest.size > 0 {
    can_go_on(start, mountain, first, midway, rest[..rest.size - 1])
  }
}
