// One attempt at one level.
import ./chart { Chart }
import ./herd { Collar, Herd }
import ./level { Level }
import ./replay { can_stop_early, replayed }
import ./walk { after_move, stretch }

pub type Game {
  pub readonly level: Level,
  pub readonly chart: Chart,
  pub readonly moves: List<Collar>,
  pub readonly herd: Herd,

  // The moves that Restart took away, until Undo gives them back or there's a new transfer.
  pub readonly erased: List<Collar>,
}
  claim @moves.is_empty() or @erased.is_empty()
  // The herd is what the moves have made of the level's, so the moves are all that need be saved.
  claim @chart == @level.chart()
  claim replayed(@chart.herd, @chart.mountain, @moves) == @herd
  // However the game goes, the herd wears just the bells that it started with.
  claim @herd.collars.size == @chart.herd.collars.size
  claim every at, collar in @herd.collars { collar.bell == @chart.herd.collars[at].bell }

pub data AlreadyHome {}

// `moves` may come from an old save, so they're replayed only as far as they're allowed.
pub fn Game.new(level: Level, moves: [Collar] = [], erased: [Collar] = []) -> Game {
  claim result.level == level
  claim if result.moves.is_empty() { result.erased == erased }
  claim result.moves.size <= moves.size and result.moves == moves[..result.moves.size]
  claim if moves.get(result.moves.size) is some(dropped) {
    result.herd.is_home() or not result.herd.allows(dropped)
  }

  claim if replayed(result.chart.herd, result.chart.mountain, moves) is not none {
    result.moves == moves
  }

  chart = level.chart()
  var game = Game { level, chart, moves: [], herd: chart.herd, erased }
  for at, move in moves {
    invariant game.level == level and game.moves == moves[..at]
    invariant at > 0 or game.erased == erased

    proof can_stop_early(game.chart.herd, game.chart.mountain, moves, at + 1)
    game.play(move) catch _ { break }
  }

  game
}

pub fn Game.play(edit self, move: Collar) {
  claim succeeds == ((old @herd).allows(move) and not (old @herd).is_home())
  claim if fails { identical(self, old self) } else { @moves == old @moves + [move] }
  claim @level == old @level and @chart == old @chart

  // The page previews a move by its stretch, and the herd ends up where that does.
  claim if succeeds { stretch(old @herd, @chart.mountain, move).last() == @herd }

  if @herd.is_home() { fail AlreadyHome {} }
  @herd = after_move(@herd, @chart.mountain, move)
  @moves.push(move)
  @erased.clear()
}

pub fn Game.can_undo(self) -> Bool { not @moves.is_empty() or not @erased.is_empty() }

// Takes back the last move, or else a Restart.
pub fn Game.undone(self) -> Game {
  claim result.level == @level and result.erased.is_empty()
  claim if @moves.last() is some(move) { result.moves + [move] == @moves }
  claim if @moves.is_empty() and @erased.is_empty() { result == self }

  Game(@level, moves: if @moves.is_empty() { @erased } else { @moves[..@moves.size - 1] })
}

pub fn Game.restarted(self) -> Game {
  claim result.level == @level and result.moves.is_empty()
  claim if @moves.is_empty() { result == self }

  if @moves.is_empty() { self } else { Game(@level, erased: @moves) }
}

// Restart loses nothing: Undo gives back the whole game.
pub proof fn undo_reverses_restart(before: Game) {
  require not before.moves.is_empty()
  claim if before.restarted().undone() returns undone { undone == before }
}

// Undo gives back the whole game as it was before the move, with every cow and bell. A game that
// had been erased before the move stays lost.
pub proof fn undo_restores(before: Game, move: Collar, after: Game) {
  require after.level == before.level and after.moves == before.moves + [move]
  claim if after.undone() returns undone { undone == Game { ..before, erased: [] } }
}
