// One attempt at one level.
import ./chart { Chart }
import ./herd { Collar, Herd }
import ./level { Level }
import ./walk { after_move, stretch }

pub type Game {
  pub readonly level: Level,
  pub readonly chart: Chart,
  pub readonly moves: List<Collar>,
  pub readonly herd: Herd,
}
  // However the game goes, the herd wears just the bells that it started with.
  claim @herd.collars.size == @chart.herd.collars.size
  claim every at, collar in @herd.collars { collar.bell == @chart.herd.collars[at].bell }

pub data AlreadyHome {}

// `moves` may come from an old save, so they're replayed only as far as they're allowed.
pub fn Game.new(level: Level, moves: [Collar] = []) -> Game {
  chart = level.chart()
  var game = Game { level, chart, moves: [], herd: chart.herd }
  for move in moves {
    game.play(move) catch _ { break }
  }

  game
}

pub fn Game.play(edit self, move: Collar) {
  claim succeeds == ((old @herd).allows(move) and not (old @herd).is_home())
  claim if fails { identical(self, old self) } else { @moves == old @moves + [move] }
  claim @level == old @level and @chart == old @chart

  // The page previews a move by its stretch, and the herd ends up where that does.
  claim if succeeds { stretch(old @herd, @chart.mountain, move).last() == @herd }

  if @herd.is_home() { fail AlreadyHome {} }
  @herd = after_move(@herd, @chart.mountain, move)
  @moves.push(move)
}

pub fn Game.undone(self) -> Game { Game(@level, moves: @moves[..max(@moves.size - 1, 0)]) }
