// A game as the transfers in its link, and the game that a link's transfers make.
import ./game { Game }
import ./herd { Collar }
import ./level { Level }
import ./link { Fault, Transfer }
import ./replay { can_stop_early, replayed }

pub fn can_send(game: Game) -> Bool { not game.moves.is_empty() and not game.herd.is_home() }

spec fn spells(transfers: [Transfer], moves: [Collar]) -> Bool {
  transfers.size == moves.size and every at, move in moves {
    transfers[at].bell == move.bell and transfers[at].cow == move.cow + 1
  }
}

pub fn transfers_of(game: Game) -> List<Transfer> {
  claim spells(result, game.moves)

  game.moves.map(move => Transfer { bell: move.bell, cow: move.cow + 1 })
}

// Unlike a saved game, which is replayed as far as it can be, this is refused whole.
pub fn game_from(level: Level, transfers: [Transfer]) -> Game {
  spec start = level.chart().herd
  spec mountain = level.chart().mountain
  claim if succeeds { result.level == level and spells(transfers, result.moves) }

  // No link gives a position that playing its herd couldn't reach, or a finish that wasn't played.
  claim if succeeds { replayed(start, mountain, result.moves) == result.herd }
  claim if succeeds { not result.herd.is_home() }

  // Every unfinished game that could be played is accepted, even a jammed one.
  claim every moves: List<Collar> {
    if spells(transfers, moves) and replayed(start, mountain, moves) is some(end) {
      succeeds or end.is_home()
    }
  }

  var game = Game(level)
  for at, transfer in transfers {
    invariant game.level == level and spells(transfers[..at], game.moves)

    // If the whole game can be played, so can this transfer.
    prove every moves: List<Collar> {
      if spells(transfers, moves) and replayed(start, mountain, moves) is not none {
        not game.herd.is_home() and game.herd.allows(moves[at])
      }
    } by {
      if spells(transfers, moves) {
        can_stop_early(start, mountain, moves, at + 1)
        prove game.moves == moves[..at]
      }
    }

    turn = at + 1
    Transfer { bell, cow } = transfer
    if game.herd.is_home() { fail Fault.already_home(turn) }
    if game.herd.collars.all(worn => worn.bell != bell) { fail Fault.no_such_bell(turn, bell) }
    if not 1 <= cow <= game.herd.spots.size { fail Fault.no_such_taker(turn, cow) }
    if game.herd.bell_on(cow - 1) is not none { fail Fault.already_belled(turn, cow) }
    game.play(Collar { bell, cow: cow - 1 }) catch _ { panic("a transfer was checked wrongly") }
  }

  if game.herd.is_home() { fail Fault.finished }
  game
}

// A game that arrives has the sender's moves, and every cow and bell just where the sender had
// them. `level` is the friend's, which need only start in the same way.
pub proof fn sending_keeps_the_game(sent: Game, level: Level) {
  require can_send(sent) and level.chart() == sent.chart
  claim if transfers_of(sent) returns transfers { not (game_from(level, transfers) fails _) }
  claim if game_from(level, transfers_of(sent)) returns arrived {
    arrived.moves == sent.moves and arrived.herd == sent.herd
  }
}
