// A game as the transfers in its link, and the game that a link's transfers make.
import ./game { Game }
import ./herd { Collar }
import ./level { Level }
import ./link { Fault, Transfer }

pub fn can_send(game: Game) -> Bool { not game.moves.is_empty() and not game.herd.is_home() }

pub fn transfers_of(game: Game) -> List<Transfer> {
  game.moves.map(move => Transfer { bell: move.bell, cow: move.cow + 1 })
}

// Unlike a saved game, which is replayed as far as it can be, this is refused whole.
pub fn game_from(level: Level, transfers: [Transfer]) -> Game {
  var game = Game(level)
  for at, transfer in transfers {
    turn = at + 1
    Transfer { bell, cow } = transfer
    if game.herd.is_home() { fail Fault.already_home(turn) }
    if game.herd.collars.all(worn => worn.bell != bell) { fail Fault.no_such_bell(turn, bell) }
    if not 1 <= cow <= game.herd.spots.size { fail Fault.no_such_taker(turn, cow) }
    if game.herd.bell_on(cow - 1) is not none { fail Fault.already_belled(turn, cow) }
    game.play(Collar { bell, cow: cow - 1 }) catch _ { panic("a transfer was checked wrongly") }
  }

  if game.herd.is_home() { fail Fault.finished }
  game
}
