// Which hint to give. Two routes are remembered for that, and neither can stand in for the other.
//
// The one that was last found is used in place of a search, for as long as the player keeps to it.
// The one that was promised is saved, and is used unless the one that's found is shorter. So hints
// that are followed keep to one route, but after a reload or an Undo they may change to a shorter.
import storage
import ./rules/advice { route_for }
import ./rules/game { Game }
import ./rules/herd { Collar }
import ./rules/promises { Promises }

pub type Hint = suggested(move: Collar, transfers_left: Int) | no_route

var last_found: List<Collar> = []

// No game is lost if these can't be saved, so that needs no notice.
live promises = storage.slot("who-wears-the-bell.promises", Promises {}, shows_notice: false)

pub fn ask(game: Game) -> Hint {
  found = route_for(game, @last_found)
  @last_found = found else []
  route = @promises.change(it => it.advise(game, found)) else []
  move = route.get(game.moves.size) else return :no_route
  :suggested(move, route.size - game.moves.size)
}

// Call this when the game on show changes by anything but a transfer.
pub fn forget_last_found() { @last_found = [] }
