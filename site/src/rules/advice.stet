// Works out hints.
import ./game { Game }
import ./herd { Collar }
import ./search { find_route }

// These keep a search short enough for someone to wait for.
const most_moves = 20
const search_width = 40

// A whole game that starts with the moves made so far, and ends with everyone home. It keeps to the
// `earlier` plan if the player has, so that following hint after hint can't go round in circles.
pub fn plan_for(game: Game, earlier: [Collar]) -> List<Collar>? {
  if continues(game.level.route(), game) { return game.level.route() }
  if continues(earlier, game) { return earlier }

  game.moves + try find_route(game.herd, game.chart.mountain, most_moves, search_width)
}

fn continues(plan: [Collar], game: Game) -> Bool {
  plan.size > game.moves.size and plan[..game.moves.size] == game.moves
}
