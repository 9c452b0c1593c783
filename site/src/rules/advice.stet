// Works out hints.
import ./game { Game }
import ./herd { Collar }
import ./replay { brings_home, can_go_on }
import ./search { find_route }

// These keep a search short enough for someone to wait for. They needn't agree with the limits in
// fewest.stet, since a hint from a herd's start gives the route that was found there, unsearched.
const most_moves = 20
const search_width = 40

// A route that starts with the moves made so far. It keeps to the `earlier` one if the player has,
// so that following hint after hint can't go round in circles.
pub fn route_for(game: Game, earlier: [Collar]) -> List<Collar>? {
  spec start = game.chart.herd
  spec mountain = game.chart.mountain
  claim if result is some(route) { game.moves.is_prefix_of(route) }

  // The level's own route is only tested, and an earlier route is taken on trust.
  claim if result is some(route) {
    route == game.level.route() or route == earlier or brings_home(start, mountain, route)
  }

  // Hints that are followed from the start keep to the level's route, and so take just its par.
  claim if game.moves.size < game.level.par() and game.moves.is_prefix_of(game.level.route()) {
    result == game.level.route()
  }

  if continues(game.level.route(), game) { return game.level.route() }
  if continues(earlier, game) { return earlier }

  rest = try find_route(game.herd, game.chart.mountain, most_moves, search_width)
  proof can_go_on(start, mountain, game.moves, game.herd, rest)
  game.moves + rest
}

fn continues(route: [Collar], game: Game) -> Bool {
  route.size > game.moves.size and route.starts_with(game.moves)
}
