// Works out hints.
import ./game { Game }
import ./herd { Collar }
import ./replay { brings_home, can_go_on }
import ./search { find_route }

// These keep a search short enough for someone to wait for. They needn't agree with the limits in
// fewest.stet, since a hint from a herd's start gives the route that was found there, unsearched.
const most_moves = 20
const search_width = 40

// A whole game that starts with the moves made so far, and ends with everyone home. It keeps to the
// `earlier` plan if the player has, so that following hint after hint can't go round in circles.
pub fn plan_for(game: Game, earlier: [Collar]) -> List<Collar>? {
  spec start = game.chart.herd
  spec mountain = game.chart.mountain
  claim if result is some(plan) { game.moves.is_prefix_of(plan) }

  // The level's own route is only tested, and an earlier plan is taken on trust.
  claim if result is some(plan) {
    plan == game.level.route() or plan == earlier or brings_home(start, mountain, plan)
  }

  // Hints that are followed from the start keep to the level's route, and so take just its par.
  claim if game.moves.size < game.level.par() and game.moves.is_prefix_of(game.level.route()) {
    result == game.level.route()
  }

  if continues(game.level.route(), game) { return game.level.route() }
  if continues(earlier, game) { return earlier }

  rest = try find_route(game.herd, game.chart.mountain, most_moves, search_width)
  proof can_go_on(start, mountain, game.moves, game.herd, rest)
  game.moves + rest
}

fn continues(plan: [Collar], game: Game) -> Bool {
  plan.size > game.moves.size and plan.starts_with(game.moves)
}
