// What hints have promised. A search can miss a route from halfway along it, so the route is saved.
// That's apart from Progress, so asking for a hint never writes over a game.
import json { Json }
import ./game { Game }
import ./herd { Collar }
import ./replay { brings_home, can_stop_early }

// Each level's latest route, by its id. Each is a whole game, from the herd's start.
pub data Promises { routes: Map<Text, List<Collar>> = Map() }

Promises is Json { routes as "ways" }

// Gives the route for a hint to offer, and remembers it. `found` is the one that would be offered
// if nothing had been promised.
pub fn Promises.advise(edit self, game: Game, found: List<Collar>?) -> List<Collar>? {
  spec earlier = (old @routes).get(game.level.id) else []

  // Anywhere along the latest route, it's offered again, or else a shorter one is.
  claim if not game.moves.is_empty() and is_along(game, earlier) {
    result is some(route) and (route == earlier or route.size < earlier.size)
  }

  // Keeping a route never makes a hint longer, and the one that's kept does lead home from here.
  claim if found is some(fresh) { result is some(route) and route.size <= fresh.size }
  claim result == found or (result == earlier and is_along(game, earlier))

  // A route may beat a "Best known", but hints from the start have to take just that number.
  claim if game.moves.is_empty() { result == found }

  // Only another promise on the same herd takes a promise's place.
  claim if result is some(route) {
    @routes.get(game.level.id) == route
  } else {
    identical(self, old self)
  }

  claim every id: Text {
    if id != game.level.id { @routes.get(id) == (old @routes).get(id) }
  }

  promised = @routes.get(game.level.id) else []
  is_beaten = found is some(fresh) and fresh.size < promised.size
  if not game.moves.is_empty() and not is_beaten and can_finish(game, promised) { return promised }

  route = try found
  @routes[game.level.id] = route
  route
}

// Whether the game has kept to this route so far, and the route brings everyone home.
spec fn is_along(game: Game, route: [Collar]) -> Bool {
  game.moves.is_prefix_of(route) and brings_home(game.chart.herd, game.chart.mountain, route)
}

// A saved route may have been damaged, so the rest of it is played before it's trusted.
fn can_finish(game: Game, route: [Collar]) -> Bool {
  claim result == is_along(game, route)

  if not route.starts_with(game.moves) { return false }

  var played = game
  for at in game.moves.size..route.size {
    invariant played.chart == game.chart and played.moves == route[..at]

    proof can_stop_early(game.chart.herd, game.chart.mountain, route, at + 1)
    played.play(route[at]) catch _ { return false }
  }

  played.herd.is_home()
}
