// What hints have promised. A search can miss a way from halfway along it, so the way is saved.
// That's apart from Progress, so asking for a hint never writes over a game.
import json { Json }
import ./game { Game }
import ./herd { Collar }
import ./replay { brings_home, can_stop_early }

// Each level's latest way, by its id. A way is a whole game, from the herd's start.
pub data Promises { ways: Map<Text, List<Collar>> = Map() }

Promises is Json

// Gives the way for a hint to offer, and remembers it. `found` is the one that would be offered if
// nothing had been promised.
pub fn Promises.advise(edit self, game: Game, found: List<Collar>?) -> List<Collar>? {
  spec earlier = (old @ways).get(game.level.id) else []

  // Anywhere along the latest way, it's offered again, or else a shorter one is.
  claim if not game.moves.is_empty() and is_along(game, earlier) {
    result is some(way) and (way == earlier or way.size < earlier.size)
  }

  // Keeping a way never makes a hint longer, and the one that's kept does lead home from here.
  claim if found is some(fresh) { result is some(way) and way.size <= fresh.size }
  claim result == found or (result == earlier and is_along(game, earlier))

  // A way may beat a "Best known", but hints from the start have to take just that number.
  claim if game.moves.is_empty() { result == found }

  // Only another promise on the same herd takes a promise's place.
  claim if result is some(way) {
    @ways.get(game.level.id) == way
  } else {
    identical(self, old self)
  }

  claim every id: Text {
    if id != game.level.id { @ways.get(id) == (old @ways).get(id) }
  }

  promised = @ways.get(game.level.id) else []
  is_beaten = found is some(fresh) and fresh.size < promised.size
  if not game.moves.is_empty() and not is_beaten and can_finish(game, promised) { return promised }

  way = try found
  @ways[game.level.id] = way
  way
}

// Whether the game has kept to this way so far, and the way brings everyone home.
spec fn is_along(game: Game, way: [Collar]) -> Bool {
  game.moves.is_prefix_of(way) and brings_home(game.chart.herd, game.chart.mountain, way)
}

// A saved way may have been damaged, so the rest of it is played before it's trusted.
fn can_finish(game: Game, way: [Collar]) -> Bool {
  claim result == is_along(game, way)

  if not way.starts_with(game.moves) { return false }

  var played = game
  for at in game.moves.size..way.size {
    invariant played.chart == game.chart and played.moves == way[..at]

    proof can_stop_early(game.chart.herd, game.chart.mountain, way, at + 1)
    played.play(way[at]) catch _ { return false }
  }

  played.herd.is_home()
}
