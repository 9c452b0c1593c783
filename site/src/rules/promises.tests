import ./advice { route_for }
import ./maps { own_levels }
import ./search { legal_moves }

test "a route that beats the number to aim at is offered along it, but not from the start" {
  // This level's number is 4, where 3 will do, and both routes begin with the same transfer.
  own = own_levels[0]
  short = own.route()
  long = legal_moves(Game(own, moves: short[..1]).herd)
      .filter_map(move => route_for(Game(own, moves: [short[0], move]), []))
      .first_where(route => route.size == 4)
    else panic("no route of 4")
  var level = own
  level.pasture.own_route = long.map(move => (move.bell, move.cow + 1))

  var promises = Promises {}
  for (made, expected) in [(2, short), (1, short), (0, long), (1, long)] {
    game = Game(level, moves: short[..made])
    expect promises.advise(game, route_for(game, [])) == expected
    expect json.decode<Promises>(json.encode(promises)) == promises
  }
}
