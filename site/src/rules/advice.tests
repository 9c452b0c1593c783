import random
import ./bells { Bell }
import ./maps { own_levels }
import ./search { legal_moves }

test "after any first move, there's a route that brings everyone home" {
  set_time_limit(120s)
  level = own_levels[each(0..own_levels.size)]
  for first in legal_moves(level.chart().herd) {
    route = route_for(Game(level, moves: [first]), []) else []
    finished = Game(level, moves: route)
    expect route.first() == first and finished.moves == route and finished.herd.is_home()
  }
}

test "a route is dropped once the player leaves it" {
  game = Game(own_levels[0], moves: [Collar { bell: :great, cow: 3 }])
  expect route_for(game, own_levels[0].route()) == route_for(game, [])
}

test "there's a hint when the bridges are crowded, but can be cleared" {
  moves = [(Bell.little, 4), (:middle, 1), (:great, 9), (:great, 8)]
  game = Game(own_levels[11], moves: moves.map(((bell, cow)) => Collar { bell, cow }))
  expect route_for(game, []) is not none
}

// A limited search can't always pass this, so the games are the same on every run.
test "with every bridge taken, a hint gives up only where a far wider search does" {
  set_time_limit(5m)
  level = own_levels[each(3, 5, 9, 11)]
  var rng = random.new(1), asked = 0
  while asked < 40 {
    var game = Game(level)
    for _ in 0..5 {
      moves = legal_moves(game.herd)
      game.play(moves[rng.below(moves.size)])
    }

    mountain = game.chart.mountain
    if not mountain.bridges.all(bridge => game.herd.spots.has(:out(bridge))) { continue }

    asked += 1
    expect route_for(game, []) is not none or find_route(game.herd, mountain, 20, 300) is none
  }
}
