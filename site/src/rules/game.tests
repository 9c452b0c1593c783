import ./maps { own_levels }

test "undoing goes back one move, and no further than the start" {
  route = own_levels[0].route()
  expect Game(own_levels[0], moves: route[..2]).undone() == Game(own_levels[0], moves: route[..1])
  expect Game(own_levels[0]).undone() == Game(own_levels[0])
}

test "a replay stops at the first move that isn't allowed" {
  route = own_levels[0].route()
  game = Game(own_levels[0], moves: [route[0], Collar { bell: :great, cow: 99 }, route[1]])
  expect game.moves == [route[0]]
}

test "there are no more moves once everyone is home" {
  var game = Game(own_levels[0], moves: own_levels[0].route())
  expect game.play(Collar { bell: :great, cow: 3 }) fails AlreadyHome {}
}
