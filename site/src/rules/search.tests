import ./chart { Chart }

fn route(drawing: Str, most_moves: Size) -> List<Collar>? {
  chart = Chart(drawing, [(:little, 1)])
  find_route(chart.herd, chart.mountain, most_moves, 1000)
}

test "the route is no longer than it has to be" {
  expect route("r1--r2--o---o---R", each(1, 5)) == some([Collar { bell: :little, cow: 1 }])
}

test "a cow five steps from home needs a second move" {
  expect route("r1--r2--o---o---o---R", 1) is none
  expect route("r1--r2--o---o---o---R", 2)?.size == 2
}

test "there's no route when two cows would have to pass on a bridge" {
  expect route("G---r1--=---g2--R", 20) is none
}
