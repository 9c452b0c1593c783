import ./search { find_route }
import ./walk { after_move }

expect Set.of(levels.map(level => level.id)).size == levels.size

test "each level's route brings everyone home" {
  level = levels[each(0..levels.size)]
  chart = level.chart()
  var herd = chart.herd
  for move in level.route() { herd = after_move(herd, chart.mountain, move) }
  expect herd.is_home()
}

test "no level can be done in fewer transfers than its par" {
  set_time_limit(120s)
  level = levels[each(0..levels.size)]
  chart = level.chart()
  expect find_route(chart.herd, chart.mountain, level.par() - 1, 1_000_000_000) is none
}

test "no trail runs through a barn" {
  places = levels[each(0..levels.size)].chart().mountain.places
  expect places.all(place => place.ground is not :barn(_) or place.neighbors.size == 1)
}
