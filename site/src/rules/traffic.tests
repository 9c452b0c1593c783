fn out(places: [Size]) -> List<Spot> { places.map(place => Spot.out(place)) }

test "a procession moves up together, whoever is at its head" {
  expect advance(out([1, 3, 2]), out([2, 4, 3]), []) == out([2, 4, 3])
}

test "a procession waits behind a cow who stands still" {
  expect advance(out([1, 2, 3]), out([2, 3, 3]), []) == out([1, 2, 3])
}

test "the lowest number gets the bridge, even if it's only just been left" {
  expect advance(out([1, 2]), out([5, 5]), [5]) == out([5, 2])
  expect advance(out([1, 5, 2]), out([5, 6, 5]), [5]) == out([5, 6, 2])
}

test "the lowest number gets any other free place too" {
  expect advance(out([2, 1]), out([5, 5]), []) == out([5, 1])
  expect advance(out([1, 5, 2]), out([5, 6, 5]), []) == out([5, 6, 2])
}

test "two cows who squeeze past each other leave no room for a lower number" {
  expect advance(out([1, 2, 3]), out([2, 3, 2]), []) == out([1, 3, 2])
}

test "cows in a ring, who each want the next one's place, all wait" {
  expect advance(out([1, 2, 3]), out([2, 3, 1]), []) == out([1, 2, 3])
}

test "cows pass each other on a trail, but not on a bridge" {
  expect advance(out([1, 2]), out([2, 1]), []) == out([2, 1])
  expect advance(out([1, 2]), out([2, 1]), [each(1, 2)]) == out([1, 2])
}

test "there's always room at home" {
  expect advance([:home, :out(1), :out(2)], [:home, :home, :home], []) == [:home, :home, :home]
}
