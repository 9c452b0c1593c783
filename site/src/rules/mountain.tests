import ./ways { CutOff }

fn place(x: Int, y: Int, neighbors: [Size], ground: Ground = :grass) -> Place {
  Place { point: Point { x, y }, ground, neighbors }
}

// Two equally long ways lead from place 0 to the bridge, and a barn lies beyond that.
fn diamond(ridges: [Ridge] = []) -> Mountain {
  places = [
    place(1, 1, [1, 2]),
    place(2, 2, [0, 3]),
    place(2, 0, [0, 3]),
    place(3, 1, [1, 2, 4], ground: :bridge),
    place(5, 1, [3], ground: :barn(:larch)),
  ]
  Mountain(places, ridges)
}

test "of two equally short ways, the upper one is taken" {
  mountain = diamond()
  expect mountain.steps_between(0, 4) == 3
  expect [0, 2, 3, 4].map(from => mountain.next_toward(from, 4)) == [2, 3, 4, 4]
}

test "of two equally short ways that start level, the left one is taken" {
  places = [place(1, 1, [1, 2]), place(2, 2, [0, 3]), place(0, 2, [0, 3]), place(1, 3, [1, 2])]
  expect Mountain(places, []).next_toward(0, 3) == 2
}

test "barns and bridges are found" {
  mountain = diamond()
  expect mountain.barn(:larch) == 4 and not mountain.has_barn(:rowan)
  expect mountain.bridges == [3]
}

test "sound goes straight, unless a ridge stops it" {
  ridge = Ridge { from: Point { x: 4, y: 0 }, to: Point { x: 4, y: 2 } }
  expect diamond().sound_paces(0, 4) == 2
  expect diamond(ridges: [ridge]).sound_paces(0, 4) is none
  expect diamond(ridges: [ridge]).sound_paces(0, 3) == 1
}

test "every place has to be on the trails" {
  expect Mountain([place(0, 0, []), place(2, 0, [])], []) fails CutOff {}
}

test "a trail has to run both ways, between places that exist" {
  // On this ring, a cow at place 1 would be sent to place 0, though her only trail leads to 2.
  ring = [place(0, 0, [1]), place(2, 0, [2]), place(1, 1, [0])]
  expect Mountain(ring, []) fails OneWayTrail {}
  expect Mountain([place(0, 0, [1])], []) fails OneWayTrail {}
}
