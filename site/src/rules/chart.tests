const sample = `
  g2--r1  o   ^   ^
       \ /
    ~   =   ~
       / \
      R   G
  `

test "places are joined only where a trail is drawn" {
  places = Chart(sample, []).mountain.places
  expect places.map(place => place.neighbors) == [[1], [0, 3], [3], [1, 2, 4, 5], [3], [3]]
  expect places[3..].map(place => place.ground) == [:bridge, :barn(:rowan), :barn(:gentian)]
}

test "cows come in the order of their numbers" {
  herd = Chart(sample, [(:little, 2)]).herd
  expect herd.farms == [:rowan, :gentian]
  expect herd.spots == [:out(1), :out(0)]
  expect herd.bell_on(1) == :little
}

test "peaks make ridges, and water runs under bridges" {
  chart = Chart(sample, [])
  expect chart.mountain.ridges == [Ridge { from: Point { x: 6, y: 0 }, to: Point { x: 8, y: 0 } }]
  expect chart.water.map(point => point.x) == [1, 3, 5]
}

test "every two neighboring peaks are joined, and no others" {
  drawing = `
    ^   ^   ^   o

      ^
    `
  ridges = Chart(drawing, []).mountain.ridges
  expect ridges.map(ridge => (ridge.from.x, ridge.to.x)) == [(0, 2), (0, 1), (2, 4), (2, 1)]
}

test "a slip in the drawing is reported" {
  expect Chart("o---x", []) fails Mistake.unknown_mark("x")
  expect Chart("o   ^", []) fails Mistake.lone_peak(_)
  expect Chart("r1--r3--R", []) fails Mistake.misnumbered_cows
  expect Chart("r1--r1--R", []) fails Mistake.misnumbered_cows
  expect Chart("r1--G", []) fails Mistake.no_barn(:rowan)
}
