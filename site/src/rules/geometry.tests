fn at(x: Int, y: Int) -> Point { Point { x, y } }

test "paces are the straight distance, rounded" {
  for y in 0..=8 {
    for x in y % 2..=20 by 2 {
      distance = (F64(x) / 2.0).hypot(F64(y) * 0.866025)
      expect F64(paces_between(at(0, 0), at(x, y))) == distance.round()
    }
  }
}

test "a ridge is in the way of a line that crosses it, grazes it or runs along it" {
  ridge = Ridge { from: at(4, 2), to: at(6, 2) }
  expect ridge.is_between(at(5, 1), at(5, 3))
  expect ridge.is_between(at(6, 0), at(6, 4))
  expect ridge.is_between(at(2, 2), at(8, 2))
}

test "a ridge isn't in the way of a line that passes it or stops short" {
  ridge = Ridge { from: at(4, 2), to: at(6, 2) }
  expect not ridge.is_between(at(7, 1), at(7, 3))
  expect not ridge.is_between(at(5, 3), at(5, 7))
  expect not ridge.is_between(at(8, 2), at(12, 2))
  expect not ridge.is_between(at(5, 1), at(5, 1))
}

test "a ridge blocks both ways" (a: Point, b: Point) {
  ridge = Ridge { from: at(3, 3), to: at(4, 4) }
  expect ridge.is_between(a, b) == ridge.is_between(b, a)
}
