fn at(x: Int, y: Int) -> Point { Point { x, y } }

test "paces are the straight distance, rounded" {
  for y in 0..=8 {
    for x in y % 2..=20 by 2 {
      distance = (F64(x) / 2.0).hypot(F64(y) * 0.866025)
      expect F64(paces_between(at(0, 0), at(x, y))) == distance.round()
    }
  }
}

test "a ridge is in the way of a line that crosses it, grazes it or runs along it" {
  ridge = Ridge { from: at(4, 2), to: at(6, 2) }
  expect ridge.is_between(at(5, 1), at(5, 3))
  expect ridge.is_between(at(6, 0), at(6, 4))
  expect ridge.is_between(at(2, 2), at(8, 2))
}

test "a ridge isn't in the way of a line that passes it or stops short" {
  ridge = Ridge { from: at(4, 2), to: at(6, 2) }
  expect not ridge.is_between(at(7, 1), at(7, 3))
  expect not ridge.is_between(at(5, 3), at(5, 7))
  expect not ridge.is_between(at(8, 2), at(12, 2))
  expect not ridge.is_between(at(5, 1), at(5, 1))
}

test "a ridge blocks both ways" (a: Point, b: Point) {
  ridge = Ridge { from: at(3, 3), to: at(4, 4) }
  expect ridge.is_between(a, b) == ridge.is_between(b, a)
}

test "every ridge that can be drawn blocks just the lines that share a point with it" {
  set_time_limit(120s)
  var points = List<Point>()
  for y in 0..=last_row {
    for x in y % 2..=last_column by 2 { points.push(at(x, y)) }
  }

  for from in points {
    for to in points.filter(point => are_neighbors(from, point)) {
      ridge = Ridge { from, to }
      for a in points {
        expect points.filter(b => ridge.is_between(a, b) != share_a_point(a, b, from, to)) == []
      }
    }
  }
}

test "so does a ridge of any length" (a: Point, b: Point, ridge: Ridge) {
  expect ridge.is_between(a, b) == share_a_point(a, b, ridge.from, ridge.to)
}

test "a long ridge blocks a line that lies wholly along it" {
  expect Ridge { from: at(0, 2), to: at(6, 2) }.is_between(at(2, 2), at(each(2, 4), 2))
}

// Solves for how far along each line the two cross. Parallel lines meet only if an end of one is on
// the other.
fn share_a_point(a: Point, b: Point, c: Point, d: Point) -> Bool {
  slant = (b.x - a.x) * (d.y - c.y) - (b.y - a.y) * (d.x - c.x)
  if slant == 0 {
    return is_no_detour(a, c, b) or is_no_detour(a, d, b) or is_no_detour(c, a, d)
  }

  along_first = F64((c.x - a.x) * (d.y - c.y) - (c.y - a.y) * (d.x - c.x)) / F64(slant)
  along_second = F64((c.x - a.x) * (b.y - a.y) - (c.y - a.y) * (b.x - a.x)) / F64(slant)
  0.0 <= along_first <= 1.0 and 0.0 <= along_second <= 1.0
}

fn is_no_detour(from: Point, via: Point, to: Point) -> Bool {
  length(from, via) + length(via, to) < length(from, to) + 0.000000001
}

fn length(a: Point, b: Point) -> F64 { F64(a.x - b.x).hypot(F64(a.y - b.y)) }
