// Distances and lines of hearing, in whole numbers so that no rule depends on rounding.

pub const last_column = 20
pub const last_row = 8

pub type Column = Int where 0 <= it <= last_column
pub type Row = Int where 0 <= it <= last_row

// A point on a triangular grid. `x` counts half paces and `y` counts rows, so a point's six
// neighbors are each one pace away.
pub data Point { x: Column, y: Row }

// One straight stretch of a ridge.
pub data Ridge { from: Point, to: Point }

pub fn are_neighbors(a: Point, b: Point) -> Bool { paces_between(a, b) == 1 }

// The distance as the crow flies, to the nearest pace.
pub fn paces_between(a: Point, b: Point) -> Size {
  // The true distance is within half a pace of the result. Both sides are doubled and squared.
  spec exact = (a.x - b.x) * (a.x - b.x) + 3 * (a.y - b.y) * (a.y - b.y)
  claim exact <= (2 * result + 1) * (2 * result + 1)
  claim result == 0 or (2 * result - 1) * (2 * result - 1) < exact

  (across, down) = (a.x - b.x, a.y - b.y)
  half_paces_squared = across * across + 3 * down * down

  var paces: Size = 0
  while (2 * paces + 1) * (2 * paces + 1) < half_paces_squared { paces += 1 }
  paces
}

// Whether the straight line from `a` to `b` meets the ridge. Grazing its end counts.
pub fn Ridge.is_between(self, a: Point, b: Point) -> Bool {
  claim if passes_through(a, b, @from) or passes_through(a, b, @to) { result }
  claim if passes_through(@from, @to, a) or passes_through(@from, @to, b) { result }
  claim result == lines_meet(a, b, @from, @to)

  proof straddles(a, b, @from, @to)
  proof straddles(a, b, @to, @from)
  proof straddles(@from, @to, a, b)
  proof straddles(@from, @to, b, a)
  proof meet_if_both_straddle(a, b, @from, @to)

  (from_side, to_side) = (side(a, b, @from), side(a, b, @to))
  if from_side == 0 and to_side == 0 {
    ends_on_ridge = is_within(@from, @to, a) or is_within(@from, @to, b)
    return ends_on_ridge or is_within(a, b, @from) or is_within(a, b, @to)
  }

  proof lie_either_side_of_zero(from_side, to_side)
  from_side * to_side <= 0 and side(@from, @to, a) * side(@from, @to, b) <= 0
}

// Solves for how far along each line the two cross, as a fraction of `slant`. Parallel lines meet
// only if an end of one is on the other.
spec fn lines_meet(a: Point, b: Point, c: Point, d: Point) -> Bool {
  slant = (b.x - a.x) * (d.y - c.y) - (b.y - a.y) * (d.x - c.x)
  if slant == 0 { return touch_at_an_end(a, b, c, d) }

  along_first = (c.x - a.x) * (d.y - c.y) - (c.y - a.y) * (d.x - c.x)
  along_second = (c.x - a.x) * (b.y - a.y) - (c.y - a.y) * (b.x - a.x)
  (low, high) = (min(0, slant), max(0, slant))
  low <= along_first <= high and low <= along_second <= high
}

spec fn touch_at_an_end(a: Point, b: Point, c: Point, d: Point) -> Bool {
  passes_through(a, b, c)
    or passes_through(a, b, d)
    or passes_through(c, d, a)
    or passes_through(c, d, b)
}

spec fn passes_through(a: Point, b: Point, point: Point) -> Bool {
  is_in_line = (point.x - a.x) * (b.y - a.y) == (point.y - a.y) * (b.x - a.x)
  is_in_line
    and (a.x <= point.x <= b.x or b.x <= point.x <= a.x)
    and (a.y <= point.y <= b.y or b.y <= point.y <= a.y)
}

// If a point is between `a` and `b`, no line through it has them both on one side.
proof fn straddles(a: Point, b: Point, point: Point, other: Point) {
  claim if passes_through(a, b, point) {
    side(a, b, point) == 0
      and side(point, other, a) * side(point, other, b) <= 0
      and side(other, point, a) * side(other, point, b) <= 0
  }

  if passes_through(a, b, point) {
    (a_side, b_side) = (side(point, other, a), side(point, other, b))
    have_opposite_signs(a_side, b_side, a.x - point.x, b.x - point.x)
    have_opposite_signs(a_side, b_side, a.y - point.y, b.y - point.y)
  }
}

// Two lines that aren't parallel meet if each has its ends on either side of the other.
proof fn meet_if_both_straddle(a: Point, b: Point, c: Point, d: Point) {
  claim if side(a, b, c) == side(a, b, d) {
    lines_meet(a, b, c, d) == touch_at_an_end(a, b, c, d)
  } else {
    lines_meet(a, b, c, d)
      == (side(a, b, c) * side(a, b, d) <= 0 and side(c, d, a) * side(c, d, b) <= 0)
  }

  lie_either_side_of_zero(side(a, b, c), side(a, b, d))
  lie_either_side_of_zero(side(c, d, a), side(c, d, b))
}

proof fn lie_either_side_of_zero(a: Int, b: Int) {
  claim (a * b <= 0) == (a <= 0 <= b or b <= 0 <= a)
}

// `a` and `b` are in the same ratio as two numbers that lie on either side of 0.
proof fn have_opposite_signs(a: Int, b: Int, like_a: Int, like_b: Int) {
  require a * like_b == b * like_a and (like_a <= 0 <= like_b or like_b <= 0 <= like_a)
  claim like_a == 0 or a * b <= 0
}

// This is positive on one side of the line through `a` and `b`, negative on the other, and 0 on it.
fn side(a: Point, b: Point, point: Point) -> Int {
  (b.x - a.x) * (point.y - a.y) - (b.y - a.y) * (point.x - a.x)
}

fn is_within(a: Point, b: Point, point: Point) -> Bool {
  claim result == passes_through(a, b, point)

  if side(a, b, point) != 0 { return false }
  min(a.x, b.x) <= point.x <= max(a.x, b.x) and min(a.y, b.y) <= point.y <= max(a.y, b.y)
}
