// Distances and lines of hearing, in whole numbers so that no rule depends on rounding.

pub const last_column = 20
pub const last_row = 8

pub type Column = Int where 0 <= it <= last_column
pub type Row = Int where 0 <= it <= last_row

// A point on a triangular grid. `x` counts half paces and `y` counts rows, so a point's six
// neighbors are each one pace away.
pub data Point { x: Column, y: Row }

// One straight stretch of a ridge.
pub data Ridge { from: Point, to: Point }

pub fn are_neighbors(a: Point, b: Point) -> Bool { paces_between(a, b) == 1 }

// The distance as the crow flies, to the nearest pace.
pub fn paces_between(a: Point, b: Point) -> Size {
  (across, down) = (a.x - b.x, a.y - b.y)
  half_paces_squared = across * across + 3 * down * down

  var paces: Size = 0
  while (2 * paces + 1) * (2 * paces + 1) < half_paces_squared { paces += 1 }
  paces
}

// Whether the straight line from `a` to `b` meets the ridge. Grazing its end counts.
pub fn Ridge.is_between(self, a: Point, b: Point) -> Bool {
  (from_side, to_side) = (side(a, b, @from), side(a, b, @to))
  if from_side == 0 and to_side == 0 { return is_within(a, b, @from) or is_within(a, b, @to) }

  from_side * to_side <= 0 and side(@from, @to, a) * side(@from, @to, b) <= 0
}

// This is positive on one side of the line through `a` and `b`, negative on the other, and 0 on it.
fn side(a: Point, b: Point, point: Point) -> Int {
  (b.x - a.x) * (point.y - a.y) - (b.y - a.y) * (point.x - a.x)
}

fn is_within(a: Point, b: Point, point: Point) -> Bool {
  min(a.x, b.x) <= point.x <= max(a.x, b.x) and min(a.y, b.y) <= point.y <= max(a.y, b.y)
}
