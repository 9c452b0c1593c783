// Where things go in the picture, in the SVG's own units.
import ../rules/geometry { Point }
import ../rules/mountain { Mountain }

// This much is always in sight. The scenery goes on beyond it.
pub const frame = "90 0 780 845"
pub const middle = Xy { x: 480.0, y: 470.0 }
pub const pace = 80.0

pub data Xy { x: F64, y: F64 }

pub fn xy(x: F64, y: F64) -> Xy { Xy { x, y } }

pub fn at_point(point: Point) -> Xy {
  xy(80.0 + F64(point.x) * pace / 2.0, 196.0 + F64(point.y) * pace * 0.866)
}

pub fn at_place(mountain: Mountain, place: Size) -> Xy { at_point(mountain.places[place].point) }

pub fn Xy.plus(self, dx: F64, dy: F64) -> Xy { xy(@x + dx, @y + dy) }

pub fn Xy.distance_to(self, other: Xy) -> F64 { (@x - other.x).hypot(@y - other.y) }

// The point that's `share` of the way to `other`.
pub fn Xy.toward(self, other: Xy, share: F64) -> Xy {
  @plus((other.x - @x) * share, (other.y - @y) * share)
}

pub fn Xy.pair(self) -> Text { "{@x.to_fixed(0)},{@y.to_fixed(0)}" }
