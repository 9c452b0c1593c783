// Turns a chart's water into a winding river.
import ../rules/geometry { Point, are_neighbors, last_column, last_row }
import ./layout { Xy, at_point, xy }

pub data Bend { from: Xy, round: Xy, to: Xy }

pub view River(water: [Point]) {
  all_bends = bends(water)
  course =
    all_bends.map(bend => "M{bend.from.pair()} Q{bend.round.pair()} {bend.to.pair()}").join(" ")
  ripples = all_bends.map(bend => "M{bend.from.pair()} m-9,-3 q3,-3 6,0 t6,0 m-6,7 q3,-3 6,0 t6,0")
  tarns = water.filter(point => water_beside(point, water).size == 1 and outflow(point) is none)
  pools = tarns.map(point => "M{meander(at_point(point)).pair()} m-14,0 h28").join(" ")

  <g fill="none">
    <g stroke="#dfe3b4"><path d={course} stroke-width="42"/><path d={pools} stroke-width="62"/></g>
    <g stroke="#74b6cf"><path d={course} stroke-width="32"/><path d={pools} stroke-width="52"/></g>
    <g stroke="#83c1d7"><path d={course} stroke-width="18"/><path d={pools} stroke-width="38"/></g>
    <path d={ripples.join(" ")} stroke="#dcf2f7" stroke-width="1.6"/>
  </g>
}

pub fn water_beside(point: Point, water: [Point]) -> List<Xy> {
  water.filter(other => are_neighbors(point, other)).map(at_point)
}

pub fn bends(water: [Point]) -> List<Bend> {
  var found = List<Bend>()
  for point in water {
    (here, beside) = (at_point(point), water_beside(point, water))
    var line: List<Xy> = [beside.first() else here, here]
    if beside.size == 1 and outflow(point) is some(stride) {
      for n in 1..=12 { line.push(here.plus(stride.x * F64(n), stride.y * F64(n))) }
    } else {
      line.push(beside.get(1) else here)
    }

    for at in 2..line.size {
      found.push(bend_between(line[at - 2], line[at - 1], line[at]))
    }
  }

  found
}

// A bend runs halfway to each of its neighbors, where it meets their bends smoothly.
fn bend_between(before: Xy, here: Xy, after: Xy) -> Bend {
  round = meander(here)
  Bend { from: round.toward(meander(before), 0.5), round, to: round.toward(meander(after), 0.5) }
}

fn meander(at: Xy) -> Xy {
  at.plus(9.0 * (at.y / 31.0).sin(), 11.0 * (at.x / 43.0).sin())
}

// A river that reaches the side or the foot of the map runs on out of sight, in strides like this.
fn outflow(point: Point) -> Xy? {
  if point.x <= 1 { return xy(-75.0, 22.0) }
  if point.x >= last_column - 1 { return xy(75.0, 22.0) }
  if point.y == last_row { return xy(-20.0, 70.0) }
  none
}
