// The parts of a chart that never move: water, trails, bridges and ridges.
import math { pi }
import ../rules/chart { Chart }
import ../rules/geometry { Point, Ridge }
import ../rules/mountain { Mountain }
import ./layout { Xy, at_place, at_point }
import ./river { River, water_beside }

pub view Terrain(chart: Chart) {
  <River water={chart.water}/>
  <Trails mountain={chart.mountain}/>
  for place in chart.mountain.bridges {
    <Bridge point={chart.mountain.places[place].point} water={chart.water}/>
  }
  <Ridges ridges={chart.mountain.ridges}/>
}

view Trails(mountain: Mountain) {
  <g fill="none">
    <path d={trail_lines(mountain)} stroke="#8d8a4a" stroke-width="22" opacity="0.35"/>
    <path class="trails" d={trail_lines(mountain)} stroke="#eddfb6" stroke-width="17"/>
  </g>
  for i, place in mountain.places if place.ground == :grass key i {
    center = at_point(place.point)
    <ellipse cx={center.x} cy={center.y} rx="27" ry="19" fill="#eddfb6"/>
  }
}

fn trail_lines(mountain: Mountain) -> Text {
  var lines = List<Text>()
  for from, place in mountain.places {
    for to in place.neighbors.filter(neighbor => neighbor > from) {
      lines.push("M{at_place(mountain, from).pair()} L{at_place(mountain, to).pair()}")
    }
  }

  lines.join(" ")
}

// The deck lies square to the river.
view Bridge(point: Point, water: [Point]) {
  [upstream, downstream] = water_beside(point, water) else return
  degrees = (downstream.y - upstream.y).atan2(downstream.x - upstream.x) * 180.0 / pi

  <g transform="translate({at_point(point).pair()}) rotate({degrees.to_fixed(0)})">
    <rect x="-24" y="-32" width="48" height="64" rx="3" fill="#c4955c"/>
    <path d="M-24,-32 {"m0,8 h48 m-48,0".repeat(7)}" stroke="#94683a" stroke-width="1.5"/>
    <path d="M-25,-30 v60 M25,-30 v60" stroke="#6b4526" stroke-width="5"/>
    <path d="M-25,-31 h0 m50,0 h0 m0,62 h0 m-50,0 h0" stroke="#553419" stroke-width="9"/>
  </g>
}

view Ridges(ridges: [Ridge]) {
  crest = ridges.map(ridge => "M{at_point(ridge.from).pair()} L{at_point(ridge.to).pair()}")

  <path
    d={crest.join(" ")}
    transform="translate(0 8)"
    stroke="#8f9271"
    stroke-width="50"
    opacity="0.4"
  />
  for i, (at, scale) in crags(ridges) key i {
    <g transform="translate({at.pair()}) scale({scale.to_fixed(2)})">
      <path d="M-36,20 l13,-27 8,-5 13,-28 15,20 7,4 16,36 q-36,12 -72,0Z" fill="#9b9a9b"/>
      <path d="M-2,-40 l15,20 7,4 16,36 q-14,5 -28,6 l-9,-24 6,-16Z" fill="#72737f"/>
      <path d="M-2,-40 l-10,22 7,-3 7,7 4,-8 7,2Z" fill="#fbfaf4"/>
    </g>
  }
}

// A tall crag stands at each end of a stretch of ridge, with a lower one between them.
fn crags(ridges: [Ridge]) -> List<(Xy, F64)> {
  var found = ridges.map(ridge => (at_point(ridge.from).toward(at_point(ridge.to), 0.5), 0.84))
  for peak in Set.of(ridges.flat_map(ridge => [ridge.from, ridge.to])) {
    found.push((at_point(peak), 1.0 + F64((peak.x + 2 * peak.y) % 3) * 0.08))
  }

  found.sorted_by(((at, _)) => at.y.to_int_clamped(0, 1000))
}
