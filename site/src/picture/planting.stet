// Scatters trees and flowers over a chart. They're the same each time, and play no part in the
// game.
import random
import ../rules/chart { Chart }
import ./layout { Xy, at_point, xy }
import ./river { bends }

pub type Species = spruce | larch | maple | tuft | flowers | stone
pub data Plant { species: Species, at: Xy, scale: F64 }

// The plants go on past the picture's edges, to fill a window of any shape. The farthest come
// first.
pub fn scatter(chart: Chart) -> List<Plant> {
  features = feature_positions(chart)
  var rng = random.new(chart.mountain.places.size), plants = List<Plant>()
  for _ in 0..640 {
    at = xy(rng.float() * 1800.0 - 420.0, rng.float() * 800.0 + 175.0)
    room = features.map(feature => feature.distance_to(at.plus(0.0, -18.0))).min() else 0.0
    if room < 50.0 or plants.any(plant => plant.at.distance_to(at) < 24.0) { continue }

    species = if room > 78.0 and rng.chance(woodedness(at)) {
      [Species.spruce, :spruce, :spruce, :larch, :larch, :maple][rng.below(6)]
    } else {
      [Species.tuft, :tuft, :tuft, :tuft, :flowers, :stone][rng.below(6)]
    }

    plants.push(Plant { species, at, scale: 0.75 + 0.5 * rng.float() })
  }

  plants.sorted_by(plant => plant.at.y.to_int_clamped(0, 1000))
}

// Trees stand in groves, and thin out toward the top of the mountain.
fn woodedness(at: Xy) -> F64 {
  groves = (at.x / 95.0).sin() * (at.y / 80.0 + at.x / 210.0).cos()
  (at.y / 1300.0 + 0.7 * groves).clamp(0.0, 1.0)
}

fn feature_positions(chart: Chart) -> List<Xy> {
  var positions = bends(chart.water).map(bend => bend.round)
  for ridge in chart.mountain.ridges { positions += [at_point(ridge.from), at_point(ridge.to)] }
  for place in chart.mountain.places {
    at = at_point(place.point)
    positions.push(at)
    if place.ground is :barn(_) {
      for drop in [35.0, 105.0] { positions += [at.plus(-40.0, drop), at.plus(40.0, drop)] }
    }
  }

  positions
}
