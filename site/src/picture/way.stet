// The line that shows a cow's way to her tag in a preview. `stages` are the herd after each step.
import ../rules/herd { Herd }
import ../rules/mountain { Mountain }
import ../rules/walk { place_of }
import ./cattle { at_cow }
import ./layout { Xy, at_place, pace }

const lane_width = 9.0

// One step that a cow takes, from place to place.
pub data Stride { cow: Size, step: Size, from: Size, to: Size }

pub fn strides_of(stages: [Herd], mountain: Mountain) -> List<Stride> {
  var strides = List<Stride>()
  for step in 1..stages.size {
    for cow in 0..stages[step].spots.size {
      from = place_of(stages[step - 1], mountain, cow)
      to = place_of(stages[step], mountain, cow)
      if from != to { strides.push(Stride { cow, step, from, to }) }
    }
  }

  strides
}

// It starts at her blanket, and has a lane of its own on each trail.
pub fn line_of(cow: Size, strides: [Stride], stages: [Herd], mountain: Mountain) -> List<Xy> {
  var points: List<Xy> = [at_cow(stages[0], mountain, cow).plus(0.0, -5.0)]
  for stride in strides.filter(it => it.cow == cow) {
    (from, to) = (at_place(mountain, stride.from), at_place(mountain, stride.to))
    aside = lane_of(stride, strides) * lane_width / pace
    for share in [0.3, 0.6] {
      points.push(from.toward(to, share).plus((from.y - to.y) * aside, (to.x - from.x) * aside))
    }
  }

  points + [at_tag(cow, stages, mountain)]
}

// How many lanes to the right of the trail's middle this stride is drawn. Cows keep to the right of
// those who come the other way, and in order of their numbers, so that few lines cross.
fn lane_of(stride: Stride, strides: [Stride]) -> F64 {
  oncoming = strides.count(other => other.from == stride.to and other.to == stride.from)
  alongside = strides.filter(other => other.from == stride.from and other.to == stride.to)
  to_left = alongside.count(other => (other.cow, other.step) < (stride.cow, stride.step))
  F64(oncoming + to_left) - F64(oncoming + alongside.size - 1) / 2.0
}

// Where she would end up. Her tag sits low, to be seen under a cow who's there now.
pub fn at_tag(cow: Size, stages: [Herd], mountain: Mountain) -> Xy {
  end = stages[stages.size - 1]
  is_covered = end.spots[cow] != :home and stages[0].spots.has(end.spots[cow])
  at_cow(end, mountain, cow).plus(0.0, if is_covered { 17.0 } else { 0.0 })
}
