// What a move would do, drawn before it's made. `stages` are the herd after each of its steps.
import math { pi }
import ../rules/herd { Herd }
import ../rules/mountain { Farm, Mountain }
import ./cattle { at_cow, faces_left }
import ./figures { Blanket, Tag }
import ./layout { Xy }
import ./way { at_tag, strides_of, line_of }

pub view Forecast(stages: [Herd], mountain: Mountain) {
  start = stages.first() else return
  strides = strides_of(stages, mountain)

  // A belled cow's line is wide, so it goes underneath, where it hides no other.
  walkers = List<Size>
    .filled_by(start.spots.size, cow => cow)
    .filter(cow => strides.any(stride => stride.cow == cow))
    .sorted_by(cow => start.bell_on(cow) is none)

  <g class="forecast">
    for cow in walkers {
      <WayLine cow={cow} herd={start} points={line_of(cow, strides, stages, mountain)}/>
    }
    for cow in walkers {
      <Departure cow={cow} herd={start} mountain={mountain}/>
    }
    for cow in 0..start.spots.size if start.spots[cow] != :home {
      <Arrival
        number={cow + 1}
        farm={start.farms[cow]}
        at={at_tag(cow, stages, mountain)}
        is_staying={not walkers.has(cow)}
      />
    }
  </g>
}

// The line that shows a cow's way. It has her bell's color, or else her blanket's.
view WayLine(cow: Size, herd: Herd, points: [Xy]) {
  (bell, farm) = (herd.bell_on(cow), herd.farms[cow])
  line = points.map(point => point.pair()).join(" ")
  (before, end) = (points[points.size - 2], points[points.size - 1])
  degrees = (end.y - before.y).atan2(end.x - before.x) * 180.0 / pi

  <g
    id="way-{cow + 1}"
    class={if bell is some(worn) { "way belled bell-{worn.name}" } else { "way farm-{farm.name}" }}
  >
    <polyline class="edge" points={line}/>
    <polyline class="line" points={line}/>
    <circle cx={points[0].x.round()} cy={points[0].y.round()} r="4"/>
    <path
      d="M-12,0 l-13,-7 v14Z"
      transform="translate({end.pair()}) rotate({degrees.to_fixed(0)})"
    />
  </g>
}

// Her blanket is drawn again on top of the lines, so that none of them hides her number.
view Departure(cow: Size, herd: Herd, mountain: Mountain) {
  <g transform="translate({at_cow(herd, mountain, cow).pair()})">
    <g
      class="departure farm-{herd.farms[cow].name}"
      class.faces-left={faces_left(herd, mountain, cow)}
    >
      <Blanket number={cow + 1}/>
    </g>
  </g>
}

view Arrival(number: Int, farm: Farm, at: Xy, is_staying: Bool) {
  <g
    id="arrival-{number}"
    class="arrival"
    class.staying={is_staying}
    transform="translate({at.pair()})"
  >
    if is_staying {
      <rect x="-30" y="-8" width="60" height="19" rx="2"/>
      <text y="6">"{number} stays"</text>
    } else {
      <Tag number={number} farm={farm}/>
    }
  </g>
}
