// The sign beside a bridge, which lists the cows who are waiting in the order that they'll cross.
import ../rules/chart { Chart }
import ../rules/herd { Herd }
import ../rules/walk { queue_for }
import ./figures { Tag }
import ./layout { at_place, middle }
import ./river { water_beside }

const tag_spacing = 26.0

pub view Signpost(bridge: Size, herd: Herd, chart: Chart, is_for_now: Bool) {
  // It stands in the river, where no cow can hide it, on the side away from any other bridge.
  beside = water_beside(chart.mountain.places[bridge].point, chart.water)
  outer = beside.max_by(at => at.distance_to(middle).to_int_clamped(0, 1000)) else return
  position = at_place(chart.mountain, bridge).toward(outer, 1.15)
  queue = queue_for(herd, chart.mountain, bridge)

  <g class="signpost" transform="translate({position.plus(0.0, -8.0).pair()})">
    <path d="M-30,10 v16 M30,10 v16" stroke="#553419" stroke-width="5"/>
    <rect
      x="-47"
      y="-23"
      width="94"
      height="43"
      rx="4"
      fill="#f6e7c1"
      stroke="#6b4526"
      stroke-width="2.5"
    />
    <text y="-9">"Lowest first"</text>
    if queue.is_empty() { <text class="nobody" y="10">"no one waiting"</text> }
    for turn, cow in queue key cow {
      <g transform="translate({(F64(turn) - F64(queue.size - 1) / 2.0) * tag_spacing} 7) scale(0.9)">
        <Tag number={cow + 1} farm={herd.farms[cow]}/>
      </g>
    }
    if is_for_now {
      <rect class="notice" x="-40" y="-39" width="80" height="17" rx="3"/>
      <text class="for-now" y="-26.5">"only for now"</text>
    }
  </g>
}
