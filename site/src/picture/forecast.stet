// What a move would do, drawn before it's made. `stages` are the herd after each of its steps.
import ../rules/herd { Herd }
import ../rules/mountain { Mountain }
import ../rules/walk { place_of }
import ./cattle { at_cow }
import ./figures { Tag }
import ./layout { at_place }

// The way that each bell would be carried.
pub view Routes(stages: [Herd], mountain: Mountain) {
  start = stages.first() else return

  for collar in start.collars key collar.bell {
    stops = stages.map(stage => {
      // The line ends at a barn's roof, to keep off its name.
      lift = if stage.spots[collar.cow] == :home { -36.0 } else { 0.0 }
      at_place(mountain, place_of(stage, mountain, collar.cow)).plus(0.0, lift).pair()
    })
    <polyline class="route bell-{collar.bell.name}" points={stops.join(" ")}/>
  }
}

// Each cow's number, where she would end up. It sits low, to be seen under a cow who's there now.
pub view Arrivals(stages: [Herd], mountain: Mountain) {
  start = stages.first() else return
  end = stages.last() else return

  for cow in 0..end.spots.size if start.spots[cow] != :home {
    is_covered = end.spots[cow] != :home and start.spots.has(end.spots[cow])
    at = at_cow(end, mountain, cow).plus(0.0, if is_covered { 17.0 } else { 0.0 })
    <g id="arrival-{cow + 1}" class="arrival" transform="translate({at.pair()})">
      <Tag number={cow + 1} farm={end.farms[cow]}/>
    </g>
  }
}
