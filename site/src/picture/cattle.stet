// The herd on the mountain, and its bells.
import ../animation
import ../play
import ../pointing
import ../rules/herd { Collar, Herd }
import ../rules/mountain { Mountain }
import ../rules/walk { Intent, goal_of, intent_of }
import ./barn { at_stall, stall_spacing }
import ./figures { BellFigure, Cow, Head, Tag }
import ./layout { Xy, at_place }

pub view Cattle(herd: Herd, mountain: Mountain) {
  for cow in 0..herd.spots.size { <HerdCow cow={cow} herd={herd} mountain={mountain}/> }
  for collar in herd.collars key collar.bell {
    <WornBell collar={collar} herd={herd} mountain={mountain}/>
  }
}

pub fn at_cow(herd: Herd, mountain: Mountain, cow: Size) -> Xy {
  match herd.spots[cow] {
    :out(place) => at_place(mountain, place)
    :home => at_stall(herd, mountain, cow)
  }
}

// A cow faces the way that she wants to go.
pub fn faces_left(herd: Herd, mountain: Mountain, cow: Size) -> Bool {
  :out(place) = herd.spots[cow] else return false
  next = mountain.next_toward(place, goal_of(herd, mountain, cow) else return cow % 2 == 0)
  mountain.places[next].point.x < mountain.places[place].point.x
}

view HerdCow(cow: Size, herd: Herd, mountain: Mountain) {
  at = at_cow(herd, mountain, cow)
  farm = herd.farms[cow]
  intent = intent_of(herd, mountain, cow)

  // In the barn, her target stops just short of her neighbors'.
  reach = stall_spacing / 2.0 - 0.5

  <g
    id="cow-{cow + 1}"
    class="cow farm-{farm.name}"
    class.home={herd.spots[cow] == :home}
    class.faces-left={faces_left(herd, mountain, cow)}
    style.translate="{at.x.round()}px {at.y.round()}px"
    role="presentation"
    on.pointerdown={play.note_press()}
    on.click={play.choose(cow)}
    on.pointerenter={if not event.touch { play.hover(cow) }}
    on.pointerleave={if not event.touch { play.hover(none) }}
  >
    <g class="outdoors">
      <rect class="target" x="-39" y="-46" width="78" height="68"/>
      <Cow
        number={cow + 1}
        farm={farm}
        is_walking={animation.is_stepping(cow)}
        is_grazing={intent == :grazing}
      />
    </g>
    <Thought intent={intent}/>
    if pointing.suggested_cow == cow {
      <path class="suggestion" d="M0,-38 l-13,-14 h7 v-14 h12 v14 h7Z"/>
    }
    <g class="indoors">
      <rect class="target" x={-reach} y={-reach} width={2.0 * reach} height={2.0 * reach}/>
      <g transform="translate(0 -4) scale(1.4)"><Head/></g>
      <g transform="translate(-14 21)"><Tag number={cow + 1} farm={farm}/></g>
    </g>
  </g>
}

// A bubble over an unbelled cow, with the bell that she's following.
view Thought(intent: Intent) {
  if intent is :resting | :leading(_) { return }

  <g class="thought" transform="translate(0 -46)">
    <path d="M-3,11 a11.5,11.5 0 1 1 6,0 l-3,4Z"/>
    if intent is :following(peal) {
      <g transform="translate(0 -7) scale(0.64)"><BellFigure bell={peal.bell}/></g>
    } else {
      <text y="5.5">"?"</text>
    }
  </g>
}

// A bell is drawn apart from its cow, so that it can be seen to fly to the next one.
view WornBell(collar: Collar, herd: Herd, mountain: Mountain) {
  cow = at_cow(herd, mountain, collar.cow)
  at = if herd.spots[collar.cow] == :home {
    cow.plus(15.0, 8.0)
  } else {
    cow.plus(if faces_left(herd, mountain, collar.cow) { -23.0 } else { 23.0 }, -14.0)
  }

  <g
    id="worn-{collar.bell.name}"
    class="worn bell-{collar.bell.name}"
    class.held={pointing.held == collar.bell}
    class.ringing={animation.is_walking}
    style.translate="{at.x.round()}px {at.y.round()}px"
  >
    <circle class="halo" cy="15" r="25"/>
    <g class="swing"><BellFigure bell={collar.bell}/></g>
  </g>
}
