// The drawings of a cow and a bell. Each takes its colors from a farm's or a bell's class round it.
import ../rules/bells { Bell }
import ../rules/mountain { Farm }

// She faces right, and stands on the origin.
pub view Cow(number: Int, farm: Farm, is_walking: Bool, is_grazing: Bool) {
  <g class="figure" class.walking={is_walking} class.grazing={is_grazing}>
    <path class="legs far" d="M-13,-6 v14 M8,-6 v14"/>
    <path class="legs near" d="M-20,-6 v16 M14,-6 v16"/>
    <g class="tail">
      <path d="M-25,-24 q-7,4 -6,16" fill="none"/><path d="M-31,-9 v3" stroke-width="4"/>
    </g>
    <ellipse class="muzzle" cx="-10" cy="0" rx="5.5" ry="4"/>
    <rect class="coat" x="-26" y="-30" width="47" height="30" rx="12"/>
    if farm != :larch {
      <path
        class="patch"
        d="M-25,-22 q9,0 7,8 t-4,11 q-6,-6 -3,-19Z M9,-1 q0,-12 11,-10 q0,9 -11,10Z"
      />
    }
    <Blanket number={number}/>
    <g class="head"><Head/></g>
  </g>
}

// It's placed as on a cow who stands on the origin.
pub view Blanket(number: Int) {
  <g class="figure">
    <path class="blanket" d="M-16,-31 h24 v19 q0,5 -5,5 h-14 q-5,0 -5,-5Z"/>
    <text class="number" x="-4" y="-13">"{number}"</text>
  </g>
}

// Seen from the front, with the origin between her eyes.
pub view Head() {
  <g class="figure">
    <path class="horn" d="M-4,-10 q-7,0 -7,-7 q3,3 8,3Z M4,-10 q7,0 7,-7 q-3,3 -8,3Z"/>
    <path class="ear" d="M-7,-8 q-8,-3 -10,2 q4,5 10,2Z M7,-8 q8,-3 10,2 q-4,5 -10,2Z"/>
    <rect class="coat" x="-9" y="-12" width="18" height="22" rx="8"/>
    <path class="patch" d="M-5,-11 q5,-2 10,0 q-2,6 -5,5 q-3,1 -5,-5Z"/>
    <ellipse class="muzzle" cy="7" rx="9.5" ry="6"/>
    <path d="M-4,-2 h0 M4,-2 h0" stroke-width="3"/>
    <path d="M-3.5,7 h0 M3.5,7 h0" stroke-width="2"/>
  </g>
}

// It hangs from the origin.
pub view BellFigure(bell: Bell) {
  <g class="figure bell-{bell.name}" transform="scale({0.25 + 0.17 * F64(bell.reach)})">
    <path d="M-3,3 v-4 h6 v4" fill="none"/>
    <path d="M0,21 h0" stroke-width="6"/>
    <path
      class="metal"
      d="M-6,2 h12 q3,0 3.5,8 q0,6 2.5,9 q-12,4 -24,0 q2.5,-3 2.5,-9 q.5,-8 3.5,-8Z"
    />
    <path d="M-5,6 l-1,9" stroke="white" stroke-width="2" opacity="0.7"/>
  </g>
}

// A cow's number, on a disc of her farm's color.
pub view Tag(number: Int, farm: Farm) {
  <g class="tag farm-{farm.name}"><circle r="12"/><text y="5">"{number}"</text></g>
}
