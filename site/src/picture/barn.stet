// A barn, with a stall for each of its farm's cows.
import ../rules/herd { Herd }
import ../rules/mountain { Farm, Mountain }
import ./layout { Xy, at_place }

const stall_width = 34.0

pub fn at_stall(herd: Herd, mountain: Mountain, cow: Size) -> Xy {
  farm = herd.farms[cow]
  stalls = herd.farms.count(other => other == farm)
  stall = herd.farms[..cow].count(other => other == farm)
  from_middle = F64(stall) - F64(stalls - 1) / 2.0
  at_place(mountain, mountain.barn(farm)).plus(from_middle * stall_width, 24.0)
}

pub view Barn(farm: Farm, herd: Herd, mountain: Mountain) {
  wall = F64(herd.farms.count(other => other == farm)) * stall_width / 2.0 + 7.0
  half = max(wall, 41.0)
  roof = "M{-half - 9.0},-9 L0,-37 L{half + 9.0},-9"

  <g class="barn farm-{farm.name}">
    <g transform="translate({at_place(mountain, mountain.barn(farm)).pair()})">
      <ellipse cx="6" cy="44" rx={half + 16.0} ry="9" fill="#33451c" opacity="0.2"/>
      <path d="M{-half},44 V-13 L0,-36 L{half},-13 V44Z" fill="#f6eedb" stroke="#5b4029"/>
      <path d="M{-half},2 V-13 L0,-36 L{half},-13 V2Z" fill="#7d5433"/>
      <path d={roof} fill="none" stroke="#3b2a1e" stroke-width="13"/>
      <path class="roof" d={roof} fill="none" stroke-width="10"/>
      <text class="name" y="-4">{farm.label}</text>
    </g>
    for cow in 0..herd.farms.size if herd.farms[cow] == farm {
      <g transform="translate({at_stall(herd, mountain, cow).pair()})">
        <path d="M-14,20 V-6 a14,12 0 0 1 28,0 V20Z" fill="#4a3424"/>
        <text class="stall" y="8">"{cow + 1}"</text>
      </g>
    }
  </g>
}
