// A barn, with a stall for each of its farm's cows.
import ../rules/herd { Herd }
import ../rules/mountain { Farm, Mountain }
import ./layout { Xy, at_place }

// Stalls are this far apart each way, which is over 24 px on a phone. More than two abreast
// wouldn't fit between the barns, so the rest go on a lower floor.
pub const stall_spacing = 70.0
const abreast = 2

pub fn at_stall(herd: Herd, mountain: Mountain, cow: Size) -> Xy {
  farm = herd.farms[cow]
  stalls = herd.farms.count(other => other == farm)
  stall = herd.farms[..cow].count(other => other == farm)
  floor = stall / abreast
  on_floor = min(stalls - floor * abreast, abreast)
  from_middle = F64(stall % abreast) - F64(on_floor - 1) / 2.0
  at_place(mountain, mountain.barn(farm))
    .plus(from_middle * stall_spacing, (F64(floor) + 0.5) * stall_spacing)
}

pub view Barn(farm: Farm, herd: Herd, mountain: Mountain) {
  floors = herd.farms.count(other => other == farm).ceil_div(abreast)
  foot = F64(floors) * stall_spacing
  half = 65.0
  roof = "M{-half - 7.0},-9 L0,-37 L{half + 7.0},-9"

  <g class="barn farm-{farm.name}">
    <g transform="translate({at_place(mountain, mountain.barn(farm)).pair()})">
      <ellipse cx="6" cy={foot} rx={half + 16.0} ry="9" fill="#33451c" opacity="0.2"/>
      <path d="M{-half},{foot} V-13 L0,-36 L{half},-13 V{foot}Z" fill="#f6eedb" stroke="#5b4029"/>
      <path d="M{-half},2 V-13 L0,-36 L{half},-13 V2Z" fill="#7d5433"/>
      <path d={roof} fill="none" stroke="#3b2a1e" stroke-width="13"/>
      <path class="roof" d={roof} fill="none" stroke-width="10"/>
      <text class="name" y="-4">{farm.label}</text>
    </g>
    for cow in 0..herd.farms.size if herd.farms[cow] == farm {
      <g transform="translate({at_stall(herd, mountain, cow).pair()})">
        <path d="M-23,28 V-8 a23,20 0 0 1 46,0 V28Z" fill="#4a3424"/>
        <text class="stall" y="10">"{cow + 1}"</text>
      </g>
    }
  </g>
}
