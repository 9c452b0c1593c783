// The sky, the far peaks, the slope and what grows on it.
import ../rules/chart { Chart }
import ./planting { Species, scatter }

// Each is a summit's x and y.
const far_peaks: List<(Int, Int)> = [
  (-700, 50), (-520, 20), (-330, 56), (-150, 30), (210, 52), (50, 18), (520, 62), (370, 40),
  (660, 46), (950, 54), (810, 12), (1120, 34), (1300, 58), (1480, 22), (1660, 48),
]

pub view Backdrop() {
  <defs>
    <linearGradient id="sky" gradientUnits="userSpaceOnUse" x1="0" y1="-60" x2="0" y2="150">
      <stop offset="0" stop-color="#9cc7dc"/>
      <stop offset="1" stop-color="#fbe9c6"/>
    </linearGradient>
  </defs>
  <rect x="-1200" y="-1200" width="3400" height="1420" fill="url(#sky)"/>
  <circle cx="905" cy="42" r="40" fill="#fff6d8" opacity="0.4"/>
  <circle cx="905" cy="42" r="26" fill="#fff9e4"/>
  for (x, y) in far_peaks key x {
    <g transform="translate({x} {y})">
      <path d="M0,0 l-58,52 -26,12 -130,130 H214 L72,58 44,44Z" fill="#a3b3c9"/>
      <path d="M0,0 l10,40 -14,30 34,124 H214 L72,58 44,44Z" fill="#8b9cb8"/>
      <path d="M0,0 l-44,39 18,-3 8,14 14,-14 14,4Z" fill="#fffdf6"/>
      <path d="M0,0 l10,40 12,10 6,-11 16,5Z" fill="#dde5f1"/>
    </g>
  }
  <path d="M-1300,130 q150,-36 300,0 {"t300,0".repeat(11)} V300 H-1300Z" fill="#8fa58c"/>
  <Slope top={142} shift={60} color="#cfcb7c"/>
  <Slope top={290} shift={330} color="#c2c673"/>
  <Slope top={450} shift={150} color="#b2bf6b"/>
  <Slope top={600} shift={480} color="#a1b764"/>
  <Slope top={750} shift={240} color="#93ae5e"/>
}

view Slope(top: Int, shift: Int, color: Literal) {
  <path d="M{-1200 - shift},{top} q200,-34 400,0 {"t400,0".repeat(9)} V2000 H-1700Z" fill={color}/>
}

pub view Plants(chart: Chart) {
  for i, plant in scatter(chart) key i {
    <g transform="translate({plant.at.pair()}) scale({plant.scale.to_fixed(2)})">
      <Plant species={plant.species}/>
    </g>
  }
}

view Plant(species: Species) {
  match species {
    :spruce => <Conifer lit="#47744f" shaded="#335c42"/>
    :larch => <Conifer lit="#e3b043" shaded="#c98f2e"/>
    :maple => {
      <Trunk/>
      <path d="M-12,-10 a11,11 0 0 1 -2,-20 a14,14 0 0 1 28,0 a11,11 0 0 1 -2,20Z" fill="#d47f3d"/>
      <path d="M-4,-10 q16,-6 18,-20 a11,11 0 0 1 -2,20Z" fill="#b8622f"/>
    }
    :tuft => <path d="M-5,0 l-3,-7 5,5 2,-9 2,9 6,-6 -3,8Z" fill="#6d8a3f" opacity="0.4"/>
    :flowers => <path d="M-7,0 h0 M1,-5 h0 M7,2 h0" stroke="#fffbea" stroke-width="4.5"/>
    :stone => <path d="M-9,0 l3,-7 8,-2 7,5 1,4Z" fill="#a8a898"/>
  }
}

view Conifer(lit: Literal, shaded: Literal) {
  <Trunk/>
  <path d="M0,-54 l-10,19 h4 l-9,15 h5 l-9,14 H19 l-9,-14 h5 l-9,-15 h4Z" fill={lit}/>
  <path d="M0,-54 V-6 H19 l-9,-14 h5 l-9,-15 h4Z" fill={shaded}/>
}

view Trunk() {
  <ellipse cx="4" rx="17" ry="4.5" fill="#33451c" opacity="0.16"/>
  <rect x="-2.5" y="-12" width="5" height="12" fill="#6b4a2f"/>
}
