// Makes sound visible: which bell rules each place, and how far one bell carries.
import ../rules/bells { Peal, loudest }
import ../rules/geometry { Ridge }
import ../rules/mountain { Mountain }
import ./layout { Xy, at_place, at_point, pace }

// Each place takes the color of the bell that's loudest there, and is paler where that's faint.
pub view SoundMap(peals: [Peal], mountain: Mountain) {
  for place in 0..mountain.places.size if mountain.places[place].ground is not :barn(_) {
    peal = loudest(peals, mountain, place) else continue
    center = at_place(mountain, place)
    <ellipse
      class="heard bell-{peal.bell.name}"
      cx={center.x.round()}
      cy={center.y.round()}
      rx="26"
      ry="18"
      fill-opacity={0.06 + 0.09 * F64(peal.loudness(mountain, place))}
    />
  }
}

// A ring for each pace that the bell carries, less the shadows that ridges cast. Distances are
// rounded to the nearest pace, so the rings lie on the half paces.
pub view Earshot(peal: Peal, mountain: Mountain) {
  source = at_place(mountain, peal.place)
  shadows = mountain.ridges.map(ridge => shadow(ridge, source))

  <clipPath id="earshot"><Ring source={source} paces={peal.bell.reach}/></clipPath>
  <mask id="ridge-shadows">
    <rect x="-500" y="-500" width="2000" height="2000" fill="white"/>
    <g fill="black" stroke="black"><Outlines outlines={shadows}/></g>
  </mask>
  <g class="shadows" clip-path="url(#earshot)"><Outlines outlines={shadows}/></g>
  <g class="earshot bell-{peal.bell.name}" mask="url(#ridge-shadows)">
    for paces in 1..=peal.bell.reach { <Ring source={source} paces={paces}/> }
  </g>
}

view Ring(source: Xy, paces: Int) {
  <circle cx={source.x.round()} cy={source.y.round()} r={(F64(paces) + 0.5) * pace}/>
}

view Outlines(outlines: [Text]) {
  for i, outline in outlines key i { <path d={outline} stroke-width="10"/> }
}

fn shadow(ridge: Ridge, source: Xy) -> Text {
  (from, to) = (at_point(ridge.from), at_point(ridge.to))
  corners = [from, to, source.toward(to, 9.0), source.toward(from, 9.0)]
  "M{corners.map(corner => corner.pair()).join(" ")}Z"
}
