// What can be heard where.
import ./geometry { paces_between }
import ./mountain { Mountain }

// `reach` is the most paces at which the bell can be heard.
pub table Bell | label: Str | reach: Int {
  great        | "Great"    | 5
  middle       | "Middle"   | 4
  little       | "Little"   | 3
}

// A bell, and the place where it's ringing.
pub data Peal { bell: Bell, place: Size }

// A bell grows fainter by one with each pace, and 0 is silence.
pub fn Peal.loudness(self, mountain: Mountain, listener: Size) -> Int {
  require @place < mountain.places.size and listener < mountain.places.size
  spec source = mountain.places[@place].point
  spec ear = mountain.places[listener].point
  claim if mountain.ridges.any(ridge => ridge.is_between(source, ear)) {
    result == 0
  } else {
    result == max(0, @bell.reach + 1 - paces_between(source, ear))
  }

  paces = mountain.sound_paces(@place, listener) else return 0
  max(0, @bell.reach + 1 - paces)
}

// Of two bells that are equally loud, the bigger one wins.
pub fn loudest(peals: [Peal], mountain: Mountain, listener: Size) -> Peal? {
  require listener < mountain.places.size and peals.all(peal => peal.place < mountain.places.size)
  claim (result is none) == every peal in peals { peal.loudness(mountain, listener) == 0 }
  claim if result is some(winner) {
    peals.has(winner) and every peal in peals { not drowns_out(peal, winner, mountain, listener) }
  }

  best = try peals.max_by(peal => (peal.loudness(mountain, listener), peal.bell.reach))
  if best.loudness(mountain, listener) == 0 { return none }
  best
}

spec fn drowns_out(peal: Peal, other: Peal, mountain: Mountain, listener: Size) -> Bool {
  require max(peal.place, other.place) < mountain.places.size and listener < mountain.places.size

  (own, others) = (peal.loudness(mountain, listener), other.loudness(mountain, listener))
  own > others or (own == others and peal.bell.reach > other.bell.reach)
}
