// Plays random games on the real pastures, beside a slow model that's written from the rules. The
// model measures with floats and searches the trails afresh, so it shares none of the game's
// tables.
import ./geometry { Point, Ridge }
import ./herd { Herd }
import ./maps { own_levels }
import ./mountain { Mountain }
import ./search { legal_moves }
import ./traffic { Spot }
import ./walk { stretch }

test "the herd walks as the model does" (level: u8, choices: [u8]) {
  chart = own_levels[Int(level) % own_levels.size].chart()
  var herd = chart.herd
  for choice in choices {
    moves = legal_moves(herd)
    stages = stretch(herd, chart.mountain, moves[Int(choice) % moves.size])
    expect stages.size == 5 and stages[0].spots == herd.spots
    for at in 1..5 {
      expect stages[at].spots == model_step(stages[at - 1], chart.mountain)
    }

    herd = stages[4]
  }
}

test "sound travels as the model says between every two places" {
  mountain = own_levels[each(0..own_levels.size)].chart().mountain
  for from in 0..mountain.places.size {
    for to in 0..mountain.places.size {
      expect (mountain.sound_paces(from, to) else 99) == model_paces(mountain, from, to)
    }
  }
}

fn model_step(herd: Herd, mountain: Mountain) -> List<Spot> {
  wishes = List.filled_by(herd.spots.size, cow => model_wish(herd, mountain, cow))
  var spots = copy herd.spots, cow = 0
  while cow < spots.size {
    blocker = if wishes[cow] == :home { none } else { spots.find(wishes[cow]) }
    is_narrow = [spots[cow], wishes[cow]].any(spot => {
      spot is :out(place) and mountain.places[place].ground == :bridge
    })

    if spots[cow] != wishes[cow] and blocker is none {
      spots[cow] = wishes[cow]
      cow = 0
      continue
    }

    if blocker is some(other) and wishes[other] == spots[cow] and not is_narrow {
      spots.swap(cow, other)
    }

    cow += 1
  }

  spots
}

fn model_wish(herd: Herd, mountain: Mountain, cow: Size) -> Spot {
  :out(here) = herd.spots[cow] else return :home
  barn = model_barn(herd, mountain, cow)
  var goal = here, best = 0
  for collar in herd.collars.sorted_by(worn => Int(worn.bell)) {
    source = if herd.spots[collar.cow] is :out(place) {
      place
    } else {
      model_barn(herd, mountain, collar.cow)
    }

    loudness = 6 - Int(collar.bell) - model_paces(mountain, source, here)
    if loudness > best { (goal, best) = (source, loudness) }
  }

  if herd.collars.any(collar => collar.cow == cow) { goal = barn }
  next = model_next(mountain, here, goal)
  if next == barn { return :home }
  :out(if mountain.places[next].ground is :barn(_) { here } else { next })
}

fn model_barn(herd: Herd, mountain: Mountain, cow: Size) -> Size {
  mountain.places.find_where(place => place.ground == :barn(herd.farms[cow])) else panic("no barn")
}

// Floods outward from the goal until the flood touches a neighbor of `here`.
fn model_next(mountain: Mountain, here: Size, goal: Size) -> Size {
  if here == goal { return here }
  var flooded = Set.of([goal])
  loop {
    if mountain.places[here].neighbors.filter(place => flooded.has(place)).min() is some(next) {
      return next
    }

    for place in copy flooded {
      for neighbor in mountain.places[place].neighbors { flooded.add(neighbor) }
    }
  }
}

// A ridge makes it 99 paces, which is out of any bell's reach.
fn model_paces(mountain: Mountain, from: Size, to: Size) -> Int {
  (a, b) = (mountain.places[from].point, mountain.places[to].point)
  if mountain.ridges.any(ridge => meets(a, b, ridge)) { return 99 }
  distance(a, b).round().to_int_clamped(0, 99)
}

fn distance(a: Point, b: Point) -> F64 { (F64(a.x - b.x) / 2.0).hypot(F64(a.y - b.y) * 0.8660254) }

// Solves for how far along each line they cross.
fn meets(a: Point, b: Point, ridge: Ridge) -> Bool {
  (c, d) = (ridge.from, ridge.to)
  slant = (b.x - a.x) * (d.y - c.y) - (b.y - a.y) * (d.x - c.x)
  if slant == 0 {
    return distance(a, c) + distance(c, b) < distance(a, b) + 0.000001
  }

  along_line = F64((c.x - a.x) * (d.y - c.y) - (c.y - a.y) * (d.x - c.x)) / F64(slant)
  along_ridge = F64((c.x - a.x) * (b.y - a.y) - (c.y - a.y) * (b.x - a.x)) / F64(slant)
  0.0 <= along_line <= 1.0 and 0.0 <= along_ridge <= 1.0
}
