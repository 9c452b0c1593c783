// The mountainside: its places, the trails between them, and how far sound has to travel.
import ./geometry { Point, Ridge, paces_between }
import ./ways { Waymark, are_shortest, are_two_way, find_waymarks }

pub table Farm | label: Str {
  rowan        | "Rowan"
  gentian      | "Gentian"
  larch        | "Larch"
}

pub type Ground = grass | bridge | barn(Farm)

// A place is known by its position in the mountain's list. `neighbors` are one step along a trail.
pub data Place { point: Point, ground: Ground, neighbors: List<Size> = [] }

pub type OneWayTrail {}

// The tables are worked out once, since a search for the best moves reads them millions of times.
pub type Mountain {
  pub readonly places: List<Place>,
  pub readonly ridges: List<Ridge>,
  pub readonly bridges: List<Size>,
  barns: List<Size?>,
  waymarks_to: List<List<Waymark>>,
  sound_paths: List<List<Size?>>,
}
  // The bridges and the barns are just where the ground has them.
  claim every place: Size {
    @bridges.has(place) == (place < @places.size and @places[place].ground == :bridge)
  }
  claim @barns.size == Farm.all.size
  claim every farm: Farm {
    @barns[Int(farm)] == @places.find_where(place => place.ground == :barn(farm))
  }
  claim @waymarks_to.size == @places.size
  claim every goal, toward in @waymarks_to { are_shortest(toward, @places, goal) }
  claim @sound_paths.size == @places.size
  claim every row in @sound_paths { row.size == @places.size }
  claim every from in 0..@places.size {
    every to in 0..@places.size {
      @sound_paths[from][to] == sound_path(@places[from].point, @places[to].point, @ridges)
    }
  }

// Fails if a trail runs only one way, or some place can't be reached from another.
pub fn Mountain.new(places: [Place], ridges: [Ridge]) -> Mountain {
  claim if succeeds { result.places == places and result.ridges == ridges }

  if not are_two_way(places) { fail OneWayTrail {} }
  all = List<Size>.filled_by(places.size, place => place)
  Mountain {
    places,
    ridges,
    bridges: all.filter(place => places[place].ground == :bridge),
    barns: Farm.all.map(farm => places.find_where(place => place.ground == :barn(farm))),
    waymarks_to: all.map(goal => find_waymarks(places, goal)),
    sound_paths: places.map(from => places.map(to => sound_path(from.point, to.point, ridges))),
  }
}

fn sound_path(from: Point, to: Point, ridges: [Ridge]) -> Size? {
  if ridges.any(ridge => ridge.is_between(from, to)) { return none }
  paces_between(from, to)
}

pub fn Mountain.has_barn(self, farm: Farm) -> Bool {
  claim result == @places.any(place => place.ground == :barn(farm))

  @barns[Int(farm)] is not none
}

pub fn Mountain.barn(self, farm: Farm) -> Size {
  claim result < @places.size and @places[result].ground == :barn(farm)

  @barns[Int(farm)] else panic("this farm has no barn here")
}

pub fn Mountain.steps_between(self, from: Size, to: Size) -> Size {
  require from < @places.size and to < @places.size
  claim (result == 0) == (from == to)

  @waymarks_to[to][from].steps
}

pub fn Mountain.next_toward(self, from: Size, to: Size) -> Size {
  require from < @places.size and to < @places.size
  claim result < @places.size
  claim if from == to {
    result == to
  } else {
    @places[from].neighbors.has(result)
      and @steps_between(result, to) == @steps_between(from, to) - 1
  }

  // Of two equally short ways, it's the one that starts higher up, and then the one on the left.
  claim every other in @places[from].neighbors {
    if other < @places.size and @steps_between(other, to) < @steps_between(from, to) {
      (taken, rival) = (@places[result].point, @places[other].point)
      taken.y < rival.y or (taken.y == rival.y and taken.x <= rival.x)
    }
  }

  @waymarks_to[to][from].next
}

// No walk along the trails gets from its first place to its last in fewer steps than a cow's way
// does.
pub proof fn no_walk_is_shorter(mountain: Mountain, walk: [Size]) {
  require walk.size > 0 and every place in walk { place < mountain.places.size }
  require every at in 1..walk.size { mountain.places[walk[at - 1]].neighbors.has(walk[at]) }
  claim mountain.steps_between(walk[0], walk[walk.size - 1]) <= walk.size - 1

  if walk.size > 1 { no_walk_is_shorter(mountain, walk[1..]) }
}

pub proof fn a_step_gains_one(mountain: Mountain, from: Size, to: Size) {
  require from < mountain.places.size and to < mountain.places.size
  claim every next in mountain.places[from].neighbors {
    if next < mountain.places.size {
      mountain.steps_between(from, to) <= mountain.steps_between(next, to) + 1
    }
  }
}

// How many paces a sound travels between two places, or none if a ridge stops it.
pub fn Mountain.sound_paces(self, from: Size, to: Size) -> Size? {
  require from < @places.size and to < @places.size
  spec a = @places[from].point
  spec b = @places[to].point
  claim (result is none) == @ridges.any(ridge => ridge.is_between(a, b))
  claim if result is some(paces) { paces == paces_between(a, b) }

  @sound_paths[from][to]
}
