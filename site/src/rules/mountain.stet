// The mountainside: its places, the trails between them, and how far sound has to travel.
import ./geometry { Point, Ridge, paces_between }

pub table Farm | label: Str {
  rowan        | "Rowan"
  gentian      | "Gentian"
  larch        | "Larch"
}

pub type Ground = pasture | bridge | barn(Farm)

// A place is known by its position in the mountain's list. `neighbors` are one step along a trail.
pub data Place { point: Point, ground: Ground, neighbors: List<Size> = [] }

// How many steps it is to somewhere, and which place comes next on the way.
data Way { steps: Size, next: Size }

pub type CutOff {}

// The tables are worked out once, since a search for the best moves reads them millions of times.
pub type Mountain {
  pub readonly places: List<Place>,
  pub readonly ridges: List<Ridge>,
  pub readonly bridges: List<Size>,
  barns: List<Size?>,
  ways_to: List<List<Way>>,
  sound_paths: List<List<Size?>>,
}
  // The bridges and the barns are just where the ground has them.
  claim every place: Size {
    @bridges.has(place) == (place < @places.size and @places[place].ground == :bridge)
  }
  claim @barns.size == Farm.all.size
  claim every farm: Farm {
    @barns[Int(farm)] == @places.find_where(place => place.ground == :barn(farm))
  }
  claim @sound_paths.size == @places.size
  claim every row in @sound_paths { row.size == @places.size }
  claim every from in 0..@places.size {
    every to in 0..@places.size {
      @sound_paths[from][to] == sound_path(@places[from].point, @places[to].point, @ridges)
    }
  }

// Fails if some place can't be reached from another.
pub fn Mountain.new(places: [Place], ridges: [Ridge]) -> Mountain {
  claim if succeeds { result.places == places and result.ridges == ridges }

  all = List<Size>.filled_by(places.size, place => place)
  Mountain {
    places,
    ridges,
    bridges: all.filter(place => places[place].ground == :bridge),
    barns: Farm.all.map(farm => places.find_where(place => place.ground == :barn(farm))),
    ways_to: all.map(goal => find_ways(places, goal)),
    sound_paths: places.map(from => places.map(to => sound_path(from.point, to.point, ridges))),
  }
}

fn sound_path(from: Point, to: Point, ridges: [Ridge]) -> Size? {
  if ridges.any(ridge => ridge.is_between(from, to)) { return none }
  paces_between(from, to)
}

// Where two ways are equally short, the one that starts higher up wins, and then the one on the
// left.
fn find_ways(places: [Place], goal: Size) -> List<Way> {
  steps = count_steps(places, goal)
  List.filled_by(places.size, place => {
    nearer = places[place].neighbors.filter(neighbor => steps[neighbor] < steps[place])
    next = nearer.min_by(neighbor => (places[neighbor].point.y, places[neighbor].point.x))
    Way { steps: steps[place], next: next else goal }
  })
}

fn count_steps(places: [Place], goal: Size) -> List<Size> {
  var steps = Map<Size, Size>(), queue = Deque<(Size, Size)>()
  queue.push_back((goal, 0))
  while queue.pop_front() is some((place, count)) {
    if steps.has(place) { continue }
    steps[place] = count
    for neighbor in places[place].neighbors { queue.push_back((neighbor, count + 1)) }
  }

  List.filled_by(places.size, place => steps.get(place) else fail CutOff {})
}

pub fn Mountain.has_barn(self, farm: Farm) -> Bool {
  claim result == @places.any(place => place.ground == :barn(farm))

  @barns[Int(farm)] is not none
}

pub fn Mountain.barn(self, farm: Farm) -> Size {
  claim result < @places.size and @places[result].ground == :barn(farm)

  @barns[Int(farm)] else panic("this farm has no barn here")
}

pub fn Mountain.steps_between(self, from: Size, to: Size) -> Size { @ways_to[to][from].steps }

pub fn Mountain.next_toward(self, from: Size, to: Size) -> Size { @ways_to[to][from].next }

// How many paces a sound travels between two places, or none if a ridge stops it.
pub fn Mountain.sound_paces(self, from: Size, to: Size) -> Size? {
  require from < @places.size and to < @places.size
  spec a = @places[from].point
  spec b = @places[to].point
  claim (result is none) == @ridges.any(ridge => ridge.is_between(a, b))
  claim if result is some(paces) { paces == paces_between(a, b) }

  @sound_paths[from][to]
}
