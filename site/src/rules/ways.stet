// The shortest ways along the trails. A way is where a cow walks, and she finds it by waymarks.
import ./mountain { Place }

// How many steps it is from one place to somewhere, and which place comes next on the way.
pub data Waymark { steps: Size, next: Size }

pub data CutOff {}

pub fn are_two_way(places: [Place]) -> Bool {
  claim result == run_both_ways(places)

  for from, place in places {
    for to in place.neighbors {
      if to >= places.size or not places[to].neighbors.has(from) { return false }
    }
  }

  true
}

pub spec fn run_both_ways(places: [Place]) -> Bool {
  every from, place in places {
    every to in place.neighbors { to < places.size and places[to].neighbors.has(from) }
  }
}

// Each mark points along a trail to a place that's one step nearer, and no neighbor is nearer than
// that. Where two ways are equally short, the one that starts higher up wins, and then the one on
// the left.
pub spec fn are_shortest(marks: [Waymark], places: [Place], goal: Int) -> Bool {
  if marks.size != places.size { return false }

  every from, mark in marks {
    if from == goal {
      mark.steps == 0 and mark.next == goal
    } else {
      is_best(mark, places[from].neighbors, marks, places)
    }
  }
}

spec fn is_best(mark: Waymark, neighbors: [Size], marks: [Waymark], places: [Place]) -> Bool {
  require marks.size == places.size

  if mark.next >= marks.size or not neighbors.has(mark.next) { return false }
  chosen = places[mark.next].point
  mark.steps == marks[mark.next].steps + 1 and every other in neighbors {
    other < marks.size
      and (marks[mark.next].steps, chosen.y, chosen.x)
        <= (marks[other].steps, places[other].point.y, places[other].point.x)
  }
}

// Fails if the goal can't be reached from some place.
pub fn find_waymarks(places: [Place], goal: Size) -> List<Waymark> {
  proved require goal < places.size and run_both_ways(places)
  claim if succeeds { are_shortest(result, places, goal) }

  steps = count_steps(places, goal)
  List.filled_by(places.size, place => {
    nearer = places[place].neighbors.filter(neighbor => steps[neighbor] < steps[place])
    next = nearer.min_by(neighbor => (places[neighbor].point.y, places[neighbor].point.x))
    Waymark { steps: steps[place], next: next else goal }
  })
}

fn count_steps(places: [Place], goal: Size) -> List<Size> {
  proved require goal < places.size and run_both_ways(places)
  claim if succeeds { result.size == places.size and result[goal] == 0 }
  claim if succeeds {
    every from, place in places {
      every to in place.neighbors { result[from] <= result[to] + 1 }
    }
  }

  claim if succeeds {
    every from, place in places {
      from == goal or any to in place.neighbors { result[to] < result[from] }
    }
  }

  var steps = Map<Size, Size>(), queue = Deque<(Size, Size)>()
  queue.push_back((goal, 0))
  while queue.pop_front() is some((place, count)) {
    // Places leave the queue nearest first, so the first count that a place gets is its lowest.
    invariant steps.get(goal) == 0 or (steps.is_empty() and queue.items() == [(goal, 0)])
    invariant every at, counted in steps { is_reached(at, counted, steps, places, goal) }
    invariant every entry in queue.items() { is_reached(entry.0, entry.1, steps, places, goal) }
    invariant is_in_order(queue.items())
    invariant every _, counted in steps {
      every entry in queue.items() { counted <= entry.1 }
    }

    invariant every at, counted in steps {
      every to in places[at].neighbors {
        if steps.get(to) is some(other) {
          other <= counted + 1
        } else {
          any entry in queue.items() { entry.0 == to and entry.1 <= counted + 1 }
        }
      }
    }

    if steps.has(place) { continue }
    steps[place] = count
    spec waiting = queue.items()
    for done, neighbor in places[place].neighbors {
      // Each neighbor joins the back of the queue, which keeps it in order.
      invariant is_in_order(queue.items())
      invariant every entry in waiting { queue.items().has(entry) }
      invariant every to in places[place].neighbors[..done] {
        any entry in queue.items() { entry.0 == to and entry.1 == count + 1 }
      }

      invariant every entry in queue.items() { count <= entry.1 <= count + 1 }

      queue.push_back((neighbor, count + 1))
    }
  }

  var counts = List<Size>()
  for place in 0..places.size {
    invariant counts.size == place and every at, counted in counts { steps.get(at) == counted }

    counts.push(steps.get(place) else fail CutOff {})
  }

  counts
}

// The place is the goal, or is beside one that has been given a lower count.
spec fn is_reached(
  place: Size,
  count: Size,
  steps: Map<Size, Size>,
  places: [Place],
  goal: Size,
) -> Bool {
  place < places.size
    and (place == goal
      or any to in places[place].neighbors { steps.get(to) is some(other) and other < count })
}

// The counts never go down, and the last is at most one more than the first.
spec fn is_in_order(queue: [(Size, Size)]) -> Bool {
  every late in 0..queue.size {
    every early in 0..late { queue[early].1 <= queue[late].1 <= queue[early].1 + 1 }
  }
}
