// Why a search may give up on a herd that has a cow too far from her barn.
import ./herd { Collar, Herd }
import ./mountain { Farm, Mountain, a_step_gains_one }
import ./replay { brings_home, moved, replayed }
import ./walk { is_step, steps_per_move, stretch }

// No route of `count` moves or fewer brings everyone home.
pub spec fn needs_more_than(herd: Herd, mountain: Mountain, count: Int) -> Bool {
  every route: List<Collar> { route.size > count or not brings_home(herd, mountain, route) }
}

// A cow could go into a second barn of her farm's, however far she was from the first.
pub fn has_single_barns(mountain: Mountain) -> Bool {
  claim if result {
    every at, place in mountain.places {
      if place.ground is :barn(farm) { mountain.barn(farm) == at }
    }
  }

  for at, place in mountain.places {
    if place.ground is :barn(farm) and mountain.barn(farm) != at { return false }
  }

  true
}

// The first cow who's more than `steps` from her barn.
pub fn straggler(herd: Herd, mountain: Mountain, steps: Int) -> Size? {
  claim if result is some(cow) { is_far(herd, mountain, cow, steps) }

  for cow, spot in herd.spots {
    :out(place) = spot else continue
    if mountain.steps_between(place, mountain.barn(herd.farms[cow])) > steps { return cow }
  }

  none
}

pub spec fn is_far(herd: Herd, mountain: Mountain, cow: Size, steps: Int) -> Bool {
  cow < herd.spots.size
    and mountain.has_barn(herd.farms[cow])
    and herd.spots[cow] is :out(place)
    and place < mountain.places.size
    and mountain.steps_between(place, mountain.barn(herd.farms[cow])) > steps
}

pub proof fn far_after_step(before: Herd, after: Herd, mountain: Mountain, cow: Size, steps: Int) {
  require has_single_barns(mountain) and is_step(before, after, mountain)
  require steps >= 1 and is_far(before, mountain, cow, steps)
  claim is_far(after, mountain, cow, steps - 1)

  if before.spots[cow] is :out(place) {
    a_step_gains_one(mountain, place, mountain.barn(before.farms[cow]))
  }
}

proof fn far_after_move(before: Herd, mountain: Mountain, move: Collar, cow: Size, steps: Int) {
  require has_single_barns(mountain)
  require steps >= steps_per_move and is_far(before, mountain, cow, steps)
  claim if moved(before, mountain, move) is some(after) {
    is_far(after, mountain, cow, steps - steps_per_move)
  }

  if stretch(before, mountain, move) returns stages {
    far_after_step(stages[0], stages[1], mountain, cow, steps)
    far_after_step(stages[1], stages[2], mountain, cow, steps - 1)
    far_after_step(stages[2], stages[3], mountain, cow, steps - 2)
    far_after_step(stages[3], stages[4], mountain, cow, steps - 3)
  }
}

proof fn far_after_route(start: Herd, mountain: Mountain, route: [Collar], cow: Size, steps: Int) {
  require has_single_barns(mountain)
  require steps >= route.size * steps_per_move and is_far(start, mountain, cow, steps)
  claim if replayed(start, mountain, route) is some(end) {
    is_far(end, mountain, cow, steps - route.size * steps_per_move)
  }

  if route.last() is some(move) {
    earlier = route[..route.size - 1]
    far_after_route(start, mountain, earlier, cow, steps)
    if replayed(start, mountain, earlier) is some(before) {
      far_after_move(before, mountain, move, cow, steps - earlier.size * steps_per_move)
    }
  }
}

pub proof fn far_needs_more(herd: Herd, mountain: Mountain, cow: Size, count: Size) {
  require has_single_barns(mountain) and is_far(herd, mountain, cow, count * steps_per_move)
  claim needs_more_than(herd, mountain, count)

  prove every route: List<Collar> {
    if route.size <= count { not brings_home(herd, mountain, route) }
  } by {
    far_after_route(herd, mountain, route, cow, count * steps_per_move)
  }
}
