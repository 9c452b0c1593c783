// Who gets to move when the cows' wishes collide. A cow is known by her position in each list,
// which is one less than the number that she wears.

// A cow at home has a stall of her own, so she's in nobody's way.
pub type Spot = out(place: Size) | home

pub fn is_taken(spots: [Spot], spot: Spot) -> Bool {
  claim result == any other in spots { other is :out(_) and other == spot }

  spot != :home and spots.has(spot)
}

pub spec fn are_apart(spots: [Spot]) -> Bool {
  every a in 0..spots.size {
    every b in 0..spots.size { a == b or spots[a] == :home or spots[a] != spots[b] }
  }
}

pub fn is_bridge(bridges: [Size], spot: Spot) -> Bool {
  claim result == any bridge in bridges { spot == :out(bridge) }

  spot is :out(place) and bridges.has(place)
}

pub spec fn keeps_right_of_way(from: [Spot], wishes: [Spot], to: [Spot], bridges: [Size]) -> Bool {
  from.size == wishes.size == to.size
    and moves_or_waits(from, wishes, to)
    and keeps_bridge_order(from, wishes, to, bridges)
    and lowest_goes_first(from, wishes, to, bridges)
    and pass_in_the_open(from, wishes, to, bridges)
    and nobody_passes_on_bridges(from, to, bridges)
}

// A cow gets her wish, or else she waits because another cow stands there.
spec fn moves_or_waits(from: [Spot], wishes: [Spot], to: [Spot]) -> Bool {
  require from.size == wishes.size == to.size

  every cow in 0..from.size {
    to[cow] == wishes[cow] or (to[cow] == from[cow] and is_taken(to, wishes[cow]))
  }
}

// A cow doesn't get onto a bridge that a cow with a lower number also wants.
spec fn keeps_bridge_order(from: [Spot], wishes: [Spot], to: [Spot], bridges: [Size]) -> Bool {
  require from.size == wishes.size == to.size

  every late in 0..from.size {
    every early in 0..late {
      if wishes[early] == wishes[late] and is_bridge(bridges, wishes[late]) {
        to[late] == from[late]
      }
    }
  }
}

// Two cows who each want the other's place, where neither place is a bridge.
spec fn meet_in_the_open(from: [Spot], wishes: [Spot], bridges: [Size], a: Int, b: Int) -> Bool {
  require from.size == wishes.size and 0 <= a < from.size and 0 <= b < from.size

  is_narrow = is_bridge(bridges, from[a]) or is_bridge(bridges, from[b])
  wishes[a] == from[b] and wishes[b] == from[a] and not is_narrow
}

// A cow doesn't get any place that a lower number also wants, unless she squeezes past the cow who
// stood there, since then the place was never free.
spec fn lowest_goes_first(from: [Spot], wishes: [Spot], to: [Spot], bridges: [Size]) -> Bool {
  require from.size == wishes.size == to.size

  every late in 0..from.size {
    every early in 0..late {
      if wishes[early] == wishes[late] and wishes[late] != :home and to[late] != from[late] {
        any other in 0..from.size { meet_in_the_open(from, wishes, bridges, late, other) }
      }
    }
  }
}

spec fn pass_in_the_open(from: [Spot], wishes: [Spot], to: [Spot], bridges: [Size]) -> Bool {
  require from.size == wishes.size == to.size

  every a in 0..from.size {
    every b in 0..from.size {
      if meet_in_the_open(from, wishes, bridges, a, b) { to[a] == from[b] }
    }
  }
}

spec fn nobody_passes_on_bridges(from: [Spot], to: [Spot], bridges: [Size]) -> Bool {
  require from.size == to.size

  every a in 0..from.size {
    every b in 0..from.size {
      if a != b and is_bridge(bridges, from[a]) { to[a] != from[b] or to[b] != from[a] }
    }
  }
}

// Returns where the cows stand after one step. The lowest number that can move does so, again and
// again, so a whole procession moves up at once. A cow who wants to stay wishes for her own spot.
pub fn advance(from: [Spot], wishes: [Spot], bridges: [Size]) -> List<Spot> {
  proved require from.size == wishes.size and are_apart(from)
  proved require every cow in 0..from.size {
    if from[cow] == :home { wishes[cow] == :home }
  }

  claim result.size == from.size and are_apart(result)
  claim moves_or_waits(from, wishes, result)
  claim keeps_bridge_order(from, wishes, result, bridges)
  claim lowest_goes_first(from, wishes, result, bridges)
  claim pass_in_the_open(from, wishes, result, bridges)
  claim nobody_passes_on_bridges(from, result, bridges)
  claim terminates

  var spots: List<Spot> = from
  loop {
    decreases count_waiting(spots, wishes)

    // The rules hold after each single cow's move, and so they hold at the end.
    invariant spots.size == from.size and are_apart(spots)
    invariant every cow in 0..from.size { spots[cow] == wishes[cow] or spots[cow] == from[cow] }

    // A free place is offered to the lowest number first, and no swap touches a bridge.
    invariant keeps_bridge_order(from, wishes, spots, bridges)
    invariant lowest_goes_first(from, wishes, spots, bridges)
    invariant nobody_passes_on_bridges(from, spots, bridges)

    // Two cows who meet head on move together, so nobody can slip in between them.
    invariant every a in 0..from.size {
      every b in 0..from.size {
        if meet_in_the_open(from, wishes, bridges, a, b) {
          (spots[a] == from[a]) == (spots[b] == from[b])
        }
      }
    }

    spec before = spots
    if first_with_room(spots, wishes) is some(cow) {
      spots[cow] = wishes[cow]
    } else if pair_to_pass(spots, wishes, bridges) is some((cow, other)) {
      spots.swap(cow, other)
    } else {
      return spots
    }

    proof fewer_wait(before, spots, wishes)
  }
}

spec fn count_waiting(spots: [Spot], wishes: [Spot]) -> Int {
  claim result >= 0

  if spots.is_empty() or wishes.is_empty() { return 0 }
  count_waiting(spots[1..], wishes[1..]) + if spots[0] == wishes[0] { 0 } else { 1 }
}

// If cows move only to where they wish to be, then any move leaves fewer of them waiting.
proof fn fewer_wait(before: [Spot], after: [Spot], wishes: [Spot]) {
  require before.size == after.size == wishes.size
  require every cow, spot in after { spot == before[cow] or spot == wishes[cow] }
  claim count_waiting(after, wishes) <= count_waiting(before, wishes)
  claim after == before or count_waiting(after, wishes) < count_waiting(before, wishes)

  if before.size > 0 { fewer_wait(before[1..], after[1..], wishes[1..]) }
}

fn first_with_room(spots: [Spot], wishes: [Spot]) -> Size? {
  for cow, wish in wishes {
    if spots[cow] != wish and not is_taken(spots, wish) { return cow }
  }

  none
}

// Two cows who meet head on can squeeze past each other, except on a bridge.
fn pair_to_pass(spots: [Spot], wishes: [Spot], bridges: [Size]) -> (Size, Size)? {
  for cow, wish in wishes {
    if spots[cow] == wish or is_bridge(bridges, spots[cow]) or is_bridge(bridges, wish) { continue }
    if spots.find(wish) is some(other) and wishes[other] == spots[cow] { return (cow, other) }
  }

  none
}

// The queue has just the cows who want to step onto this spot, lowest number first.
pub spec fn is_queue(queue: [Size], spot: Spot, from: [Spot], wishes: [Spot]) -> Bool {
  require from.size == wishes.size

  (every cow in queue { cow < from.size })
    and (every cow in 0..from.size {
      queue.has(cow) == (wishes[cow] == spot and from[cow] != spot)
    })
    and every late in 0..queue.size {
      every early in 0..late { queue[early] < queue[late] }
    }
}

// Unless a cow stays on the bridge, the first in its queue has it next, and nobody else does.
pub spec fn admits_first(queue: [Size], bridge: Spot, from: [Spot], to: [Spot]) -> Bool {
  require from.size == to.size

  is_held = any cow in 0..from.size { from[cow] == bridge and to[cow] == bridge }
  is_held or every cow in 0..from.size { (to[cow] == bridge) == (queue.first() == cow) }
}

// Whoever steps onto the bridge is in its queue, and only the first there has no lower number
// ahead.
pub proof fn first_in_queue_crosses(
  queue: [Size],
  bridge: Size,
  from: [Spot],
  wishes: [Spot],
  to: [Spot],
  bridges: [Size],
) {
  require keeps_right_of_way(from, wishes, to, bridges)
  require bridges.has(bridge) and is_queue(queue, :out(bridge), from, wishes)

  claim admits_first(queue, :out(bridge), from, to)

  if queue.first() is some(first) {
    prove queue.has(first) and wishes[first] == :out(bridge)
    prove every cow in 0..from.size {
      if queue.has(cow) { first <= cow }
    }

    prove every cow in 0..from.size {
      if to[cow] == :out(bridge) and from[cow] != :out(bridge) { cow == first }
    }

    prove to.has(:out(bridge))
  }
}
