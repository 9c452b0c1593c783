// What each cow wants, and how the herd walks.
import ./bells { Bell, Peal, loudest }
import ./herd { Collar, Herd }
import ./mountain { Mountain }
import ./traffic { Spot, admits_first, first_in_queue_crosses, is_queue, keeps_right_of_way }

pub const steps_per_move = 4

pub type Intent = resting | leading(Bell) | following(Peal) | grazing

// A cow at home is at her barn, so her bell is heard from there.
pub fn place_of(herd: Herd, mountain: Mountain, cow: Size) -> Size {
  require cow < herd.spots.size
  claim stands_at(herd, mountain, cow, result)

  match herd.spots[cow] {
    :out(place) => place
    :home => mountain.barn(herd.farms[cow])
  }
}

spec fn stands_at(herd: Herd, mountain: Mountain, cow: Size, place: Size) -> Bool {
  require cow < herd.spots.size

  if herd.spots[cow] != :home { return herd.spots[cow] == :out(place) }
  place < mountain.places.size and mountain.places[place].ground == :barn(herd.farms[cow])
}

pub fn peals_of(herd: Herd, mountain: Mountain) -> List<Peal> {
  claim result.size == herd.collars.size
  claim every at, worn in herd.collars {
    result[at].bell == worn.bell and stands_at(herd, mountain, worn.cow, result[at].place)
  }

  herd.collars.map(worn => Peal { bell: worn.bell, place: place_of(herd, mountain, worn.cow) })
}

pub fn intent_of(herd: Herd, mountain: Mountain, cow: Size) -> Intent {
  require cow < herd.spots.size
  spec is_belled = herd.collars.any(collar => collar.cow == cow)
  claim match herd.spots[cow] {
    :home => result == :resting
    :out(_) if is_belled => result is :leading(bell) and herd.collars.has(Collar { bell, cow })
    :out(place) => match loudest(peals_of(herd, mountain), mountain, place) {
      some(peal) => result == :following(peal)
      none => result == :grazing
    }
  }

  :out(place) = herd.spots[cow] else return :resting
  if herd.bell_on(cow) is some(bell) { return :leading(bell) }

  :following(loudest(peals_of(herd, mountain), mountain, place) else return :grazing)
}

// The place that a cow is making for, if any.
pub fn goal_of(herd: Herd, mountain: Mountain, cow: Size) -> Size? {
  match intent_of(herd, mountain, cow) {
    :resting | :grazing => none
    :leading(_) => mountain.barn(herd.farms[cow])
    :following(peal) => peal.place
  }
}

// Where a cow would step if nobody were in her way. She won't go into another farm's barn.
fn wish_of(herd: Herd, mountain: Mountain, cow: Size) -> Spot {
  require cow < herd.spots.size
  claim result == wish_by_the_rules(herd, mountain, cow)

  goal = goal_of(herd, mountain, cow) else return herd.spots[cow]
  next = mountain.next_toward(place_of(herd, mountain, cow), goal)
  match mountain.places[next].ground {
    :barn(farm) => if farm == herd.farms[cow] { :home } else { herd.spots[cow] }
    else => :out(next)
  }
}

// This is kept apart from `goal_of` and `wish_of`, so that one slip can't change both.
spec fn wish_by_the_rules(herd: Herd, mountain: Mountain, cow: Size) -> Spot {
  require cow < herd.spots.size

  goal = match intent_of(herd, mountain, cow) {
    :leading(_) => mountain.barn(herd.farms[cow])
    :following(peal) => peal.place
    else => return herd.spots[cow]
  }

  next = mountain.next_toward(place_of(herd, mountain, cow), goal)
  ground = mountain.places[next].ground
  if ground == :barn(herd.farms[cow]) { return :home }
  if ground is :barn(_) { return herd.spots[cow] }

  :out(next)
}

fn wishes_of(herd: Herd, mountain: Mountain) -> List<Spot> {
  claim result.size == herd.spots.size
  claim every cow, wish in result { wish == wish_by_the_rules(herd, mountain, cow) }

  List.filled_by(herd.spots.size, cow => wish_of(herd, mountain, cow))
}

// The cows who want to step onto this place next, in the order that it will admit them.
pub fn queue_for(herd: Herd, mountain: Mountain, place: Size) -> List<Size> {
  claim is_queue(result, :out(place), herd.spots, wishes_of(herd, mountain))

  var queue = List<Size>()
  for cow, wish in wishes_of(herd, mountain) {
    if wish == :out(place) and herd.spots[cow] != wish { queue.push(cow) }
  }

  queue
}

// Every cow listens, and then they all take one step.
pub fn step(edit herd: Herd, mountain: Mountain) {
  claim is_step(old herd, herd, mountain)

  // No bell can lure a cow back out of her barn.
  claim every cow, spot in old herd.spots {
    if spot == :home { herd.spots[cow] == :home }
  }

  wishes = wishes_of(herd, mountain)
  herd.walk_toward(wishes, mountain.bridges)
}

// The one herd that `step` makes of this one, for a search that takes a move's steps by itself.
pub spec fn stepped(herd: Herd, mountain: Mountain) -> Herd {
  var walking = copy herd
  step(edit walking, mountain)
  walking
}

// All the rules of one step.
pub spec fn is_step(before: Herd, after: Herd, mountain: Mountain) -> Bool {
  after.collars == before.collars
    and after.farms == before.farms
    and wishes_of(before, mountain) returns _
    and keeps_right_of_way(before.spots, wishes_of(before, mountain), after.spots, mountain.bridges)
}

// In any step, a bridge admits the cow at the head of its signpost's queue, and nobody else.
pub proof fn signposts_are_obeyed(before: Herd, after: Herd, mountain: Mountain, place: Size) {
  require is_step(before, after, mountain)
  require place < mountain.places.size and mountain.places[place].ground == :bridge

  claim if queue_for(before, mountain, place) returns queue {
    admits_first(queue, :out(place), before.spots, after.spots)
  }

  if queue_for(before, mountain, place) returns queue {
    wishes = wishes_of(before, mountain)
    first_in_queue_crosses(queue, place, before.spots, wishes, after.spots, mountain.bridges)
  }
}

// One move of the game. Returns the herd just after the transfer, and then after each step.
pub fn stretch(herd: Herd, mountain: Mountain, move: Collar) -> List<Herd> {
  claim succeeds == herd.allows(move)
  claim if succeeds { is_stretch(result, herd, mountain, move) }
  claim if succeeds {
    every at in 1..result.size { result[at] == stepped(result[at - 1], mountain) }
  }

  var walking = copy herd
  walking.transfer(move)

  var stages: List<Herd> = [walking]
  for taken in 0..steps_per_move {
    invariant stages.size == taken + 1 and stages[taken] == walking

    // Each stage so far is one step on from the one before it.
    invariant every at in 1..stages.size { is_step(stages[at - 1], stages[at], mountain) }

    step(edit walking, mountain)
    stages.push(walking)
  }

  stages
}

// One bell changes necks while everyone stands still, and then the herd takes four steps.
pub spec fn is_stretch(stages: [Herd], before: Herd, mountain: Mountain, move: Collar) -> Bool {
  if stages.size != 1 + 4 { return false }

  handed_over = before.collars.map(collar => if collar.bell == move.bell { move } else { collar })
  stages[0].collars == handed_over
    and stages[0].spots == before.spots
    and stages[0].farms == before.farms
    and every at in 1..stages.size { is_step(stages[at - 1], stages[at], mountain) }
}

pub fn after_move(herd: Herd, mountain: Mountain, move: Collar) -> Herd {
  claim succeeds == herd.allows(move)
  claim if succeeds { stretch(herd, mountain, move).last() == result }
  claim if succeeds { result.collars.size == herd.collars.size }
  claim if succeeds {
    every at, collar in herd.collars {
      result.collars[at] == if collar.bell == move.bell { move } else { collar }
    }
  }

  stretch(herd, mountain, move)[steps_per_move]
}
