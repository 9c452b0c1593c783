// The cows, where they stand and who wears which bell.
import ./bells { Bell }
import ./mountain { Farm }
import ./traffic { Spot, advance, are_apart, is_taken }

// A bell, and the cow that it hangs on. A move is named by the collar that it makes.
pub data Collar { bell: Bell, cow: Size }

pub type Refusal = no_such_cow | no_such_bell | already_belled | bell_in_use | place_taken

// A cow is known by her position in `farms` and `spots`.
pub type Herd {
  pub readonly farms: List<Farm>,
  pub readonly spots: List<Spot>,
  pub readonly collars: List<Collar>,
}
  claim @farms.size == @spots.size
  // No two cows share a place.
  claim are_apart(@spots)
  // Each bell hangs on exactly one cow, and no cow wears two.
  claim every collar in @collars { collar.cow < @spots.size }
  claim every a in 0..@collars.size {
    every b in 0..a {
      @collars[a].cow != @collars[b].cow and @collars[a].bell != @collars[b].bell
    }
  }

pub fn Herd.new(cows: [(Farm, Spot)], collars: [Collar]) -> Herd {
  claim if succeeds { result.collars == collars and result.spots.size == cows.size }
  claim if succeeds {
    every cow, (farm, spot) in cows { result.farms[cow] == farm and result.spots[cow] == spot }
  }

  var herd = Herd { farms: [], spots: [], collars: [] }
  for (farm, spot) in cows { herd.add_cow(farm, spot) }
  for collar in collars { herd.add_bell(collar) }
  herd
}

fn Herd.add_cow(edit self, farm: Farm, spot: Spot) {
  if is_taken(@spots, spot) { fail Refusal.place_taken }
  @farms.push(farm)
  @spots.push(spot)
}

fn Herd.add_bell(edit self, collar: Collar) {
  if collar.cow >= @spots.size { fail Refusal.no_such_cow }
  if @collars.any(other => other.cow == collar.cow) { fail Refusal.already_belled }
  if @collars.any(other => other.bell == collar.bell) { fail Refusal.bell_in_use }
  @collars.push(collar)
}

pub fn Herd.bell_on(self, cow: Size) -> Bell? {
  claim every bell: Bell { (result == bell) == @collars.has(Collar { bell, cow }) }

  @collars.first_where(collar => collar.cow == cow)?.bell
}

pub fn Herd.count_home(self) -> Size { @spots.count(spot => spot == :home) }

pub fn Herd.is_home(self) -> Bool {
  claim result == not any spot in @spots { spot is :out(_) }

  @spots.all(spot => spot == :home)
}

pub spec fn Herd.allows(self, move: Collar) -> Bool {
  is_worn = @collars.any(collar => collar.bell == move.bell)
  is_unbelled = @collars.all(collar => collar.cow != move.cow)
  move.cow < @spots.size and is_worn and is_unbelled
}

// Takes a bell off its wearer, and hangs it on another cow.
pub fn Herd.transfer(edit self, move: Collar) {
  claim succeeds == (old self).allows(move)
  claim @farms == old @farms and @spots == old @spots

  // The same bells are worn as before, and only the chosen one has moved.
  claim @collars.size == old @collars.size
  claim every at, before in old @collars {
    @collars[at] == if succeeds and before.bell == move.bell { move } else { before }
  }

  if move.cow >= @spots.size { fail Refusal.no_such_cow }
  if @collars.any(collar => collar.cow == move.cow) { fail Refusal.already_belled }
  at = @collars.find_where(collar => collar.bell == move.bell) else fail Refusal.no_such_bell
  @collars[at] = move
}

pub fn Herd.walk_toward(edit self, wishes: [Spot], bridges: [Size]) {
  proved require wishes.size == @spots.size
  proved require every cow, spot in @spots {
    if spot == :home { wishes[cow] == :home }
  }

  @spots = advance(@spots, wishes, bridges)
}
