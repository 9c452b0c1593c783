// Deals fresh herds.
import random { Rng }
import ./chart { Chart }
import ./fewest { looks_easy }
import ./link { Cow, Link }
import ./maps { own_levels }
import ./mountain { Farm, Mountain }
import ./puzzle { Puzzle }

const least_transfers = 3
const least_steps_from_barns = 4

// The last pasture is the hardest to deal, and about one draw in three will do there.
const most_draws = 60

// Draws herds until one is fit to play, and isn't among the `barred` queries. It's solved just as
// its link would be, so the two always show the same number.
pub fn deal(pasture: Size, barred: [Text], seed: Int) -> Puzzle? {
  claim if result is some(dealt) {
    dealt.target.is_fewest
      and dealt.target.route.size >= 3
      and dealt.target.route.size >= own_levels[pasture - 1].par() - 1
      and not barred.has(dealt.query)
  }

  claim if result is some(dealt) { dealt.is_true() }

  level = own_levels[pasture - 1]
  own = level.chart()
  var rng = random.new(seed)
  for _ in 0..most_draws {
    link = draw(pasture, own, edit rng)
    herd = link.herd(own) catch _ { panic("a herd was drawn against the rules") }
    if herd == own.herd or barred.has(link.query()) { continue }
    if not looks_easy(herd, own.mountain) { continue }

    puzzle = Puzzle.solve(link) catch _ { panic("a herd was drawn against the rules") }
    if puzzle is some(dealt) and dealt.target.is_fewest {
      if dealt.target.route.size >= max(least_transfers, level.par() - 1) { return dealt }
    }
  }

  none
}

fn draw(pasture: Size, own: Chart, edit rng: Rng) -> Link {
  count = own.herd.farms.size
  farms = rng.sample(own.herd.farms, count)
  places = rng.sample(starting_places(own.mountain), count)
  Link {
    pasture,
    cows: List.filled_by(count, cow => Cow { farm: farms[cow], place: places[cow] + 1 }),
    wearers: rng.sample(List<Size>.filled_by(count, cow => cow + 1), own.herd.collars.size),
  }
}

fn starting_places(mountain: Mountain) -> List<Size> {
  barns = Farm.all.filter(farm => mountain.has_barn(farm)).map(farm => mountain.barn(farm))
  List<Size>.filled_by(mountain.places.size, place => place).filter(place => {
    mountain.places[place].ground == :grass
      and barns.all(barn => mountain.steps_between(place, barn) >= least_steps_from_barns)
  })
}
