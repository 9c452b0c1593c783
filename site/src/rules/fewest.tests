import random
import ./chart { Chart }
import ./maps { own_levels }
import ./replay { moved }

fn leads_home(herd: Herd, mountain: Mountain, route: [Collar]) -> Bool {
  var walking = copy herd
  for move in route { walking = moved(walking, mountain, move) else return false }
  walking.is_home()
}

test "each pasture's own herd is settled at its par" {
  set_time_limit(120s)
  level = own_levels[each(0..own_levels.size)]
  chart = level.chart()
  target = settle(chart.herd, chart.mountain) else panic("no route")
  expect target.is_fewest and target.route.size == level.par()
  expect leads_home(chart.herd, chart.mountain, target.route)
}

test "with too few tries, the route is only the best known" {
  chart = own_levels[3].chart()
  target = settle(chart.herd, chart.mountain, tries: each(0, 100)) else panic("no route")
  expect not target.is_fewest and leads_home(chart.herd, chart.mountain, target.route)
}

test "a herd that's one move from home is settled" {
  chart = Chart("r1--r2--o---o---R", [(:little, 1)])
  expect settle(chart.herd, chart.mountain)
    == Target { route: [Collar { bell: :little, cow: 1 }], is_fewest: true }
}

test "a herd that can't get home has no target" {
  chart = Chart("G---r1--=---g2--R", [(:little, 1)])
  expect settle(chart.herd, chart.mountain) is none
}

// The model drops no position, however far from home it is.
fn model_fewest(start: Herd, mountain: Mountain) -> Int {
  var herds = Set.of([start]), count = 0
  while not herds.any(herd => herd.is_home()) {
    var reached = Set<Herd>()
    for herd in herds {
      for collar in herd.collars {
        for cow in 0..herd.spots.size {
          reached.add(moved(herd, mountain, Collar { ..collar, cow }) else continue)
        }
      }
    }

    (herds, count) = (reached, count + 1)
  }

  count
}

test "wherever the cows stand, the fewest is what a slow model finds" (seed: u32) {
  set_time_limit(120s)
  var rng = random.new(seed)
  chart = own_levels[[0, 1, 6][rng.below(3)]].chart()
  (own, mountain) = (chart.herd, chart.mountain)
  all = List<Size>.filled_by(mountain.places.size, place => place)
  places = rng.sample(all.filter(at => mountain.places[at].ground == :grass), own.spots.size)
  herd = Herd(List.filled_by(places.size, cow => (own.farms[cow], :out(places[cow]))), own.collars)

  target = settle(herd, mountain) else panic("no route")
  fewest = model_fewest(herd, mountain)
  expect target.is_fewest and target.route.size == fewest
  expect leads_home(herd, mountain, target.route)

  // The first route is seldom beaten, so the sweep is also made to find one by itself.
  var sweep = Sweep { tries_left: most_tries }
  expect sweep.look(herd, mountain, fewest - 1) == :ruled_out
  expect sweep.look(herd, mountain, fewest) is :found(route) and leads_home(herd, mountain, route)
}
