import ./advice { route_for }
import ./game { Game }
import ./maps { pasture_number }

fn dealt(pasture: Size, seed: Int, barred: [Text] = []) -> Puzzle {
  deal(pasture, barred, seed) else panic("nothing was dealt")
}

// Floods outward from the barns, so it shares none of the mountain's tables.
fn within_three_steps_of_a_barn(mountain: Mountain) -> Set<Size> {
  var near = Set<Size>()
  for at, place in mountain.places {
    if place.ground is :barn(_) { near.add(at) }
  }

  for _ in 0..3 {
    for place in copy near {
      for neighbor in mountain.places[place].neighbors { near.add(neighbor) }
    }
  }

  near
}

test "five herds running on each pasture keep the rules for a deal" {
  set_time_limit(5m)
  pasture = each(1..=12)
  own = own_levels[pasture - 1].chart()
  near = within_three_steps_of_a_barn(own.mountain)
  var earlier = List<Text>()
  for seed in 0..5 {
    puzzle = dealt(pasture, seed, barred: earlier)
    level = puzzle.level() else panic("its route doesn't lead home")
    herd = level.chart().herd
    expect pasture_number(level) == pasture and herd != own.herd and not earlier.has(puzzle.query)
    expect herd.farms.map(it => it.name).sorted() == own.herd.farms.map(it => it.name).sorted()
    expect herd.collars.map(it => it.bell) == own.herd.collars.map(it => it.bell)
    for spot in herd.spots {
      expect spot is :out(place) and not near.has(place) and not own.mountain.bridges.has(place)
    }

    least = [3, 3, 3, 4, 4, 4, 5, 4, 4, 5, 5, 5][pasture - 1]
    expect level.is_par_fewest() and level.par() >= least
    expect route_for(Game(level), [])?.size == level.par()
    expect Puzzle.solve(Link.read(puzzle.query)) == puzzle
    earlier.push(puzzle.query)
  }
}

test "a barred herd isn't dealt, though the same draws come up" {
  first = dealt(1, 7)
  expect dealt(1, 7) == first and dealt(1, 7, barred: [first.query]).query != first.query
}

test "any cow may be drawn for either farm, any starting place and either bell" {
  var rng = random.new(1), cows = Set<(Size, Cow)>(), wearers = Set<List<Size>>()
  own = own_levels[0].chart()
  for _ in 0..1000 {
    link = draw(1, own, edit rng)
    wearers.add(link.wearers)
    for at, cow in link.cows { cows.add((at, cow)) }
  }

  expect cows.size == 5 * 2 * 9 and wearers.size == 5 * 4
}
