import ./advice { route_for }
import ./bells { Bell }
import ./herd { Collar }
import ./link { Fault }
import ./maps { own_levels }
import ./samples { query_a, query_one_bell }

fn solved(query: Str) -> Puzzle { Puzzle.solve(Link.read(query)) else panic("no route") }

fn level_of(query: Str) -> Level { solved(query).level() else panic("a damaged puzzle") }

test "a link's herd stands on its pasture, with its own number to aim at" {
  (query, pasture, par) = each(
    (query_a, 1, 4),
    ("pasture=4&herd=r20.l5.r21.l10.g13.r16.g19&bells=3.7", 4, 4),
    (query_one_bell, 7, 7),
  )
  level = level_of(query)
  expect level.par() == par and level.is_par_fewest()
  expect pasture_number(level) == pasture
    and level.pasture.title == own_levels[pasture - 1].pasture.title
  expect link_to(level).query() == query and Puzzle.from(level) == solved(query)
  expect route_for(Game(level), [])?.size == par
}

test "a herd has one id, however its link is spelled" {
  expect level_of("bells=2.04&pasture=1&herd=G7.g11.r2.r5.r1") == level_of(query_a)
}

test "a link that spells out a pasture's own herd gives that pasture" {
  level = own_levels[each(0..own_levels.size)]
  expect known_level(Link.read(link_to(level).query()), []) == level
  expect Puzzle.from(level) is none
}

test "another herd needs a search, unless it's been saved" {
  other = solved(query_a.replace("2.4", "4.2"))
  expect known_level(Link.read(query_a), [other]) is none
  expect known_level(Link.read(query_a), [other, solved(query_a)]) == level_of(query_a)
  expect known_level(Link.read(query_a.replace("g11", "g7")), []) fails Fault.shared_place(7)
}

test "a damaged puzzle makes no level" {
  Puzzle { query, target } = solved(query_a)
  route = target.route
  expect Puzzle { query: "pasture=1", target }.level() is none
  for damaged in [route[..3], route + route, [Collar { bell: Bell.little, cow: 0 }] + route] {
    expect Puzzle { query, target: Target { route: damaged, is_fewest: true } }.level() is none
  }
}
