// A guest's level in the form that's saved. level.stet says how the two are related.
import json { Json }
import ./distance { needs_more_than }
import ./fewest { Target, settle }
import ./game { Game }
import ./herd { Herd }
import ./level { Guest, Level }
import ./link { Link }
import ./maps { pasture_number }
import ./replay { brings_home }

// `query` is its link's, as `Link.query` spells it. That's also its level's id, so a herd has the
// same game however it was reached.
pub data Puzzle { query: Text, target: Target }

Puzzle is Json

pub spec fn Puzzle.is_true(self) -> Bool {
  read_herd(@query) returns (own, herd) and @target.is_true_of(herd, own.chart().mountain)
}

// This is none if no route is found. It solves the herd that the query spells out, since that's
// the one that will be played.
pub fn Puzzle.solve(link: Link) -> Puzzle? {
  claim if succeeds and result is some(puzzle) { puzzle.query == link.query() and puzzle.is_true() }

  query = link.query()
  (own, herd) = read_herd(query)
  Puzzle { query, target: try settle(herd, own.chart().mountain) }
}

// This is none for a pasture's own herd.
pub fn Puzzle.from(level: Level) -> Puzzle? {
  Puzzle { query: level.id, target: try level.guest?.target }
}

// This is none if the puzzle was damaged while it was saved.
pub fn Puzzle.level(self) -> Level? {
  claim if result is some(level) {
    level.id == @query
      and level.par() == @target.route.size
      and level.is_par_fewest() == @target.is_fewest
      and brings_home(level.chart().herd, level.chart().mountain, level.route())
  }

  claim if @is_true() and result is some(level) and level.is_par_fewest() {
    needs_more_than(level.chart().herd, level.chart().mountain, level.par() - 1)
  }

  (own, herd) = read_herd(@query) catch _ { return none }
  level = Level { id: @query, pasture: own.pasture, guest: Guest { herd, target: @target } }
  game = Game(level, moves: @target.route)
  if game.moves != @target.route or not game.herd.is_home() { return none }
  level
}

// The level of a puzzle that has just been solved, and so can't have been damaged.
pub fn Puzzle.trusted_level(self) -> Level { @level() else panic("a route doesn't lead home") }

// The own level of a query's pasture, and the query's herd.
fn read_herd(query: Str) -> (Level, Herd) {
  link = Link.read(query)
  own = link.own_level()
  (own, link.herd(own.chart()))
}

// The level for a link, if it needs no search. Fails if the link breaks a rule.
pub fn known_level(link: Link, known: [Puzzle]) -> Level? {
  own = link.own_level()
  chart = own.chart()
  if link.herd(chart) == chart.herd { return own }

  query = link.query()
  (try known.first_where(puzzle => puzzle.query == query)).level()
}

pub fn link_to(level: Level) -> Link { Link.to(pasture_number(level), level.chart().herd) }
