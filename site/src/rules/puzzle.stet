// A herd that isn't its pasture's own, in the form that's saved, and the level that it makes.
import json { Json }
import ./fewest { Target, settle }
import ./game { Game }
import ./level { Guest, Level }
import ./levels { levels }
import ./link { Link }

// `query` is its link's, as `Link.query` spells it. That's also its level's id, so a herd has the
// same game however it was reached.
pub data Puzzle { query: Text, target: Target }

Puzzle is Json

// This is none if no way home is found.
pub fn Puzzle.solve(link: Link) -> Puzzle? {
  own = link.own_level().chart()
  Puzzle { query: link.query(), target: try settle(link.herd(own), own.mountain) }
}

// This is none for a pasture's own herd.
pub fn Puzzle.from(level: Level) -> Puzzle? {
  Puzzle { query: level.id, target: try level.guest?.target }
}

// This is none if the puzzle was damaged while it was saved.
pub fn Puzzle.level(self) -> Level? {
  level = @unplayed_level() catch _ { return none }
  game = Game(level, moves: @target.route)
  if game.moves != @target.route or not game.herd.is_home() { return none }
  level
}

fn Puzzle.unplayed_level(self) -> Level {
  link = Link.read(@query)
  own = link.own_level()
  Level { ..own, id: @query, guest: Guest { herd: link.herd(own.chart()), target: @target } }
}

// The level for a link, if it needs no search. Fails if the link breaks a rule.
pub fn known_level(link: Link, known: [Puzzle]) -> Level? {
  own = link.own_level()
  chart = own.chart()
  if link.herd(chart) == chart.herd { return own }

  query = link.query()
  (try known.first_where(puzzle => puzzle.query == query)).level()
}

pub fn pasture_number(level: Level) -> Size {
  1 + (levels.find_where(own => own.drawing == level.drawing) else panic("an unknown pasture"))
}

pub fn link_to(level: Level) -> Link { Link.to(pasture_number(level), level.chart().herd) }
