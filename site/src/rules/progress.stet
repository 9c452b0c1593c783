// What's remembered between visits.
import json { Json }
import ./game { Game }
import ./herd { Collar }
import ./level { Level }

// Levels are named by their ids. `best` has the fewest transfers for each that has been finished.
pub data Progress {
  last_played: Text = "",
  moves: Map<Text, List<Collar>> = Map(),
  best: Map<Text, Size> = Map(),
}

Progress is Json

pub fn Progress.record(edit self, game: Game) {
  // A best score is never lost or made worse.
  claim every id, before in old @best { @best.get(id) is some(now) and now <= before }
  claim if not game.herd.is_home() { identical(@best, old @best) }

  played = game.level.id
  @last_played = played
  @moves[played] = game.moves
  if game.herd.is_home() {
    @best[played] = min(game.moves.size, @best.get(played) else game.moves.size)
  }
}

pub fn Progress.resume(self, level: Level) -> Game {
  Game(level, moves: @moves.get(level.id) else [])
}

pub fn Progress.flowers(self, level: Level) -> Int {
  flowers_for(@best.get(level.id) else return 0, level.par())
}

pub const most_flowers = 3

// How many edelweiss a finished game earns.
pub fn flowers_for(transfers: Size, par: Size) -> Int {
  if transfers <= par { 3 } else if transfers <= par + 2 { 2 } else { 1 }
}
