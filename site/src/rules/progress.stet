// What's remembered between visits.
import json { Json }
import ./game { Game }
import ./herd { Collar }
import ./level { Level }

// Levels are named by their ids. `best` has the fewest transfers for each that has been finished,
// and `erased` has the moves that Undo would give back after a Restart. `set_aside` has the games
// whose place another has taken, and the last of them is on offer.
pub data Progress {
  last_played: Text = "",
  moves: Map<Text, List<Collar>> = Map(),
  best: Map<Text, Size> = Map(),
  erased: Map<Text, List<Collar>> = Map(),
  set_aside: Map<Text, List<List<Collar>>> = Map(),
}

Progress is Json

pub fn Progress.record(edit self, game: Game) {
  // A best score is never lost or made worse.
  claim every id, before in old @best { @best.get(id) is some(now) and now <= before }
  claim if not game.herd.is_home() { identical(@best, old @best) }

  // A finished game's score is its number of transfers, and is kept unless there was a better one.
  claim if game.herd.is_home() {
    @best.get(game.level.id) == match (old @best).get(game.level.id) {
      some(before) if before < game.moves.size => before
      else => game.moves.size
    }
  }

  claim @is_playing(game)
  claim identical(@set_aside, old @set_aside)
  claim every id: Text {
    if id != game.level.id {
      @best.get(id) == (old @best).get(id)
        and @moves.get(id) == (old @moves).get(id)
        and @erased.get(id) == (old @erased).get(id)
    }
  }

  played = game.level.id
  @last_played = played
  @moves[played] = game.moves
  @erased[played] = game.erased
  if game.herd.is_home() {
    @best[played] = min(game.moves.size, @best.get(played) else game.moves.size)
  }
}

// Records a game that came by a link. The level's own game, or else its erased one, is set aside if
// it would be lost.
pub fn Progress.receive(edit self, sent: Game) {
  claim @is_playing(sent)
  claim if not sent.herd.is_home() { identical(@best, old @best) }

  // No link loses a game, whether it was being played, erased or already set aside.
  claim every id: Text, moves: List<Collar> {
    if (old self).has_game(id, moves) { @has_game(id, moves) }
  }

  claim every id: Text {
    if id != sent.level.id {
      @moves.get(id) == (old @moves).get(id)
        and @erased.get(id) == (old @erased).get(id)
        and @set_aside.get(id) == (old @set_aside).get(id)
    }
  }

  for own in @displaced_by(sent) { @set_aside.get_or_insert(sent.level.id, []).push(own) }
  @record(sent)
}

// The level's own game, or else its erased one, unless `next` begins with all its moves.
fn Progress.displaced_by(self, next: Game) -> List<List<Collar>> {
  id = next.level.id
  games: List<List<Collar>> = [@moves.get(id) else [], @erased.get(id) else []]
  games.filter(own => not next.moves.starts_with(own))
}

// Whether the player can get back to these moves, by Undo or from the games that were set aside.
spec fn Progress.has_game(self, id: Text, moves: [Collar]) -> Bool {
  moves.is_prefix_of(@moves.get(id) else [])
    or moves.is_prefix_of(@erased.get(id) else [])
    or any game in (@set_aside.get(id) else []) { moves.is_prefix_of(game) }
}

// The moves of the game that's next in line, of those that were set aside on this level.
pub fn Progress.offer(self, level: Level) -> List<Collar>? { (try @set_aside.get(level.id)).last() }

// Goes back to a game that was set aside. The one that it displaces waits behind any others.
pub fn Progress.take_back(edit self, game: Game) {
  claim @is_playing(game)

  // No game is lost, even if another tab has changed the offer since it was shown.
  claim every id: Text, moves: List<Collar> {
    if (old self).has_game(id, moves) { @has_game(id, moves) }
  }

  @forget(game.level, game.moves)
  @set_aside[game.level.id] = @displaced_by(game) + (copy @set_aside.get(game.level.id) else [])
  @record(game)
}

// Forgets a game that was set aside.
pub fn Progress.forget(edit self, level: Level, named: [Collar]) {
  claim identical(self, Progress { ..old self, set_aside: @set_aside })

  // Just that game is lost, even if another tab has changed the offer since it was shown.
  claim every id: Text, game: List<Collar> {
    @waiting(id).count(it => it == game)
      == (old self).waiting(id).count(it => it == game)
        - if id == level.id and game == named and (old self).waiting(id).has(game) { 1 } else { 0 }
  }

  if edit @set_aside.get(level.id) is some(games) {
    if games.find_last_where(game => game == named) is some(at) { _ = games.remove(at) }
  }
}

spec fn Progress.waiting(self, id: Text) -> List<List<Collar>> { @set_aside.get(id) else [] }

// Notes where a new tab should open, and leaves every game and score as it is.
pub fn Progress.visit(edit self, level: Level) {
  claim identical(self, Progress { ..old self, last_played: level.id })

  @last_played = level.id
}

pub fn Progress.resume(self, level: Level) -> Game {
  claim result.level == level
  claim if not @moves.has(level.id) { result.moves.is_empty() }

  Game(level, moves: @moves.get(level.id) else [], erased: @erased.get(level.id) else [])
}

fn Progress.resume_last(self, levels: [Level]) -> Game {
  @resume(levels.first_where(level => level.id == @last_played) else levels[0])
}

// The game that a tab opens with. `id` is that of the level that it was on, unless it's new.
pub fn Progress.resume_tab(self, levels: [Level], id: Text?) -> Game {
  @resume(levels.first_where(level => level.id == id) else return @resume_last(levels))
}

// A save that's older than `erased` has no entry there.
spec fn Progress.holds(self, game: Game) -> Bool {
  @moves.get(game.level.id) == game.moves and (@erased.get(game.level.id) else []) == game.erased
}

spec fn Progress.is_playing(self, game: Game) -> Bool {
  @last_played == game.level.id and @holds(game)
}

// Going back to a level gives back its whole game, whatever has been played on the others.
pub proof fn resuming_restores(progress: Progress, game: Game) {
  require progress.holds(game)
  claim if progress.resume(game.level) returns resumed { resumed == game }
}

// A reloaded tab opens with its own game, whichever was recorded last, and a new tab opens with the
// last. That's as long as no other level has the game's id.
pub proof fn reloading_restores(progress: Progress, game: Game, levels: [Level]) {
  require progress.holds(game) and levels.has(game.level)
  require every level in levels { level == game.level or level.id != game.level.id }
  claim if progress.resume_tab(levels, game.level.id) returns resumed { resumed == game }
  claim if progress.is_playing(game) and progress.resume_tab(levels, none) returns resumed {
    resumed == game
  }
}

pub fn Progress.flowers(self, level: Level) -> Int {
  flowers_for(@best.get(level.id) else return 0, level.par())
}

pub const most_flowers = 3

// How many edelweiss a finished game earns.
pub fn flowers_for(transfers: Size, par: Size) -> Int {
  if transfers <= par { 3 } else if transfers <= par + 2 { 2 } else { 1 }
}
