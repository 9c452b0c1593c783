// The game that's being played, and the move that's being chosen.
import ./rules/bells { Bell }
import ./rules/game { Game }
import ./rules/herd { Collar, Herd }
import ./rules/levels { levels }
import ./rules/walk { stretch }

// This matches `--step` in style.css.
const step_time = 400ms

pub var current = Game(levels[0])

// The bell that the player has picked up. It stays on its cow until it's given to another.
pub var held: Bell? = none

data Step { from: Herd, to: Herd }

// A move is made at once, and then acted out. This is the step that's being shown.
var walking: Step? = none

pub live mountain = @current.chart.mountain
pub live is_walking = @walking is not none
pub live is_won = @current.herd.is_home() and not @is_walking
pub live can_move = not @is_walking and not @is_won
pub live shown = @walking?.to else @current.herd

pub fn is_stepping(cow: Size) -> Bool {
  @walking is some(step) and step.from.spots.get(cow) != step.to.spots.get(cow)
}

// Picks up this cow's bell, puts it back, or gives her the one that's held.
pub fn choose(cow: Size) {
  if not @can_move { return }

  if @current.herd.bell_on(cow) is some(bell) {
    @held = if @held == bell { none } else { bell }
  } else if @held is some(bell) {
    make_move(Collar { bell, cow })
  }
}

fn make_move(move: Collar) {
  stages = stretch(@current.herd, @mountain, move)
  @current.play(move)
  @held = none
  act_out(stages)
}

action act_out(stages: List<Herd>) {
  restart if running

  for at, stage in stages {
    @walking = Step { from: stages[max(at - 1, 0)], to: stage }
    await sleep(step_time)
  }

  @walking = none
}
