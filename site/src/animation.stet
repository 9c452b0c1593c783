// A move is made at once, and then acted out, a step at a time.
import ./rules/herd { Herd }
import ./sound

// This matches `--step` in style.css.
const step_time = 400ms

data Step { from: Herd, to: Herd }

// The step that's being shown.
var step: Step? = none

pub live is_walking = @step is not none

// Where the step that's being shown leaves the herd.
pub live herd: Herd? = @step?.to

pub fn is_stepping(cow: Size) -> Bool {
  @step is some(step) and step.from.spots.get(cow) != step.to.spots.get(cow)
}

pub action act_out(stages: List<Herd>) {
  restart if running

  for at, stage in stages {
    @step = Step { from: stages[max(at - 1, 0)], to: stage }
    sound.jangle(stage.collars.map(collar => collar.bell))
    await sleep(step_time)
  }

  @step = none
  if stages.last() is some(end) and end.is_home() { sound.celebrate() }
}

pub fn stop() {
  act_out.stop()
  @step = none
}
