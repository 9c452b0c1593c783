// The move that's being considered, and the herd that's drawn.
import ./animation
import ./on_show
import ./pointing
import ./rules/herd { Collar, Herd }
import ./rules/walk { stretch }

pub live move = move_to(pointing.considered_cow)
pub live stages: List<Herd> = if @move is some(move) { stages_of(move) } else { [] }

// The herd partway through a walk, or with the bell where the move would put it, or as it stands.
pub live herd = animation.herd else @stages.first() else on_show.game.herd

// No move is on show, so a bell will change necks before the herd that's drawn takes a step.
pub live is_undecided = on_show.can_move and @move is none

// The bell whose reach is drawn.
pub live sounded = pointing.held
  else if pointing.pointed is some(cow) { on_show.game.herd.bell_on(cow) } else { none }

// The move that gives this cow the bell that's held.
pub fn move_to(target: Size?) -> Collar? {
  cow = try target
  if on_show.game.herd.bell_on(cow) is not none { return none }
  Collar { bell: try pointing.held, cow }
}

pub fn stages_of(move: Collar) -> List<Herd> {
  stretch(on_show.game.herd, on_show.mountain, move) catch _ {
    panic("the page offered an illegal move")
  }
}
