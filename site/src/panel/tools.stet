import icons { Icon }
import ../on_show
import ../play

pub view Tools() {
  <div class="tools">
    <button disabled={not on_show.game.can_undo()} on.click={play.undo()}>
      <Icon name={icons.undo_2}/>"Undo"
    </button>
    <button disabled={on_show.game.moves.is_empty()} on.click={play.restart()}>
      <Icon name={icons.rotate_ccw}/>"Restart"
    </button>
    <button disabled={not on_show.can_move} on.click={play.ask_for_hint()}>
      <Icon name={icons.lightbulb}/>"Hint"
    </button>
  </div>
}
