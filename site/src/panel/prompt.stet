// One line that always says what to do next.
import ../play
import ../words { name_and_number }

live message = if play.is_won {
  "Everyone is home."
} else if play.is_walking and play.current.moves.last() is some(move) {
  "{name_and_number(move.cow)} takes the {move.bell.name} bell, and the herd walks on."
} else if play.tapped is some(cow) {
  "The tags show where each cow would stop. Tap {name_and_number(cow)} again to set off."
} else if play.considered is some(move) {
  "If {name_and_number(move.cow)} takes the {move.bell.name} bell, each cow stops at her tag."
} else if play.held is some(bell) {
  "Who wears the {bell.name} bell next? Pick a cow without one."
} else {
  "Pick a cow who wears a bell."
}

pub view Prompt() {
  <p class="prompt" role="status">{@message}</p>
}
