// One line that always says what to do next.
import ../animation
import ../dealing
import ../links
import ../on_show
import ../pointing
import ../preview
import ../words { name_and_number }

live message = if dealing.is_running {
  "Dealing a fresh herd…"
} else if links.is_opening {
  "Opening the link…"
} else if on_show.is_won {
  "Everyone is home."
} else if animation.is_walking and on_show.game.moves.last() is some(move) {
  "{name_and_number(move.cow)} takes the {move.bell.name} bell, and the herd walks on."
} else if pointing.tapped is some(cow) and pointing.held is none {
  "{name_and_number(cow)} has no bell to give. Pick a cow who wears one."
} else if pointing.tapped is some(cow) {
  "The tags show where each cow would stop. Pick {name_and_number(cow)} again to set off."
} else if pointing.hint is some(:suggested(move, left)) and preview.move == move {
  "Pick {name_and_number(move.cow)} for the {move.bell.name} bell. "
    + "All can be home in {left.with_noun("more transfer", "more transfers")}."
} else if pointing.hint == :no_route {
  "No way home was found from here. Try undoing a move."
} else if preview.move is some(move) {
  "If {name_and_number(move.cow)} takes the {move.bell.name} bell, each cow stops at her tag."
} else if pointing.held is some(bell) {
  "Who wears the {bell.name} bell next? Pick a cow without one."
} else if on_show.is_as_sent {
  "{on_show.game.moves.size.with_noun("transfer", "transfers")} came with the link. "
    + if on_show.offer is none {
      "Pick a cow who wears a bell."
    } else {
      "Your game was set aside."
    }
} else {
  "Pick a cow who wears a bell."
}

pub view Prompt() {
  <p class="prompt" role="status">{@message}</p>
}
