// One line that always says what to do next.
import ../animation
import ../guests
import ../play
import ../pointing
import ../words { name_and_number }

live message = if guests.is_dealing {
  "Dealing a fresh herd…"
} else if guests.is_opening {
  "Opening the link…"
} else if play.is_won {
  "Everyone is home."
} else if animation.is_walking and play.current.moves.last() is some(move) {
  "{name_and_number(move.cow)} takes the {move.bell.name} bell, and the herd walks on."
} else if pointing.tapped is some(cow) and pointing.held is none {
  "{name_and_number(cow)} has no bell to give. Pick a cow who wears one."
} else if pointing.tapped is some(cow) {
  "The tags show where each cow would stop. Pick {name_and_number(cow)} again to set off."
} else if pointing.hint is some(:suggested(move, left)) and play.considered == move {
  "Pick {name_and_number(move.cow)} for the {move.bell.name} bell. "
    + "All can be home in {left.with_noun("more transfer", "more transfers")}."
} else if pointing.hint == :no_route {
  "No way home was found from here. Try undoing a move."
} else if play.considered is some(move) {
  "If {name_and_number(move.cow)} takes the {move.bell.name} bell, each cow stops at her tag."
} else if pointing.held is some(bell) {
  "Who wears the {bell.name} bell next? Pick a cow without one."
} else if play.is_as_sent {
  "{play.current.moves.size.with_noun("transfer", "transfers")} came with the link. "
    + if play.offer is none { "Pick a cow who wears a bell." } else { "Your game was set aside." }
} else {
  "Pick a cow who wears a bell."
}

pub view Prompt() {
  <p class="prompt" role="status">{@message}</p>
}
