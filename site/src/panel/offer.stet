// Offers back a game whose place a link has taken.
import ../play

pub view Offer() {
  moves = play.offer else return

  <section class="offer" aria-label="Your game that was set aside">
    <p>"A link took the place of your game of {moves.size.with_noun("transfer", "transfers")}."</p>
    <button on.click={play.take_offer()}>"Back to my game"</button>
    <button on.click={play.drop_offer()}>"Forget it"</button>
  </section>
}
