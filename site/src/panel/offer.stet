// Offers back a game that was set aside.
import ../on_show
import ../play

// Taps that are closer together than this make a double tap.
const double_tap_ms = 500.0

pub view Offer() {
  var last_tap: F64? = none

  // The second half of a double click or tap would act on the next game, which hasn't been seen.
  // Browsers count a mouse's clicks, but not always a finger's.
  fn is_first(press: PointerEvent) -> Bool {
    is_second_tap = @last_tap is some(earlier) and press.time_stamp - earlier < double_tap_ms
    if press.touch { @last_tap = press.time_stamp }
    press.click_count <= 1 and not is_second_tap
  }

  moves = on_show.offer else return

  <section class="offer" aria-label="Your game that was set aside">
    <p>"Your game of {moves.size.with_noun("transfer", "transfers")} is set aside."</p>
    <button on.click={if is_first(event) { play.take_back() }}>
      "Back to my game"
    </button>
    <button on.click={if is_first(event) { on_show.forget() }}>
      "Forget it"
    </button>
  </section>
}
