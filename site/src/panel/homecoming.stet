// The card that's shown once everyone is home.
import ../play
import ../rules/levels { levels }
import ../rules/progress { flowers_for }
import ./edelweiss { Edelweiss }

pub view Homecoming(on.choose) {
  (transfers, par) = (play.current.moves.size, play.current.level.par())

  <FallingLeaves/>
  <section class="homecoming" aria-label="Homecoming">
    <h2>
      if transfers == par { "A perfect descent" } else { "Home before the snow" }
    </h2>
    <div class="rating"><Edelweiss count={flowers_for(transfers, par)}/></div>
    <p>
      "Everyone is home in {transfers} transfers. "
      if transfers == par { "It can't be done in fewer." } else { "It can be done in {par}." }
    </p>
    <div class="choices">
      <button on.click={play.restart()}>"Play again"</button>
      if levels.get(play.level_number) is some(next) {
        <button class="primary" autofocus on.click={play.open(next)}>"Next pasture"</button>
      } else {
        <button class="primary" autofocus on.click={on.choose()}>"See all pastures"</button>
      }
    </div>
  </section>
}

view FallingLeaves() {
  <div class="leaves" aria-hidden="true">
    for leaf in 0..36 {
      <i
        style.left="{leaf * 37 % 100}%"
        style.animation-delay="{leaf * 70}ms"
        style.animation-duration="{3200 + leaf * 331 % 2000}ms"
      ></i>
    }
  </div>
}
