// The card that's shown once everyone is home.
import ../on_show
import ../play
import ../rules/maps { own_levels }
import ../rules/progress { flowers_for }
import ./edelweiss { Edelweiss }
import ./sharing { FreshHerd }

pub view Homecoming(on.choose) {
  (transfers, par) = (on_show.game.moves.size, on_show.game.level.par())
  is_perfect = transfers == par and on_show.game.level.is_par_fewest()

  <FallingLeaves/>
  <section class="homecoming" aria-label="Homecoming">
    <h2>
      if is_perfect { "A perfect descent" } else { "Home before the snow" }
    </h2>
    <div class="rating"><Edelweiss count={flowers_for(transfers, par)}/></div>
    <p>
      "Everyone is home in {transfers.with_noun("transfer", "transfers")}. "
      if is_perfect {
        "It can't be done in fewer."
      } else if transfers < par {
        "You beat the best known, which is {par}."
      } else if transfers == par {
        "That matches the best known."
      } else {
        "It can be done in {par}."
      }
    </p>
    <div class="choices">
      <button on.click={play.restart()}>"Play again"</button>
      <FreshHerd/>
      if own_levels.get(on_show.pasture_number) is some(next) {
        <button class="primary" autofocus on.click={play.open(next)}>"Next pasture"</button>
      } else {
        <button class="primary" autofocus on.click={on.choose()}>"See all pastures"</button>
      }
    </div>
  </section>
}

view FallingLeaves() {
  <div class="leaves" aria-hidden="true">
    for leaf in 0..36 {
      <i
        style.left="{leaf * 37 % 100}%"
        style.animation-delay="{leaf * 70}ms"
        style.animation-duration="{3200 + leaf * 331 % 2000}ms"
      ></i>
    }
  </div>
}
