import widgets/dialog { Dialog }
import widgets/shortcuts
import ../commands
import ../rules/bells { Bell }
import ../rules/walk { steps_per_move }
import ./roster { BellIcon }

pub view Help(on.close) {
  <Dialog class="paper help" aria-label="How to play" on.close={on.close()}>
    <header><h2>"How to play"</h2><button on.click={on.close()}>"Close"</button></header>
    <p>
      "Autumn has come, and the farms' cattle are mixed together on the high pasture. "
      "Bring every cow to the barn that matches her blanket, in as few transfers as you can."
    </p>
    <div class="topics"><Moves/><Following/><Loudness/><RightOfWay/><FreshHerds/><Links/></div>
    <section>
      <h3>"Keys"</h3>
      <p>"Tab through the list of cows, and press Enter to pick one."</p>
      <shortcuts.Sheet commands={commands.all}/>
    </section>
  </Dialog>
}

view Moves() {
  <section>
    <h3>"A move"</h3>
    <p>
      "Pick a cow with a bell, and then any cow without one, even one who's home. The bell changes "
      "necks, and the whole herd walks {steps_per_move} steps. Point at a cow, or tap her once, to "
      "see first where everyone would stop."
    </p>
  </section>
}

view Following() {
  <section>
    <h3>"Who follows whom"</h3>
    <p>
      "A belled cow heads for her own barn. Before each step, every other cow listens, and walks "
      "toward the loudest bell. If she hears none, she stays put. A cow at home stays there, "
      "and her bell goes on ringing."
    </p>
    <p>
      "A cow takes the shortest trail, even if other cows are in her way. Of two equally short ways, "
      "she takes the one whose next place is higher up the map, and if those are level, the one on "
      "the left."
    </p>
  </section>
}

view Loudness() {
  <section>
    <h3>"The loudest bell"</h3>
    <p>
      "Sound travels straight, fades with each pace, and stops at a ridge, even one that it only "
      "grazes. Distances are rounded to the nearest whole pace, and the bigger bell wins a tie. "
      "Each place has the color of the bell that's loudest there."
    </p>
    <ul class="reaches">
      for bell in Bell.all {
        <li><BellIcon bell={bell}/>"{bell.label}, {bell.reach} paces"</li>
      }
    </ul>
  </section>
}

view RightOfWay() {
  <section>
    <h3>"Right of way"</h3>
    <p>
      "No two cows share a place. When several want the same free place or bridge, the lowest number "
      "gets it. Cows who meet head on squeeze past, except on a bridge. While they do, a lower "
      "number who wants either place has to wait. Three or more in a ring, who each want the next "
      "one's place, all wait. A cow won't enter another farm's barn, but she can block its door."
    </p>
    <p>
      "A signpost shows its bridge's queue with the bells where they're shown, so a transfer can "
      "change it. Waiting earns no priority."
    </p>
  </section>
}

view FreshHerds() {
  <section>
    <h3>"Fresh herds"</h3>
    <p>
      "“Fresh herd” deals new cows on the same mountain. Each herd keeps its own game and best. Once "
      "you've made a transfer, it's listed under “Your herds”, in “Pastures”."
    </p>
  </section>
}

view Links() {
  <section>
    <h3>"Sending a herd or a game"</h3>
    <p>
      "“Copy link” gives the address of the herd on show, as it starts. If a link's herd is too hard "
      "to settle, you aim at the “Best known” and not the “Fewest possible”, and you may beat it."
    </p>
    <p>
      "Stuck? “Copy my game” adds your transfers so far, and a friend can play on from there, or undo "
      "them. If they had a game on that herd, it's set aside for them to go back to."
    </p>
  </section>
}
