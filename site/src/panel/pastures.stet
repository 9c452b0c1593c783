// The dialog for choosing a level. None is locked, so a hard one never stands in the way.
import widgets/dialog { Dialog }
import ../herds
import ../on_show
import ../picture/layout { at_point }
import ../picture/terrain { Terrain }
import ../play
import ../rules/chart { Chart }
import ../rules/level { Level }
import ../rules/maps { own_levels, pasture_count, pasture_number }
import ../rules/progress { most_flowers }
import ../rules/puzzle { Puzzle }
import ./edelweiss { Edelweiss }

pub view Pastures(on.close) {
  earned = own_levels.sum(level => on_show.progress.flowers(level))

  <Dialog class="paper pastures" aria-label="Pastures" on.close={on.close()}>
    <header>
      <h2>"Pastures"</h2>
      <p class="total">"{earned} of {pasture_count * most_flowers} edelweiss"</p>
      <button on.click={on.close()}>"Close"</button>
    </header>
    <ol>
      for level in own_levels { <li><Choice level={level} on.chosen={on.close()}/></li> }
    </ol>
    <YourHerds on.chosen={on.close()}/>
  </Dialog>
}

// A tile takes some milliseconds to draw, and there may be thousands, so they come in batches.
const tiles_at_once = 12

view YourHerds(on.chosen) {
  var drawn = tiles_at_once
  live played = herds.book.played

  task draw_more {
    run while @drawn < @played.size

    loop {
      await sleep(30ms)
      @drawn += tiles_at_once
    }
  }

  <section class="your-herds" aria-label="Your herds">
    <h3>"Your herds"</h3>
    if @played.is_empty() {
      <p>
        "None yet. A fresh herd, or one from a link, is listed here once you've made a transfer."
      </p>
    } else {
      <ol>
        for puzzle in @played[..min(@drawn, @played.size)] key puzzle.query {
          <GuestTile puzzle={puzzle} on.chosen={on.chosen()}/>
        }
      </ol>
    }
  </section>
}

view GuestTile(puzzle: Puzzle, on.chosen) {
  level = puzzle.level() else return

  <li><Choice level={level} on.chosen={on.chosen()}/></li>
}

view Choice(level: Level, on.chosen) {
  number = pasture_number(level)

  fn choose() {
    play.open(level)
    on.chosen()
  }

  <button
    id={if level.guest is none { "pasture-{number}" }}
    class="plain"
    aria-current={if level.id == on_show.game.level.id { "true" }}
    on.click={choose()}
  >
    <Thumbnail chart={level.chart()}/>
    <b>"{number}. {level.pasture.title}"</b>
    <span class="result">
      <Edelweiss count={on_show.progress.flowers(level)}/>
      if on_show.progress.best.get(level.id) is some(best) { <small>"Your best: {best}"</small> }
    </span>
  </button>
}

view Thumbnail(chart: Chart) {
  <svg viewBox="20 130 920 670" aria-hidden="true">
    <Terrain chart={chart}/>
    for i, place in chart.mountain.places key i {
      <g transform="translate({at_point(place.point).pair()})">
        if place.ground is :barn(farm) {
          <path class="piece farm-{farm.name}" d="M-42,32 v-40 l42,-28 42,28 v40Z"/>
        } else if chart.herd.spots.find(:out(i)) is some(cow) {
          <circle class="piece farm-{chart.herd.farms[cow].name}" r="28"/>
        }
      </g>
    }
  </svg>
}
