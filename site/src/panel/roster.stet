// The herd as a list, which is also how it's played with a keyboard or a screen reader.
import ../on_show
import ../picture/figures { BellFigure }
import ../play
import ../pointing
import ../preview
import ../rules/bells { Bell }
import ../words { doing, name_of }

pub view Roster() {
  <ul class="roster" aria-label="The herd">
    for cow in 0..preview.herd.spots.size { <li><CowButton cow={cow}/></li> }
  </ul>
}

view CowButton(cow: Size) {
  farm = preview.herd.farms.get(cow) else return
  worn = on_show.game.herd.bell_on(cow)

  <button
    class="plain farm-{farm.name}"
    aria-label="{name_of(cow)}, number {cow + 1}, of {farm.label}"
    aria-describedby="doing-{cow + 1}"
    aria-pressed={if worn is not none { pointing.held == worn }}
    on.pointerdown={play.note_press()}
    on.click={
      // A key or a screen reader clicks without pressing a pointer first.
      if event.click_count == 0 { play.note_press() }
      play.choose(cow)
    }
    on.pointerenter={if not event.touch { play.hover(cow) }}
    on.pointerleave={if not event.touch { play.hover(none) }}
    on.focus={play.focus(cow)}
    on.blur={play.focus(none)}
  >
    <span class="ear-tag">"{cow + 1}"</span>
    <b>{name_of(cow)}</b>
    <span id="doing-{cow + 1}" class="doing">{doing(preview.herd, on_show.mountain, cow)}</span>
    if preview.herd.bell_on(cow) is some(bell) { <BellIcon bell={bell}/> }
  </button>
}

pub view BellIcon(bell: Bell) {
  <svg class="bell-icon" viewBox="-15 -3 30 31" aria-hidden="true"><BellFigure bell={bell}/></svg>
}
