import ../on_show
import ../preview

pub view Score() {
  aim = if on_show.game.level.is_par_fewest() { "Fewest possible" } else { "Best known" }

  <dl class="score">
    <div><dt>"Transfers"</dt><dd>"{on_show.game.moves.size}"</dd></div>
    <div><dt>{aim}</dt><dd>"{on_show.game.level.par()}"</dd></div>
    <div><dt>"Home"</dt><dd>"{preview.herd.count_home()} of {preview.herd.spots.size}"</dd></div>
  </dl>
}
