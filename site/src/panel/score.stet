import ../play

pub view Score() {
  aim = if play.current.level.is_par_fewest() { "Fewest possible" } else { "Best known" }

  <dl class="score">
    <div><dt>"Transfers"</dt><dd>"{play.current.moves.size}"</dd></div>
    <div><dt>{aim}</dt><dd>"{play.current.level.par()}"</dd></div>
    <div><dt>"Home"</dt><dd>"{play.shown.count_home()} of {play.shown.spots.size}"</dd></div>
  </dl>
}
