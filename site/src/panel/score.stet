import ../play

pub view Score() {
  <dl class="score">
    <div><dt>"Transfers"</dt><dd>"{play.current.moves.size}"</dd></div>
    <div><dt>"Fewest possible"</dt><dd>"{play.current.level.par()}"</dd></div>
    <div><dt>"Home"</dt><dd>"{play.shown.count_home()} of {play.shown.spots.size}"</dd></div>
  </dl>
}
