import ./panel/prompt { Prompt }
import ./panel/roster { Roster }
import ./panel/score { Score }
import ./picture/scene { Scene }
import ./play

view Page() {
  <main class="light">
    <header><h1>"Who Wears the Bell"</h1></header>
    <section class="stage" aria-label="The mountainside"><Scene/><Prompt/></section>
    <section class="panel" aria-label="This pasture">
      <h2>{play.current.level.title}</h2>
      <p class="story">{play.current.level.story}</p>
      <Score/>
      <Roster/>
    </section>
  </main>
}
