import widgets/shortcuts
import ./commands
import ./panel/prompt { Prompt }
import ./panel/roster { Roster }
import ./panel/score { Score }
import ./panel/tools { Tools }
import ./picture/scene { Scene }
import ./play

view Page() {
  var keys = shortcuts.Listener()

  <main
    class="light"
    on.keydown={if @keys.press(event, commands.all) is some(command) { commands.run(command) }}
  >
    <header><h1>"Who Wears the Bell"</h1></header>
    <section class="stage" aria-label="The mountainside"><Scene/><Prompt/></section>
    <section class="panel" aria-label="This pasture">
      <h2>{play.current.level.title}</h2>
      <p class="story">{play.current.level.story}</p>
      <Score/>
      <Tools/>
      <Roster/>
    </section>
  </main>
}
