import icons { Icon }
import site
import widgets/shortcuts
import widgets/toasts { ToastList }
import widgets/tooltips { Tooltips }
import ./commands
import ./on_show
import ./panel/help { Help }
import ./panel/homecoming { Homecoming }
import ./panel/offer { Offer }
import ./panel/pastures { Pastures }
import ./panel/prompt { Prompt }
import ./panel/queues { Queues }
import ./panel/roster { Roster }
import ./panel/score { Score }
import ./panel/sharing { BrowserCopier, Copier, Sharing }
import ./panel/tools { Tools }
import ./picture/scene { Scene }
import ./rules/maps { pasture_count }
import ./sound

const config = site.Config { wasm: ["site/src/solver"] }

with Copier = BrowserCopier {}

view Page() {
  var keys = shortcuts.Listener()
  var is_choosing = false

  <main
    class="light"
    on.keydown={
      command = @keys.press(event, commands.all) else return

      // A key that's held down is one press.
      if not event.repeat { commands.run(command) }
    }
  >
    <header>
      <h1>"Who Wears the Bell"</h1>
      <SoundButton/>
      <HelpButton/>
    </header>
    <section class="stage" aria-label="The mountainside">
      <Scene/>
      <Queues/>
      <Prompt/>
      if on_show.is_won { <Homecoming on.choose={@is_choosing = true}/> }
    </section>
    <Panel on.choose={@is_choosing = true}/>
    if @is_choosing { <Pastures on.close={@is_choosing = false}/> }
    <Tooltips/>
    <ToastList/>
  </main>
}

view Panel(on.choose) {
  <section class="panel" aria-label="This pasture">
    <div class="heading">
      <hgroup>
        <p>"Pasture {on_show.pasture_number} of {pasture_count}"</p>
        <h2>{on_show.game.level.pasture.title}</h2>
        if on_show.game.level.guest is not none {
          <p class="guest">"Not the pasture's own herd"</p>
        }
      </hgroup>
      <button class="small" on.click={on.choose()}><Icon name={icons.map}/>"Pastures"</button>
    </div>
    <p class="story">{on_show.game.level.pasture.story}</p>
    <Score/>
    <Tools/>
    <Offer/>
    <Sharing/>
    <Roster/>
  </section>
}

view HelpButton() {
  var is_open = false

  <button
    class="ghost icon"
    aria-label="How to play"
    data-tip="How to play"
    on.click={@is_open = true}
  >
    <Icon name={icons.circle_question_mark}/>
  </button>
  if @is_open { <Help on.close={@is_open = false}/> }
}

view SoundButton() {
  label = if sound.is_on { "Turn sound off" } else { "Turn sound on" }

  <button class="ghost icon" aria-label={label} data-tip={label} on.click={sound.toggle()}>
    <Icon name={if sound.is_on { icons.volume_2 } else { icons.volume_x }}/>
  </button>
}
