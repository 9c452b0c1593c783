import ./picture/scene { Scene }
import ./rules/levels { levels }

view Page() {
  <main class="light"><Scene chart={levels[0].chart()}/></main>
}
