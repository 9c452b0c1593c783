// The buttons that deal a herd, and send a herd or a game to a friend.
import browser
import icons { Icon }
import widgets/dialog { Dialog }
import widgets/toasts
import ../address
import ../dealing
import ../on_show
import ../play
import ../rules/sending { can_send }

// The clipboard is behind a port so that a test can have it refuse.
pub port Copier {
  write(text: Str) within 5s -> copied | refused
}

pub data BrowserCopier {}

pub BrowserCopier is Copier {
  fn write(self, text: Str) -> Copier.write {
    if await Clipboard.write(text) { :copied } else { :refused }
  }
}

pub view Sharing() {
  <div class="sharing"><FreshHerd/><CopyButtons/></div>
}

// The finishing card can cover the prompt, so this also says when it's dealing. It isn't disabled
// then, since that would lose the focus.
pub view FreshHerd() {
  <button aria-disabled={dealing.is_running} on.click={play.deal()}>
    <Icon name={icons.shuffle}/>
    if dealing.is_running { "Dealing…" } else { "Fresh herd" }
  </button>
}

view CopyButtons() {
  // A link that the browser wouldn't copy, and the title to show it under.
  var uncopied: (Text, Text)? = none

  action copy_link(link: Text, title: Text) {
    restart if running

    if await Copier.write(link) is :copied {
      toasts.show("Link copied.", kind: :success)
    } else {
      @uncopied = (link, title)
    }
  }

  <button on.click={copy_link(address.of_level(on_show.game.level), "This herd's link")}>
    <Icon name={icons.link}/>"Copy link"
  </button>
  <button
    disabled={not can_send(on_show.game)}
    on.click={copy_link(address.of_game(on_show.game), "This game's link")}
  >
    <Icon name={icons.footprints}/>"Copy my game"
  </button>
  if @uncopied is some((link, title)) {
    <ByHand link={link} title={title} on.close={@uncopied = none}/>
  }
}

view ByHand(link: Str, title: Str, on.close) {
  <Dialog class="paper by-hand" aria-label={title} on.close={on.close()}>
    <header><h2>{title}</h2><button on.click={on.close()}>"Close"</button></header>
    <label>
      "The browser wouldn't copy it, so copy it from here."
      <textarea readonly autofocus rows="3" value={link} on.mount={select_all(element)}></textarea>
    </label>
  </Dialog>
}

fn select_all(field: HTMLTextAreaElement) { field.select() }
