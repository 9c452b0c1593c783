// The button that sends a herd to a friend.
import browser
import icons { Icon }
import widgets/dialog { Dialog }
import widgets/toasts
import ../guests

// The clipboard is behind a port so that a test can have it refuse.
pub port Copier {
  write(text: Str) within 5s -> copied | refused
}

pub data BrowserCopier {}

pub BrowserCopier is Copier {
  fn write(self, text: Str) -> Copier.write {
    if await Clipboard.write(text) { :copied } else { :refused }
  }
}

pub view Sharing() {
  <div class="sharing"><CopyLink/></div>
}

view CopyLink() {
  // A link that the browser wouldn't copy.
  var uncopied: Text? = none

  action copy_link() {
    restart if running

    link = guests.own_link()
    if await Copier.write(link) is :copied {
      toasts.show("Link copied.", kind: :success)
    } else {
      @uncopied = link
    }
  }

  <button on.click={copy_link()}><Icon name={icons.link}/>"Copy link"</button>
  if @uncopied is some(link) { <ByHand link={link} on.close={@uncopied = none}/> }
}

view ByHand(link: Str, on.close) {
  <Dialog class="paper by-hand" aria-label="This herd's link" on.close={on.close()}>
    <header><h2>"This herd's link"</h2><button on.click={on.close()}>"Close"</button></header>
    <label>
      "The browser wouldn't copy it, so copy it from here."
      <textarea readonly autofocus rows="3" value={link} on.mount={select_all(element)}></textarea>
    </label>
  </Dialog>
}

fn select_all(field: HTMLTextAreaElement) { field.select() }
