// What the buttons and the keyboard's shortcuts do.
import widgets/shortcuts { Command }
import ./play
import ./pointing
import ./sound

pub type Action = hint | undo | restart | put_back | toggle_sound

pub const all: List<Command<Action>> = [
  Command { id: :put_back, label: "Put the bell back", keys: "escape" },
  Command { id: :hint, label: "Hint", keys: "h" },
  Command { id: :undo, label: "Undo", keys: "z" },
  Command { id: :restart, label: "Restart", keys: "r" },
  Command { id: :toggle_sound, label: "Sound on or off", keys: "m" },
]

pub fn run(command: Action) {
  match command {
    :hint => play.ask_for_hint()
    :undo => play.undo()
    :restart => play.restart()
    :put_back => pointing.put_back()
    :toggle_sound => sound.toggle()
  }
}
