// The keyboard's shortcuts.
import widgets/shortcuts { Command }
import ./chart/pointer
import ./looking
import ./state/state
import ./state/store

pub type Action = undo | redo | next_change | previous_change | accept | keep | wind | snow

const everywhere: List<Command<Action>> = [
  Command { id: :wind, label: "Show wind", keys: "w" },
  Command { id: :snow, label: "Show snow", keys: "s" },
  Command { id: :undo, label: "Undo", keys: "mod+z" },
  Command { id: :redo, label: "Redo", keys: "mod+shift+z" },
]

const in_review: List<Command<Action>> = [
  Command { id: :accept, label: "Accept the open change", keys: "a" },
  Command { id: :keep, label: "Keep it as issued", keys: "k" },
  Command { id: :next_change, label: "Next change", keys: "n" },
  Command { id: :previous_change, label: "Previous change", keys: "p" },
]

pub const all = in_review + everywhere

var listener = shortcuts.Listener()

pub fn press(key: KeyEvent) {
  if key.key == "Escape" { return pointer.cancel() }
  available = if looking.step == :review { all } else { everywhere }
  action = @listener.press(key, available) else return

  // A key that's held down mustn't decide changes that she hasn't seen.
  if key.repeat and action is :accept | :keep { return }
  run(action)
}

fn run(action: Action) {
  match action {
    :undo => store.step_back()
    :redo => store.step_forward()
    :next_change => looking.open_change((looking.open_at else -1) + 1)
    :previous_change => looking.open_change((looking.open_at else state.summaries.size) - 1)
    :accept => looking.decide_open_change(:accept)
    :keep => looking.decide_open_change(:keep)
    :wind => looking.show_hazard(:wind)
    :snow => looking.show_hazard(:snow)
  }
}
