// What the keyboard can do from anywhere on the page.
import browser
import widgets/shortcuts { Command }
import ./desk
import ./focus
import ./revisions
import ./story/splice { Splice }

pub type Action = undo | redo | next_spot

pub const all: List<Command<Action>> = [
  Command { id: Action.next_spot, label: "Go to the next spot", keys: "mod+." },
  Command { id: Action.undo, label: "Undo", keys: "mod+z" },
  Command { id: Action.redo, label: "Redo", keys: "mod+shift+z" },
]

// A shortcuts.Listener leaves mod+z to text fields, and the manuscript needs it most.
pub fn press(key: KeyEvent) {
  pressed = shortcuts.keys_of(key) else return

  // Windows has its own key for Redo.
  keys: Text = if pressed == "mod+y" { "mod+shift+z" } else { pressed }
  command = all.first_where(command => command.keys == keys) else return
  key.prevent_default()
  if command.id == :next_spot and desk.is_quiet { return }
  run(command.id)

  // If she was typing, her next key has to land where she's now looking.
  if command.id == :next_spot and key.in_text_field and focus.note is some(note) {
    focus.write_at(note.line.span.start)
  }
}

pub fn run(chosen: Action) {
  // The browser passes its own undo on to the manuscript, even from a dialog's field.
  if chosen is :undo | :redo and is_dialog_open() { return }

  before = copy desk.text
  match chosen {
    :undo => revisions.undo()
    :redo => revisions.redo()
    :next_spot => focus.show_next_spot()
  }

  if desk.text != before {
    focus.write_at(Splice.between(before, desk.text, 0).inserted.end)
  }
}

fn is_dialog_open() -> Bool { document.query_selector("dialog[open]") is not none }
