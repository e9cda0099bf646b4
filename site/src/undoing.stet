// The keys for undo and redo. A field's own undo would change its text and not the setup, so the
// browser never gets them.
import browser
import widgets/shortcuts { Command }
import ./session

pub type Step = undo | redo

const commands = [
  Command { id: Step.undo, label: "Undo", keys: "mod+z" },
  Command { id: Step.redo, label: "Redo", keys: "mod+shift+z" },
  Command { id: Step.redo, label: "Redo", keys: "mod+y" },
]

var listener = shortcuts.Listener()

// The listener would leave these keys to a text field, so it isn't told of one.
pub fn step_for_key(key: KeyEvent) -> Step? {
  @listener.press(KeyEvent { ..key, in_text_field: false }, commands)
}

// A browser also offers them in its menus, which send no key.
pub fn step_for_edit(handle: EventHandle) -> Step? {
  input = try browser.event_of(handle)?.as<browser.InputEvent>()
  step = match input.input_type {
    "historyUndo" => Step.undo
    "historyRedo" => Step.redo
    else => return none
  }

  input.prevent_default()
  step
}

pub fn obey(key: KeyEvent) {
  if step_for_key(key) is some(step) { take_step(step) }
}

pub fn take_step(step: Step) {
  match step {
    :undo => session.step_back()
    :redo => session.step_forward()
  }
}
