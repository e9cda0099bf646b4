// The keys for undo and redo. A field's own undo would change its text and not the setup, so the
// browser never gets them.
import browser
import widgets/shortcuts { Command }
import ./saving { Direction }

const commands = [
  Command { id: Direction.undo, label: "Undo", keys: "mod+z" },
  Command { id: Direction.redo, label: "Redo", keys: "mod+shift+z" },
  Command { id: Direction.redo, label: "Redo", keys: "mod+y" },
]

var listener = shortcuts.Listener()

// The listener would leave these keys to a text field, so it isn't told of one.
pub fn direction_for_key(key: KeyEvent) -> Direction? {
  @listener.press(KeyEvent { ..key, in_text_field: false }, commands)
}

// A browser also offers them in its menus, which send no key.
pub fn direction_for_edit(handle: EventHandle) -> Direction? {
  input = try browser.event_of(handle)?.as<browser.InputEvent>()
  direction = match input.input_type {
    "historyUndo" => Direction.undo
    "historyRedo" => Direction.redo
    else => return none
  }

  input.prevent_default()
  direction
}

pub fn obey(key: KeyEvent) {
  if direction_for_key(key) is some(direction) { saving.retrace(direction) }
}
