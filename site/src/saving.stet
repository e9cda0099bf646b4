// The setup as it's saved in the browser. Every change goes through here, so that it can be undone,
// and so that it never erases what another tab has saved.
import storage
import extra/undo
import widgets/toasts
import ./drafts
import ./pressing
import ./rules/setup { Setup, example }

// Which way to go through the changes that have been made.
pub type Direction = undo | redo

live slot = storage.slot("setup", example(), on.outside_change: forget_own_changes())
var history = undo.History<Setup>.new()

pub live saved_setup = @slot.value
pub live is_unreadable = @slot.is_unreadable
pub live can_undo = @history.can_undo()
pub live can_redo = @history.can_redo()

pub fn change(make_change: fn(edit Setup)) {
  var next = copy @slot.value
  make_change(edit next)
  if next == @slot.value or catch_up() { return }
  @history.record(@slot.value)
  @slot.set(next)
}

// Undoes or redoes one change.
pub fn retrace(direction: Direction) {
  drafts.discard()
  if catch_up() { return }
  var setup = copy @slot.value
  has_moved = match direction {
    :undo => @history.undo(edit setup)
    :redo => @history.redo(edit setup)
  }

  if has_moved { @slot.set(setup) }
}

// Undo, or the end of a drag, would erase what another tab has saved.
fn forget_own_changes() {
  @history.clear()
  pressing.stop_holding_still()
  drafts.discard()
}

// A frozen tab misses what the others save. Returns true if this one had, and then the change that
// it was about to save is for a setup that has gone.
fn catch_up() -> Bool {
  known = copy @slot.value
  @slot.read_again()
  if @slot.value == known { return false }
  forget_own_changes()
  toasts.show(
    "Another tab has changed the formation. Here it is, so try that again.",
    kind: :warning,
  )
  true
}
