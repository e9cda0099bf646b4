// Every field that's typed in. What's typed counts at Enter, or when the field is left.
import browser
import ../pressing
import ../saving { Direction }
import ../undo_keys

pub view Entry(text: Str, on.enter: Text, ...input) {
  var is_typing = false
  live entry = pressing.entry(on.enter: on.enter(value))

  // Typing that hasn't been entered is all that an undo takes back, and it leaves nothing to redo.
  fn retrace(direction: Direction, handle: EventHandle) {
    if not @is_typing { return saving.retrace(direction) }
    if direction is :redo { return }
    field = browser.event_of(handle)?.target?.as<HTMLInputElement>() else panic("it's not a field")
    field.value = text

    // Until the field is left, Chromium compares the next entry with the text from before this one.
    field.blur()
    field.focus()
  }

  <input
    value={@entry.unshown else text}
    // After an on.input, the field would be set back to `text` at each key.
    on.mount={element.on_input(_ => @is_typing = true)}
    on.change={
      @is_typing = false
      @entry.enter(value)
    }
    on.blur={@is_typing = false}
    on.keydown={
      if event.key == "Enter" { @is_typing = false }
      direction = undo_keys.direction_for_key(event) else return
      event.stop_propagation()
      retrace(direction, event.handle)
    }
    on.beforeinput={
      if undo_keys.direction_for_edit(event.handle) is some(direction) {
        retrace(direction, event.handle)
      }
    }
    ...
  />
}
