// Whether a mouse or a finger is pressing anywhere on the page. A press lasts until the browser has
// settled what it clicks.
import browser
import page

pub var is_down = false

// A field is left just before the page hears of the press that leaves it.
pub fn look_for_press() {
  if not @is_down and page.exists(":active") {
    @is_down = true
    release_soon()
  }
}

// For a drag that's called off, so that nothing is left for the press to act on.
pub fn end() { @is_down = false }

// A tap sends the mouse's events too, just after its own.
task listen {
  window.on_pointerdown(event => go_down(event), capture: true)
  window.on_mousedown(event => go_down(event), capture: true)
  window.on_pointerup(event => come_up(event), capture: true)
  window.on_pointercancel(_ => release_soon(), capture: true)
  window.on_mouseup(_ => end(), capture: true)

  // The button may have been let go where the page couldn't hear it.
  window.on_pointermove(event => if event.buttons == 0 and @is_down { release_soon() })
  await until false
}

// A menu or a select's list takes the rest of its press for itself.
fn go_down(event: MouseEvent) {
  @is_down = true
  if event.button == 0 and not is_on(event, "select") {
    release_soon.stop()
  } else {
    release_soon()
  }
}

// A finger that drags something doesn't leave the field that was being typed in, as a mouse would.
fn come_up(event: browser.PointerEvent) {
  if event.pointer_type == "touch" and not is_on(event, "label, input:not([type=range])") {
    if document.query_selector("input:not([type=range]):focus")?.as<HTMLElement>() is some(field) {
      field.blur()
    }
  }

  release_soon()
}

fn is_on(event: Event, selector: Str) -> Bool {
  event.target?.as<browser.Element>()?.closest(selector) is not none
}

// This ends a press that has no mouseup.
action release_soon() {
  skip if running

  await sleep(100ms)
  end()
}
