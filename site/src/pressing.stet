// Holds the page still for a press. A press that leaves a field enters what was typed there, and
// that may move anything on the page. So the entry is saved at once, but isn't shown until the
// press has acted on what was under it. This is the order of events.
//
// 1. The mouse's button or a finger goes down, and `go_down` begins the press.
// 2. The field is left. A mouse does that as it goes down. A finger doesn't, so `come_up` does it
//    when the finger lifts.
// 3. The field's `entry` has `hold_still` keep the setup as it was, and then saves what was typed.
//    From here on, the page is drawn from that `steady_setup`, and only the field shows the entry.
// 4. The pointer comes up, and a drop acts on the page as it's drawn. By the mouseup that follows,
//    the browser has settled what it clicks, so `end` ends the press. One that has no mouseup is
//    ended by `end_soon`, or by `call_off`.
// 5. The page shows the entry, and whatever has waited for the press goes on. That's the notice of
//    an entry that was turned down, a draft that's to be kept, or a search that has ended.
import browser
import page
import widgets/toasts
import ./rules/setup { Setup }
import ./saving

// A tap's mousedown, mouseup and click come a few milliseconds after its pointerup. So a press
// lasts this much longer, in case they're on their way. It's far more than they need, and too short
// to be noticed when they never come.
const wait_for_mouse_events = 100ms

// Whether a mouse or a finger is pressing anywhere on the page.
pub var is_down = false

var setup_before_entry: Setup? = none

pub live is_holding_still = @setup_before_entry is not none

// The saved setup, less any entry that the press under way has made.
pub live steady_setup = @setup_before_entry else saving.saved_setup

// Each field has one of these, and gives it what's typed. `on.enter` saves that.
pub helper entry(on.enter: Text) {
  // What has been entered, while the rest of the page is held still and doesn't show it.
  pub var unshown: Text? = none

  pub action enter(typed: Text) {
    restart if running

    hold_still()
    on.enter(typed)
    if not @is_holding_still { return }
    @unshown = typed
    await until not @is_holding_still
    @unshown = none
  }
}

// The notice waits while the page is held still, since it might come up under the press.
pub action warn_afterward(notice: Text) {
  overlap if running

  await until not @is_holding_still
  toasts.show(notice, kind: :warning)
}

// For a drag that Escape has stopped, which leaves nothing for the press to act on.
pub fn call_off() { end() }

// For another tab's save, which is shown at once, even during a press.
pub fn stop_holding_still() { @setup_before_entry = none }

action hold_still() {
  skip if running

  look_for_press()
  if not @is_down { return }
  @setup_before_entry = saving.saved_setup
  await until not @is_down
  stop_holding_still()
}

// A field may be left just before the page hears of the press that leaves it.
fn look_for_press() {
  if not @is_down and page.exists(":active") {
    @is_down = true
    end_soon()
  }
}

// A tap sends the mouse's events too, just after its own.
task listen {
  window.on_pointerdown(event => go_down(event), capture: true)
  window.on_mousedown(event => go_down(event), capture: true)
  window.on_pointerup(event => come_up(event), capture: true)
  window.on_pointercancel(_ => end_soon(), capture: true)
  window.on_mouseup(_ => end(), capture: true)

  // The button may have been let go where the page couldn't hear it.
  window.on_pointermove(event => if event.buttons == 0 and @is_down { end_soon() })
  await until false
}

// A menu or a select's list takes the rest of its press for itself.
fn go_down(event: MouseEvent) {
  @is_down = true
  if event.button == 0 and not is_on(event, "select") { end_soon.stop() } else { end_soon() }
}

// A finger that drags something doesn't leave the field that was being typed in, as a mouse would.
fn come_up(event: browser.PointerEvent) {
  if event.pointer_type == "touch" and not is_on(event, "label, input:not([type=range])") {
    if document.query_selector("input:not([type=range]):focus")?.as<HTMLElement>() is some(field) {
      field.blur()
    }
  }

  end_soon()
}

fn is_on(event: Event, selector: Str) -> Bool {
  event.target?.as<browser.Element>()?.closest(selector) is not none
}

action end_soon() {
  skip if running

  await sleep(wait_for_mouse_events)
  end()
}

fn end() { @is_down = false }
