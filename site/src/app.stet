import icons { Icon }
import page
import widgets/toasts
import ./printing
import ./rules/shapes { has_steps }
import ./session
import ./sharing { OfferDialog }
import ./undoing
import ./views/blocked_list { BlockedList }
import ./views/controls { Controls }
import ./views/floor { Floor }
import ./views/monitors { Monitors }
import ./views/spacing_picker { SpacingPicker }
import ./views/tables { FaceTable, TapeTable }
import ./views/toolbar { Toolbar }
import ./views/verdict { Verdict }

// Nothing prints without waiting for the marks to be final.
claim never uses Window.print except [printing.print_sheet]

const pressed_button = "main button:hover"

// A number counts once its field is left, and that may move the results. So a press on one of their
// buttons takes the focus from a field only at the click, or the button could slide from under it.
fn is_leaving_field(event: PointerEvent) -> Bool {
  event.click_count > 0 and page.exists("input:focus") and page.exists(pressed_button)
}

view Page() {
  <div
    class="app dark"
    on.keydown={undoing.obey(event)}
  >
    <header class="masthead">
      <h1><Icon name={icons.scan_face}/>"Every Face in View"</h1>
      <p>"Space a formation so that every camera sees every dancer."</p>
      <Toolbar/>
    </header>
    <aside>
      <Controls/>
      has_map = has_steps(session.current) and not session.survey.trials.is_empty()
      if session.result is some(plan) and has_map {
        <SpacingPicker plan={plan}/>
      }
    </aside>
    // allow(a11y): this only passes the focus on to a button that a mouse has pressed.
    <main
      on.mousedown={if is_leaving_field(event) { event.prevent_default() }}
      on.click={if is_leaving_field(event) { Window.focus_match(pressed_button, 0) }}
    >
      if session.is_unreadable {
        <p class="alert warning">"The saved formation couldn't be read, so this is the example."</p>
      }
      <Verdict height={floor.verdict_height}/>
      <div class="pair">
        <div class="plan-column">
          <Floor/>
          if session.result is some(plan) { <BlockedList plan={plan}/> }
        </div>
        if session.result is some(plan) {
          <Monitors plan={plan}/>
        } else {
          <p class="panel empty">
            "The cameras' views and the tape marks appear once everyone fits."
          </p>
        }
      </div>
      if session.result is some(plan) {
        <div class="pair"><TapeTable plan={plan} is_final={session.are_marks_final}/><FaceTable plan={plan}/></div>
      }
    </main>
    <OfferDialog/>
    <toasts.ToastList/>
  </div>
}
