import icons { Icon }
import widgets/toasts
import ./printing
import ./rules/shapes { has_steps }
import ./saving
import ./searching
import ./session
import ./sharing { OfferDialog }
import ./undo_keys
import ./views/blocked_list { BlockedList }
import ./views/controls { Controls }
import ./views/floor { Floor }
import ./views/monitors { Monitors }
import ./views/spacing_picker { SpacingPicker }
import ./views/tables { FaceTable, TapeTable }
import ./views/toolbar { Toolbar }
import ./views/verdict { Verdict }

// Nothing prints without waiting for the marks to be final.
claim never uses Window.print except [printing.print_sheet]

view Page() {
  <div class="app dark" on.keydown={undo_keys.obey(event)}>
    <header class="masthead">
      <h1><Icon name={icons.scan_face}/>"Every Face in View"</h1>
      <p>"Space a formation so that every camera sees every dancer."</p>
      <Toolbar/>
    </header>
    <aside>
      <Controls/>
      has_map = has_steps(session.shown_setup) and not searching.survey.trials.is_empty()
      if session.result is some(plan) and has_map {
        <SpacingPicker plan={plan}/>
      }
    </aside>
    <main>
      if saving.is_unreadable {
        <p class="alert warning">"The saved formation couldn't be read, so this is the example."</p>
      }
      <Verdict/>
      <div class="pair">
        <div class="plan-column">
          <Floor/>
          if session.report is some(report) { <BlockedList report={report}/> }
        </div>
        if session.report is some(report) {
          <Monitors report={report}/>
        } else {
          <p class="panel empty">
            "The cameras' views and the tape marks appear once everyone fits."
          </p>
        }
      </div>
      if session.report is some(report) {
        <div class="pair">
          <TapeTable report={report} is_final={session.are_marks_final}/>
          <FaceTable report={report}/>
        </div>
      }
    </main>
    <OfferDialog/>
    <toasts.ToastList/>
  </div>
}
