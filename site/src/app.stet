import icons { Icon }
import ./session
import ./views/blocked_list { BlockedList }
import ./views/controls { Controls }
import ./views/floor { Floor }
import ./views/monitors { Monitors }
import ./views/spacing_picker { SpacingPicker }
import ./views/tables { FaceTable, TapeTable }
import ./views/verdict { Verdict }

view Page() {
  <div class="app dark">
    <header class="masthead">
      <h1><Icon name={icons.scan_face}/>"Every Face in View"</h1>
      <p>"Space a formation so that every camera sees every dancer."</p>
    </header>
    <aside>
      <Controls/>
      if session.result is some(plan) { <SpacingPicker plan={plan}/> }
    </aside>
    <main>
      <Verdict/>
      <div class="pair">
        <div class="plan-column">
          <Floor/>
          if session.result is some(plan) { <BlockedList plan={plan}/> }
        </div>
        if session.result is some(plan) { <Monitors plan={plan}/> }
      </div>
      if session.result is some(plan) {
        <div class="pair"><TapeTable plan={plan}/><FaceTable plan={plan}/></div>
      }
    </main>
  </div>
}
