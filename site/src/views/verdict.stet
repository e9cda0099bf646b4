// The answer, in a few words and figures.
import icons { Icon }
import page
import ../rules/plan { Plan }
import ../rules/shapes
import ../rules/wording
import ../session
import ./floor_drags

// The verdict is above the floor, and its words change during a drag there. So it keeps the height
// that it had at the press, or it would move the floor from under the pointer.
var height_at_press: F64? = none

live kept_height: F64? = if floor_drags.is_lifted { @height_at_press } else { none }

task measure_at_press {
  run while floor_drags.is_pressed

  @height_at_press = page.rect(".verdict")?.height
}

// The berth is the room that it takes up. If it needs more than that, it grows upward.
pub view Verdict() {
  <div class="berth" style.height={if @kept_height is some(pixels) { "{pixels}px" }}>
    <Answer/>
  </div>
}

view Answer() {
  if session.report is some(report) {
    plan = report.plan
    outcome = report.formation_outcome()
    <section
      class="verdict"
      class.clear={outcome is :clear}
      class.at-risk={outcome is :at_risk}
      aria-label="Verdict"
    >
      match outcome {
        :clear => <Icon name={icons.eye}/>
        :at_risk => <Icon name={icons.triangle_alert}/>
        :blocked => <Icon name={icons.eye_off}/>
      }
      <div role="status">
        <h2>{wording.headline(plan)}</h2>
        <p>{wording.explanation(session.remark, plan.setup.room_for_error)}</p>
      </div>
      <Figures plan={plan}/>
    </section>
  } else if session.why_no_result is some(reason) {
    <section class="verdict" aria-label="Verdict">
      <Icon name={icons.ruler}/>
      <div role="status">
        <h2>{wording.misfit_headline(reason)}</h2>
        <p>{wording.why_nothing_fits(session.shown_setup, reason)}</p>
      </div>
    </section>
  }
}

view Figures(plan: Plan) {
  <dl>
    if shapes.has_steps(plan.setup) {
      <div><dt>"Step across"</dt><dd>"{plan.spacing.across} cm"</dd></div>
    }
    if shapes.has_depth(plan.setup) {
      <div><dt>"Step back"</dt><dd>"{plan.spacing.back} cm"</dd></div>
    }
    <div><dt>"Width × depth"</dt><dd>{wording.floor_used(plan)}</dd></div>
    if shapes.has_steps(plan.setup) and plan.holds_up_to() is some(most) {
      <div class="holds"><dt>"Holds up to"</dt><dd>"{most} cm"</dd></div>
    }
  </dl>
}
