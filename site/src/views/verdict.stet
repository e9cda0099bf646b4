// The answer, in a few words and figures.
import icons { Icon }
import ../rules/plan { Plan }
import ../rules/shapes
import ../rules/wording
import ../session

// With a `height`, it keeps that whatever it says.
pub view Verdict(height: F64?) {
  if session.result is some(plan) {
    <section
      class="verdict"
      class.clear={plan.is_clear()}
      style.height={if height is some(pixels) { "{pixels}px" }}
      aria-label="Verdict"
    >
      <Icon name={if plan.is_clear() { icons.eye } else { icons.eye_off }}/>
      <div role="status">
        <h2>{wording.headline(plan)}</h2>
        <p>{wording.explanation(session.remark, plan.setup.room_for_error)}</p>
      </div>
      <Figures plan={plan}/>
    </section>
  } else if session.why_no_result is some(reason) {
    <section class="verdict" aria-label="Verdict">
      <Icon name={icons.ruler}/>
      <div role="status">
        <h2>{wording.misfit_headline(reason)}</h2>
        <p>{wording.why_nothing_fits(session.current, reason)}</p>
      </div>
    </section>
  }
}

view Figures(plan: Plan) {
  <dl>
    if shapes.has_steps(plan.setup) {
      <div><dt>"Step across"</dt><dd>"{plan.spacing.across} cm"</dd></div>
    }
    if shapes.has_depth(plan.setup) {
      <div><dt>"Step back"</dt><dd>"{plan.spacing.back} cm"</dd></div>
    }
    <div><dt>"Width × depth"</dt><dd>{wording.floor_used(plan)}</dd></div>
  </dl>
}
