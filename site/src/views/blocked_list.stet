// Each face that's blocked, and then each that's at risk, with whoever is in the way.
import ../rules/plan { Plan, Warning }
import ../rules/wording { camera_letter, name_and_mark, own_name }

pub view BlockedList(plan: Plan) {
  <section class="panel in-the-way" aria-label="Who is in the way">
    <h2>"Who is in the way"</h2>
    if plan.is_clear() {
      <p class="note">
        if plan.setup.room_for_error == 0 {
          "Nobody is blocked."
        } else {
          "Nobody is blocked or at risk."
        }
      </p>
    } else {
      <ul>
        for it in plan.blocked() key (it.dancer, it.camera) {
          <Entry plan={plan} warning={it} name={name_and_mark(plan.setup, it.dancer)} verb="is"/>
        }
        for it in plan.at_risk() key (it.dancer, it.camera) {
          <Entry
            class="at-risk"
            plan={plan}
            warning={it}
            name={own_name(plan.setup, it.dancer)}
            verb="could be up to"
          />
        }
      </ul>
    }
  </section>
}

view Entry(plan: Plan, warning: Warning, name: Str, verb: Str, ...li) {
  blockers = warning.sighting.blockers.map(at => name_and_mark(plan.setup, at))

  <li ...>
    <span class="lens camera-{warning.camera}">{camera_letter(warning.camera)}</span>
    <span>
      " " <b>{name}</b>
      " {verb} {warning.sighting.hidden_percent}% hidden by {wording.listed(blockers)}"
    </span>
  </li>
}
