// Each blocked dancer, with whoever is in the way.
import ../rules/plan { Plan, Warning }
import ../rules/wording { camera_letter, name_and_mark }

pub view BlockedList(plan: Plan) {
  <section class="panel in-the-way" aria-label="Who is in the way">
    <h2>"Who is in the way"</h2>
    if plan.is_clear() {
      <p class="note">"Nobody is blocked."</p>
    } else {
      <ul>
        for blocked in plan.blocked() key (blocked.dancer, blocked.camera) {
          <li>
            <span class="lens camera-{blocked.camera}">{camera_letter(blocked.camera)}</span>
            <span>
              " " <b>{name_and_mark(plan.setup, blocked.dancer)}</b> " {trouble(plan, blocked)}"
            </span>
          </li>
        }
      </ul>
    }
  </section>
}

fn trouble(plan: Plan, blocked: Warning) -> Text {
  names = blocked.sighting.blockers.map(at => name_and_mark(plan.setup, at))
  "is {blocked.sighting.hidden_percent}% hidden by {wording.listed(names)}"
}
