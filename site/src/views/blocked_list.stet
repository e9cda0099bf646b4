// Each face that's blocked, and then each that's at risk, with whoever is in the way.
import ../rules/report { Report, Warning }
import ../rules/setup { Setup }
import ../rules/wording { camera_letter, name_and_mark, name_and_mark_if_shared }

pub view BlockedList(report: Report) {
  setup = report.plan.setup

  <section class="panel in-the-way" aria-label="Who is in the way">
    <h2>"Who is in the way"</h2>
    if report.formation_outcome() is :clear {
      <p class="note">
        if setup.room_for_error == 0 {
          "Nobody is blocked."
        } else {
          "Nobody is blocked or at risk."
        }
      </p>
    } else {
      <ul>
        for it in report.warnings() key (it.dancer, it.camera) {
          <WarningLine setup={setup} warning={it}/>
        }
      </ul>
    }
  </section>
}

view WarningLine(setup: Setup, warning: Warning) {
  Warning { dancer, camera, outcome, sighting } = warning
  (name, verb) = if outcome is :blocked {
    (name_and_mark(setup, dancer), "is")
  } else {
    (name_and_mark_if_shared(setup, dancer), "could be up to")
  }

  blockers = sighting.blockers.map(at => name_and_mark(setup, at))

  <li class.at-risk={outcome is :at_risk}>
    <span class="lens camera-{camera}">{camera_letter(camera)}</span>
    <span>
      " " <b>{name}</b> " {verb} {sighting.hidden_percent}% hidden by {wording.listed(blockers)}"
    </span>
  </li>
}
