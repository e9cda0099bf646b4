// Draws the floor from above, with the audience at the bottom.
import ../rules/picture { spot_of }
import ../rules/report { Report }
import ../session
import ./floor_drags
import ./floor_frame
import ./floor_parts { Boards, CameraMark, DancerMark, Key, SightLines }
import ./shirts { shirt_of }

pub view Floor() {
  live setup = session.shown_setup
  live frame = floor_frame.frame
  live shows_room = floor_frame.shows_room

  <section class="panel floor" aria-label="Floor">
    <header>
      <h2>"Floor"</h2>
      <div class="segmented">
        <button class="small" aria-pressed={@shows_room} on.click={floor_frame.show_room()}>
          "Room"
        </button>
        <button class="small" aria-pressed={not @shows_room} on.click={floor_frame.show_close_up()}>
          "Close-up"
        </button>
      </div>
    </header>
    <svg
      id="floor-plan"
      viewBox={@frame.view_box()}
      role="img"
      aria-label="Floor plan"
      class.gripped={floor_drags.is_pressed}
      class.spills={@shows_room and floor_drags.is_lifted}
      on.touchmove={if floor_drags.is_pressed { event.prevent_default() }}
    >
      <Boards stage={@setup.stage} frame={@frame}/>
      if session.report is some(report) { <SightLines report={report}/> }
      for at, camera in @setup.cameras key at {
        spot = spot_of(camera, @setup.stage)
        <CameraMark
          at={at}
          spot={spot}
          pixel={@frame.pixel()}
          on.pointerdown={floor_drags.press_camera(at, spot, event)}
        />
      }
      // In a large room a camera is drawn far larger than life, so the dancers go over it.
      if session.report is some(report) { <Dancers report={report}/> }
    </svg>
    if @setup.room_for_error > 0 and session.result is not none {
      <Key room_for_error={@setup.room_for_error}/>
    }
    <p class="note hint">"Drag a camera to move it, or one dancer onto another to swap them."</p>
  </section>
}

view Dancers(report: Report) {
  plan = report.plan

  for at, dancer in plan.setup.dancers {
    <DancerMark
      report={report}
      at={at}
      label={floor_frame.dancer_labels[at]}
      class.lifted={floor_drags.carried_dancer == at}
      class.target={floor_drags.dancer_to_swap == at}
      on.pointerdown={floor_drags.press_dancer(at, event)}
    />
  }
  if floor_drags.carried_dancer is some(at) and plan.setup.dancers.get(at) is some(dancer) {
    <circle
      class="ghost-dancer {shirt_of(dancer)}"
      cx={floor_drags.pointer.x}
      cy={floor_drags.pointer.y}
      r={plan.setup.shoulders / 2}
    />
  }
}
