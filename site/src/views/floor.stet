// The floor from above, with the audience at the bottom. Cameras and dancers can be dragged on it.
import page
import extra/sortable/dragging { Point }
import ../rules/edits
import ../rules/labels { Label }
import ../rules/marks { Mark }
import ../rules/picture { spot_of }
import ../rules/plan { Plan, Warning }
import ../rules/setup { Setup }
import ../session
import ./floor_parts { Boards, CameraMark, DancerMark, Key, SightLines }
import ./frame { Frame }

const aspect = 1.05

type Piece = camera(Size) | dancer(Size)

// How things were when a piece was pressed. The frame stays as it was until the drop, or it would
// follow a camera and slide the floor out from under the pointer. So does the height of the verdict
// above it, whose words change during a drag.
data Grip {
  piece: Piece,
  spot: Mark,
  pointer: Point,
  frame: Frame,
  screen_width: F64,
  verdict_height: F64?,
}

var shows_room = true
var grip: Grip? = none

live drag = dragging.drag<Piece>(
  on.lift: follow(),
  on.follow: follow(),
  on.drop: put_down(),
  on.cancel: session.drop_preview(),
)

live held: Grip? = if @drag.is_lifted { @grip } else { none }
live frame = @held?.frame else frame_for(session.current)
live captions: List<Label?> = if session.result is some(plan) {
  labels.lay_out(plan, whole(@frame.left), whole(@frame.left + @frame.width))
} else {
  []
}

pub live verdict_height: F64? = @held?.verdict_height

task cancel_at_escape {
  run while @drag.is_lifted

  await Window.wait_for_key("Escape")
  @drag.stop()
  session.drop_preview()
}

fn whole(length: F64) -> Int { length.round().to_int() else panic("a length isn't a number") }

fn frame_for(setup: Setup) -> Frame {
  if not @shows_room and session.result is some(plan) { return close_up(plan) }

  (x, y) = (setup.stage.width / 2, setup.stage.depth / 2)
  spots = setup.cameras.map(camera => (Int(camera.offset), spot_of(camera, setup.stage).y))
  Frame.around(spots + [(-x, -y), (x, y)], aspect, 0.055)
}

// This leaves room round each mark for the dancer's name, and for a number that goes with it.
fn close_up(plan: Plan) -> Frame {
  room = plan.setup.shoulders + if plan.setup.room_for_error > 0 { 30 } else { 10 }
  corners =
    plan.marks.flat_map(mark => [(mark.x - room, mark.y - room), (mark.x + room, mark.y + room)])
  Frame.around(corners, aspect, 0.01)
}

fn press(piece: Piece, spot: Mark, event: PointerEvent) {
  drawn = page.rect("#floor-plan") else return
  if @drag.begin(piece, event.handle, on_handle: true) {
    @grip = Grip {
      piece,
      spot,
      pointer: Point { x: event.client_x, y: event.client_y },
      frame: @frame,
      screen_width: drawn.width,
      verdict_height: page.rect(".verdict")?.height,
    }
  }
}

// Where on the floor the piece has been dragged to.
fn dragged_to(from: Grip) -> Point {
  scale = from.frame.width / from.screen_width
  Point {
    x: F64(from.spot.x) + (@drag.pointer.x - from.pointer.x) * scale,
    y: F64(from.spot.y) + (@drag.pointer.y - from.pointer.y) * scale,
  }
}

// The mark that a dancer has been dragged onto, if there is one.
fn mark_under(from: Grip) -> Size? {
  plan = try session.result
  point = dragged_to(from)
  distances = plan.marks.map(mark => (F64(mark.x) - point.x).hypot(F64(mark.y) - point.y))
  nearest = try distances.min()
  if nearest <= F64(plan.setup.shoulders) { distances.find(nearest) } else { none }
}

fn follow() {
  from = @grip else return
  :camera(at) = from.piece else return
  point = dragged_to(from)
  session.preview(it => edits.move_camera(edit it, at, point.x, point.y))
}

fn put_down() {
  from = @grip else return
  match from.piece {
    :camera(_) => session.keep_preview()
    :dancer(at) => if mark_under(from) is some(other) {
      session.change(it => edits.swap_dancers(edit it, at, other))
    }
  }
}

pub view Floor() {
  live setup = session.current
  live at_risk: List<Warning> = session.result?.at_risk() else []

  <section class="panel floor" aria-label="Floor">
    <header>
      <h2>"Floor"</h2>
      <div class="segmented">
        <button class="small" aria-pressed={@shows_room} on.click={@shows_room = true}>
          "Room"
        </button>
        <button class="small" aria-pressed={not @shows_room} on.click={@shows_room = false}>
          "Close-up"
        </button>
      </div>
    </header>
    <svg
      id="floor-plan"
      viewBox={@frame.view_box()}
      role="img"
      aria-label="Floor plan"
      class.spills={@shows_room and @held is not none}
      on.touchmove={if @drag.is_pressed { event.prevent_default() }}
    >
      <Boards stage={@setup.stage} frame={@frame}/>
      if session.result is some(plan) { <SightLines plan={plan} at_risk={@at_risk}/> }
      for at, camera in @setup.cameras key at {
        spot = spot_of(camera, @setup.stage)
        <CameraMark
          at={at}
          spot={spot}
          pixel={@frame.pixel()}
          on.pointerdown={press(:camera(at), spot, event)}
        />
      }
      // In a large room a camera is drawn far larger than life, so the dancers go over it.
      if session.result is some(plan) { <Dancers plan={plan} at_risk={@at_risk}/> }
    </svg>
    if @setup.room_for_error > 0 and session.result is not none {
      <Key room_for_error={@setup.room_for_error}/>
    }
    <p class="note hint">"Drag a camera to move it, or one dancer onto another to swap them."</p>
  </section>
}

view Dancers(plan: Plan, at_risk: [Warning]) {
  live target: Size? = if @held is some(from) and from.piece is :dancer(_) {
    mark_under(from)
  } else {
    none
  }

  for at, dancer in plan.setup.dancers {
    <DancerMark
      plan={plan}
      at={at}
      label={@captions[at]}
      is_at_risk={at_risk.any(it => it.dancer == at)}
      class.lifted={@held?.piece == Piece.dancer(at)}
      class.target={@target == at}
      on.pointerdown={press(:dancer(at), plan.marks[at], event)}
    />
    if @held is some(from) and from.piece == Piece.dancer(at) {
      <circle
        class="ghost-dancer shirt-{dancer.id % 8}"
        cx={dragged_to(from).x}
        cy={dragged_to(from).y}
        r={plan.setup.shoulders / 2}
      />
    }
  }
}
