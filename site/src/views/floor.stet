// The floor from above, with the audience at the bottom. Cameras and dancers can be dragged on it.
import page
import extra/sortable/dragging { Point }
import ../drafts
import ../pressing
import ../rules/edits
import ../rules/labels { Label }
import ../rules/marks { Mark }
import ../rules/picture { spot_of }
import ../rules/plan { Plan }
import ../rules/report { Report }
import ../rules/setup { Setup }
import ../saving
import ../session
import ./floor_parts { Boards, CameraMark, DancerMark, Key, SightLines }
import ./frame { Frame }

const aspect = 1.05

type Piece = camera(Size) | dancer(Size)

// How things were when a piece was pressed. The frame stays as it was until the drop, or it would
// follow a camera and slide the floor out from under the pointer. So does the height of the verdict
// above it, whose words change during a drag. `offset` is from the pointer to the piece's middle.
data Grip { piece: Piece, offset: Point, frame: Frame, verdict_height: F64? }

var shows_room = true
var grip: Grip? = none

// Where the floor is in the window, as of the latest press or move.
var drawn = page.Rect { x: 0.0, y: 0.0, width: 1.0, height: 1.0 }

live drag = dragging.drag<Piece>(
  on.lift: follow(),
  on.follow: follow(),
  on.drop: put_down(),
  on.cancel: drafts.discard(),
)

live held: Grip? = if @drag.is_lifted { @grip } else { none }
live frame = @held?.frame else frame_for(session.shown_setup)

live captions: List<Label?> = if session.result is some(plan) {
  labels.lay_out(plan, whole(@frame.left), whole(@frame.left + @frame.width))
} else {
  []
}

pub live verdict_height: F64? = @held?.verdict_height

// A scroll moves the floor under a pointer that's still.
task follow_floor {
  run while @drag.is_lifted

  await page.watch_rect("#floor-plan", _ => follow())
}

task cancel_at_escape {
  run while @drag.is_lifted

  await Window.wait_for_key("Escape")
  @drag.stop()
  pressing.call_off()
  drafts.discard()
}

fn whole(length: F64) -> Int {
  length.round().to_int() else panic("a length isn't a number")
}

fn frame_for(setup: Setup) -> Frame {
  if not @shows_room and session.result is some(plan) { return close_up(plan) }

  (x, y) = (setup.stage.width / 2, setup.stage.depth / 2)
  spots = setup.cameras.map(camera => (Int(camera.offset), spot_of(camera, setup.stage).y))
  Frame.around(spots + [(-x, -y), (x, y)], aspect, 0.055)
}

// This leaves room round each mark for the dancer's name, and for a number that goes with it.
fn close_up(plan: Plan) -> Frame {
  room = plan.setup.shoulders + if plan.setup.room_for_error > 0 { 30 } else { 10 }
  corners =
    plan.marks.flat_map(mark => [(mark.x - room, mark.y - room), (mark.x + room, mark.y + room)])
  Frame.around(corners, aspect, 0.01)
}

fn measure() {
  @drawn = page.rect("#floor-plan") else panic("the floor is always drawn")
}

// The point of the floor that's at this place in the window.
fn floor_at(x: F64, y: F64) -> Point {
  scale = @frame.width / @drawn.width
  Point { x: @frame.left + (x - @drawn.x) * scale, y: @frame.top + (y - @drawn.y) * scale }
}

fn dancer_at(point: Point) -> Size? {
  labels.dancer_at(try session.result, @captions, Mark { x: whole(point.x), y: whole(point.y) })
}

fn press_camera(at: Size, spot: Mark, event: PointerEvent) {
  measure()
  pressed = floor_at(event.client_x, event.client_y)
  grab(:camera(at), Point { x: F64(spot.x) - pressed.x, y: F64(spot.y) - pressed.y }, event)
}

// Two rooms for error may overlap, so this doesn't go by who is drawn on top. A dancer is carried
// by their middle, so that it's the pointer that chooses where they land.
fn press_dancer(on_top: Size, event: PointerEvent) {
  measure()
  at = dancer_at(floor_at(event.client_x, event.client_y)) else on_top
  grab(:dancer(at), Point { x: 0.0, y: 0.0 }, event)
}

fn grab(piece: Piece, offset: Point, event: PointerEvent) {
  if @drag.begin(piece, event.handle, on_handle: true) {
    @grip = Grip { piece, offset, frame: @frame, verdict_height: page.rect(".verdict")?.height }
  }
}

// Where on the floor the piece has been dragged to.
fn dragged_to(from: Grip) -> Point {
  under = floor_at(@drag.pointer.x, @drag.pointer.y)
  Point { x: under.x + from.offset.x, y: under.y + from.offset.y }
}

fn follow() {
  measure()
  from = @grip else return
  :camera(at) = from.piece else return
  point = dragged_to(from)
  drafts.show(:camera(at, point.x, point.y))
}

fn put_down() {
  measure()
  from = @grip else return
  match from.piece {
    :camera(_) => drafts.keep()
    :dancer(at) => if dancer_at(dragged_to(from)) is some(other) {
      saving.change(it => edits.swap_dancers(edit it, at, other))
    }
  }
}

pub view Floor() {
  live setup = session.shown_setup

  <section class="panel floor" aria-label="Floor">
    <header>
      <h2>"Floor"</h2>
      <div class="segmented">
        <button class="small" aria-pressed={@shows_room} on.click={@shows_room = true}>
          "Room"
        </button>
        <button class="small" aria-pressed={not @shows_room} on.click={@shows_room = false}>
          "Close-up"
        </button>
      </div>
    </header>
    <svg
      id="floor-plan"
      viewBox={@frame.view_box()}
      role="img"
      aria-label="Floor plan"
      class.gripped={@drag.is_pressed}
      class.spills={@shows_room and @held is not none}
      on.touchmove={if @drag.is_pressed { event.prevent_default() }}
    >
      <Boards stage={@setup.stage} frame={@frame}/>
      if session.report is some(report) { <SightLines report={report}/> }
      for at, camera in @setup.cameras key at {
        spot = spot_of(camera, @setup.stage)
        <CameraMark
          at={at}
          spot={spot}
          pixel={@frame.pixel()}
          on.pointerdown={press_camera(at, spot, event)}
        />
      }
      // In a large room a camera is drawn far larger than life, so the dancers go over it.
      if session.report is some(report) { <Dancers report={report}/> }
    </svg>
    if @setup.room_for_error > 0 and session.result is not none {
      <Key room_for_error={@setup.room_for_error}/>
    }
    <p class="note hint">"Drag a camera to move it, or one dancer onto another to swap them."</p>
  </section>
}

view Dancers(report: Report) {
  live target: Size? = if @held is some(from) and from.piece is :dancer(_) {
    dancer_at(dragged_to(from))
  } else {
    none
  }

  plan = report.plan

  for at, dancer in plan.setup.dancers {
    <DancerMark
      report={report}
      at={at}
      label={@captions[at]}
      class.lifted={@held?.piece == Piece.dancer(at)}
      class.target={@target == at}
      on.pointerdown={press_dancer(at, event)}
    />
  }
  if @held is some(from)
      and from.piece is :dancer(at)
      and plan.setup.dancers.get(at) is some(dancer) {
    <circle
      class="ghost-dancer shirt-{dancer.id % 8}"
      cx={dragged_to(from).x}
      cy={dragged_to(from).y}
      r={plan.setup.shoulders / 2}
    />
  }
}
