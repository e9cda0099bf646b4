// The two drags on the floor. A camera moves as it's dragged, by a draft that's kept at the drop. A
// dancer is only carried, and swaps with whoever they're dropped on.
import page
import extra/sortable/dragging { Point }
import ../drafts
import ../pressing
import ../rules/edits
import ../rules/marks { Mark }
import ../saving
import ./floor_frame
import ./floor_pointer { dancer_at, measure, point_at }
import ./frame { Frame }

// `offset` is from the pointer to the camera's middle. A dancer is carried by their middle, so that
// it's the pointer that chooses where they land.
type Piece = camera(at: Size, offset: Point) | dancer(at: Size)

// What was pressed last, and the floor's frame at the time.
data Grip { piece: Piece, frame: Frame }

var grip: Grip? = none

live drag = dragging.drag<Piece>(
  on.lift: follow(),
  on.follow: follow(),
  on.drop: put_down(),
  on.cancel: drafts.discard(),
)

// A piece is pressed first, and is lifted once that press has become a drag.
pub live is_pressed = @drag.is_pressed
pub live is_lifted = @lifted is not none

live lifted: Grip? = if @drag.is_lifted { @grip } else { none }
pub live frame_at_press: Frame? = @lifted?.frame

// The point of the floor that's under the pointer during a drag.
pub live pointer = point_at(@drag.pointer.x, @drag.pointer.y)

pub live carried_dancer: Size? = if @lifted?.piece is some(:dancer(at)) { at } else { none }
pub live dancer_to_swap: Size? = if @carried_dancer is none { none } else { dancer_at(@pointer) }

pub fn press_camera(at: Size, spot: Mark, event: PointerEvent) {
  measure()
  pressed = point_at(event.client_x, event.client_y)
  grab(:camera(at, Point { x: F64(spot.x) - pressed.x, y: F64(spot.y) - pressed.y }), event)
}

// Two rooms for error may overlap, so this doesn't go by who is drawn on top.
pub fn press_dancer(on_top: Size, event: PointerEvent) {
  measure()
  grab(:dancer(dancer_at(point_at(event.client_x, event.client_y)) else on_top), event)
}

fn grab(piece: Piece, event: PointerEvent) {
  if @drag.begin(piece, event.handle, on_handle: true) {
    @grip = Grip { piece, frame: floor_frame.frame }
  }
}

fn follow() {
  measure()
  if @grip?.piece is some(:camera(at, offset)) {
    drafts.show(:camera(at, @pointer.x + offset.x, @pointer.y + offset.y))
  }
}

fn put_down() {
  measure()
  from = @grip else return
  match from.piece {
    :camera(_, _) => drafts.keep()
    :dancer(at) => if dancer_at(@pointer) is some(other) {
      saving.change(it => edits.swap_dancers(edit it, at, other))
    }
  }
}

// A scroll moves the floor under a pointer that's still.
task follow_floor {
  run while @drag.is_lifted

  await page.watch_rect(floor_pointer.selector, _ => follow())
}

task cancel_at_escape {
  run while @drag.is_lifted

  await Window.wait_for_key("Escape")
  @drag.stop()
  pressing.call_off()
  drafts.discard()
}
