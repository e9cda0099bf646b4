// How much of the floor is drawn, and the labels that have room in that.
import ../rules/labels { Label }
import ../rules/numbers { whole }
import ../rules/picture { spot_of }
import ../rules/plan { Plan }
import ../rules/setup { Setup }
import ../session
import ./floor_drags
import ./frame { Frame }

const aspect = 1.05

// Otherwise it's a close-up of the dancers.
pub var shows_room = true

pub fn show_room() { @shows_room = true }

pub fn show_close_up() { @shows_room = false }

// It stays as it was during a drag, or it would follow a camera and slide the floor out from under
// the pointer.
pub live frame = floor_drags.frame_at_press else frame_for(session.shown_setup)

pub live dancer_labels: List<Label?> = if session.result is some(plan) {
  labels.lay_out(plan, whole(@frame.left.round()), whole((@frame.left + @frame.width).round()))
} else {
  []
}

fn frame_for(setup: Setup) -> Frame {
  if not @shows_room and session.result is some(plan) { return close_up(plan) }

  (x, y) = (setup.stage.width / 2, setup.stage.depth / 2)
  spots = setup.cameras.map(camera => (Int(camera.offset), spot_of(camera, setup.stage).y))
  Frame.around(spots + [(-x, -y), (x, y)], aspect, 0.055)
}

// This leaves room round each mark for the dancer's name, and for a number that goes with it.
fn close_up(plan: Plan) -> Frame {
  room = plan.setup.shoulders + if plan.setup.room_for_error > 0 { 30 } else { 10 }
  corners =
    plan.marks.flat_map(mark => [(mark.x - room, mark.y - room), (mark.x + room, mark.y + room)])
  Frame.around(corners, aspect, 0.01)
}
