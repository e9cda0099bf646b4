// Turns a place in the window into a point of the floor, and that into a dancer.
import page
import extra/sortable/dragging { Point }
import ../rules/labels
import ../rules/marks { Mark }
import ../rules/numbers { whole }
import ../session
import ./floor_frame

pub const selector = "#floor-plan"

// Where the floor is in the window, as of the latest `measure`.
var drawn = page.Rect { x: 0.0, y: 0.0, width: 1.0, height: 1.0 }

// The page may have scrolled, so each press, move and drop begins with this.
pub fn measure() {
  @drawn = page.rect(selector) else panic("the floor is always drawn")
}

pub fn point_at(x: F64, y: F64) -> Point {
  frame = floor_frame.frame
  scale = frame.width / @drawn.width
  Point { x: frame.left + (x - @drawn.x) * scale, y: frame.top + (y - @drawn.y) * scale }
}

pub fn dancer_at(point: Point) -> Size? {
  place = Mark { x: whole(point.x.round()), y: whole(point.y.round()) }
  labels.dancer_at(try session.result, floor_frame.dancer_labels, place)
}
