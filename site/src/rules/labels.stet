// The labels under the dancers' circles on the floor, in centimeters from center stage. One that's
// short of room shrinks, is then cut short, and at last is left out.
import unicode
import ./marks { Mark }
import ./plan { Plan }
import ./rects { Rect }
import ./setup { Setup }
import ./tags
import ./wording { dancer_name, needs_number }

const usual_size = 23
const least_size = 14

// Widths of text are in hundredths of its size. This is the gap between two labels.
const gap_width = 70

// None of a label is drawn outside its box, whose `bottom` is the side that's next to its circle.
pub data Label { has_number: Bool, name: Text, size: Int, box: Rect }

// The square that holds a dancer's shoulders, and any number that's on them.
pub fn circle_box(plan: Plan, at: Size) -> Rect {
  (mark, radius) = (plan.marks[at], plan.setup.shoulders.ceil_div(2))
  Rect {
    left: mark.x - radius,
    right: mark.x + radius,
    bottom: mark.y - radius,
    top: mark.y + radius,
  }
}

// Each dancer's label, if it has room. `left` and `right` are the edges of the drawing.
pub fn lay_out(plan: Plan, left: Int, right: Int) -> List<Label?> {
  claim result.size == plan.marks.size

  // No label lies over any dancer's circle, or over another label.
  claim every at in 0..result.size {
    every other in 0..result.size {
      if result[at] is some(label) {
        not label.box.overlaps(circle_box(plan, other))
          and not (other != at and result[other] is some(next) and label.box.overlaps(next.box))
      }
    }
  }

  circles = List.filled_by(plan.marks.size, at => circle_box(plan, at))
  widths = List.filled_by(plan.marks.size, at => whole_width(plan.setup, at))
  proposed = List.filled_by(plan.marks.size, at => {
    x = plan.marks[at].x
    propose(plan, at, circles, min(share_of_line(plan, at, widths), min(x - left, right - x)))
  })

  nowhere = Rect { left: 0, right: 0, bottom: 0, top: 0 }
  is_kept = tags.with_room(proposed.map(label => label?.box else nowhere), circles)
  List.filled_by(proposed.size, at => if is_kept[at] { proposed[at] } else { none })
}

// Who a press or a drop at this point means. That's the owner of the circle or the label that's
// there, or else the nearest dancer within a shoulders' width.
pub fn dancer_at(plan: Plan, labels: [Label?], point: Mark) -> Size? {
  require labels.size == plan.marks.size
  claim if result is some(found) { found < plan.marks.size }

  // On anyone's circle, it's the dancer whose mark is nearest, whatever else is drawn there.
  claim every mark in plan.marks {
    if is_on_circle(plan.setup, mark.squared_distance(point)) {
      result is some(found)
        and plan.marks[found].squared_distance(point) <= mark.squared_distance(point)
    }
  }

  distances = plan.marks.map(mark => mark.squared_distance(point))
  least = try distances.min()
  if is_on_circle(plan.setup, least) { return distances.find(least) }
  dot = Rect { left: point.x, right: point.x + 1, bottom: point.y, top: point.y + 1 }
  if labels.find_where(it => it is some(label) and label.box.overlaps(dot)) is some(at) {
    return at
  }

  if least <= Int(plan.setup.shoulders) * plan.setup.shoulders {
    distances.find(least)
  } else {
    none
  }
}

// A dancer's circle is their shoulders, or their room for error if that's larger.
fn is_on_circle(setup: Setup, squared_distance: Int) -> Bool {
  width: Int = max(setup.shoulders, 2 * setup.room_for_error)
  4 * squared_distance <= width * width
}

// The largest label that goes no further than `reach` to each side, and stays off the circles.
fn propose(plan: Plan, at: Size, circles: [Rect], reach: Int) -> Label? {
  (setup, x) = (plan.setup, plan.marks[at].x)
  for size in reverse least_size..=usual_size {
    bottom = circles[at].top + 2
    line = Rect { left: x - reach, right: x + reach, bottom, top: bottom + line_height(size) }
    room = circles.filter(it => it.overlaps(line)).map(it => max(it.left - x, x - it.right)).min()
      else reach
    fitting =
      name_within(setup, at, 200 * room / size - gap_width - number_width(setup, at)) else continue
    if fitting != dancer_name(setup, at) and size > least_size { continue }

    // The box has some slack for a wider font.
    half = min(room, size * whole_width(setup, at) / 200 + size)
    box = Rect { ..line, left: x - half, right: x + half }
    return Label { has_number: has_number(setup, at), name: fitting, size, box }
  }

  none
}

fn line_height(size: Int) -> Int { (size * 6).ceil_div(5) }

// How far a label may go to each side. Two on one line split the distance between them by their
// widths, but a long one can't have a short one cut for its sake.
fn share_of_line(plan: Plan, at: Size, widths: [Int]) -> Int {
  var share = usual_size * widths[at]
  for other, mark in plan.marks {
    if other == at or (mark.y - plan.marks[at].y).abs() >= line_height(usual_size) { continue }
    apart = (mark.x - plan.marks[at].x).abs()
    own = min(apart / 2, (least_size * widths[at]).ceil_div(200))
    theirs = min(apart / 2, (least_size * widths[other]).ceil_div(200))
    share =
      min(share, (apart * widths[at] / (widths[at] + widths[other])).clamp(own, apart - theirs))
  }

  share
}

// As much of the name as there's room for. "Dancer 12" isn't cut, since it would be someone else's.
fn name_within(setup: Setup, at: Size, width: Int) -> Text? {
  name = dancer_name(setup, at)
  if text_width(name) <= width { return name }
  if not needs_number(setup, at) { return none }
  var kept = ""
  for letter in name.chars {
    if text_width("{kept}{letter}…") > width { break }
    kept.push_char(letter)
  }

  if kept.is_empty() { none } else { "{unicode.trim(kept)}…" }
}

// A number on the mark would cover a small room for error, so there it goes with the name.
fn has_number(setup: Setup, at: Size) -> Bool {
  setup.room_for_error > 0 and needs_number(setup, at)
}

fn number_width(setup: Setup, at: Size) -> Int {
  if has_number(setup, at) { text_width("{at + 1} ") } else { 0 }
}

fn whole_width(setup: Setup, at: Size) -> Int {
  number_width(setup, at) + text_width(dancer_name(setup, at)) + gap_width
}

// This is an estimate. A letter of three bytes, as in Korean, is as wide as it's tall, and one of
// four is usually an emoji.
fn text_width(text: Str) -> Int {
  var width = 0
  for letter in text.chars {
    width += match letter {
      ' ' | 'f' | 'i' | 'j' | 'l' | 'r' | 't' | 'I' => 32
      'm' | 'w' | 'M' | 'W' => 92
      'A'..='Z' => 72
      else => [57, 68, 100, 128][letter.utf8_size() - 1]
    }
  }

  width
}
