// The labels under the dancers' circles on the floor, in centimeters from center stage. One that's
// short of room shrinks, is then cut short, and at last is left out.
import unicode
import ./marks { Mark }
import ./plan { Plan }
import ./setup { Setup }
import ./wording { dancer_name, has_name }

const usual_size = 23
const least_size = 14

// Widths of text are in hundredths of its size, and half of a label goes to each side of its mark.
// So text takes up `size * width / halved_hundredths` centimeters on each side.
const halved_hundredths = 2 * 100

// The gap between two labels, as a width of text.
const gap_width = 70

// A piece of the floor. It isn't a picture's Rect, since using those here too made a browser's
// search take nearly twice as long.
pub data Patch { back: Int, front: Int, left: Int, right: Int }

fn Patch.overlaps(self, other: Patch) -> Bool {
  max(@left, other.left) < min(@right, other.right)
    and max(@back, other.back) < min(@front, other.front)
}

// None of a label is drawn outside its box.
pub data Label { has_number: Bool, name: Text, size: Int, box: Patch }

// The square that holds a dancer's shoulders, and any number that's on them.
fn circle_box(plan: Plan, at: Size) -> Patch {
  spec middle = plan.marks[at]
  claim 2 * min(middle.x - result.left, result.right - middle.x) >= plan.setup.shoulders
  claim 2 * min(middle.y - result.back, result.front - middle.y) >= plan.setup.shoulders

  (mark, radius) = (plan.marks[at], plan.setup.shoulders.ceil_div(2))
  Patch {
    left: mark.x - radius,
    right: mark.x + radius,
    back: mark.y - radius,
    front: mark.y + radius,
  }
}

// No label lies over any dancer's circle, or over another label.
spec fn are_apart(labels: [Label?], plan: Plan) -> Bool {
  every at in 0..labels.size {
    if labels[at] is some(label) {
      (every other in 0..plan.marks.size { not label.box.overlaps(circle_box(plan, other)) })
        and every earlier in 0..at {
          if labels[earlier] is some(next) { not label.box.overlaps(next.box) }
        }
    }
  }
}

// Each dancer's label, if it has room. `left` and `right` are the edges of the drawing.
pub fn lay_out(plan: Plan, left: Int, right: Int) -> List<Label?> {
  claim result.size == plan.marks.size
  claim are_apart(result, plan)

  circles = List.filled_by(plan.marks.size, at => circle_box(plan, at))
  widths = List.filled_by(plan.marks.size, at => full_width(plan.setup, at))
  var kept = List<Label?>()
  for at, mark in plan.marks {
    leeway = min(share_of_line(plan, at, widths), min(mark.x - left, right - mark.x))
    proposed = propose(plan, at, circles, leeway)
    kept.push(
      if proposed is some(label) and is_free(label.box, circles, kept) { proposed } else { none }
    )
  }

  kept
}

fn is_free(box: Patch, circles: [Patch], labels: [Label?]) -> Bool {
  not circles.any(circle => box.overlaps(circle))
    and not labels.any(it => it is some(label) and box.overlaps(label.box))
}

// Who a press or a drop at this point means. That's the owner of the circle or the label that's
// there, or else the nearest dancer within a shoulders' width.
pub fn dancer_at(plan: Plan, labels: [Label?], point: Mark) -> Size? {
  require labels.size == plan.marks.size
  claim if result is some(found) { found < plan.marks.size }

  // On anyone's circle, it's the dancer whose mark is nearest, whatever else is drawn there.
  claim every mark in plan.marks {
    if is_on_circle(plan.setup, mark.squared_distance(point)) {
      result is some(found)
        and plan.marks[found].squared_distance(point) <= mark.squared_distance(point)
    }
  }

  distances = plan.marks.map(mark => mark.squared_distance(point))
  least = try distances.min()
  if is_on_circle(plan.setup, least) { return distances.find(least) }
  dot = Patch { left: point.x, right: point.x + 1, back: point.y, front: point.y + 1 }
  if labels.find_where(it => it is some(label) and label.box.overlaps(dot)) is some(at) {
    return at
  }

  if least <= Int(plan.setup.shoulders) * plan.setup.shoulders {
    distances.find(least)
  } else {
    none
  }
}

// A dancer's circle is their shoulders, or their room for error if that's larger.
fn is_on_circle(setup: Setup, squared_distance: Int) -> Bool {
  width: Int = max(setup.shoulders, 2 * setup.room_for_error)
  4 * squared_distance <= width * width
}

// The largest label that goes no further than `leeway` to each side, and stays off the circles.
fn propose(plan: Plan, at: Size, circles: [Patch], leeway: Int) -> Label? {
  (setup, x) = (plan.setup, plan.marks[at].x)
  for size in reverse least_size..=usual_size {
    back = circles[at].front + 2
    line = Patch { left: x - leeway, right: x + leeway, back, front: back + line_height(size) }
    room = circles.filter(it => it.overlaps(line)).map(it => max(it.left - x, x - it.right)).min()
      else leeway
    width = halved_hundredths * room / size
    fitting = name_within(setup, at, width - gap_width - number_width(setup, at)) else continue
    if fitting != dancer_name(setup, at) and size > least_size { continue }

    // The box has some slack for a wider font.
    half = min(room, size * full_width(setup, at) / halved_hundredths + size)
    box = Patch { ..line, left: x - half, right: x + half }
    return Label { has_number: has_number(setup, at), name: fitting, size, box }
  }

  none
}

fn line_height(size: Int) -> Int { (size * 6).ceil_div(5) }

// How far a label may go to each side. Two on one line split the distance between them by their
// widths, but a long one can't have a short one cut for its sake.
fn share_of_line(plan: Plan, at: Size, widths: [Int]) -> Int {
  var share = usual_size * widths[at]
  for other, mark in plan.marks {
    if other == at or (mark.y - plan.marks[at].y).abs() >= line_height(usual_size) { continue }
    apart = (mark.x - plan.marks[at].x).abs()
    own = min(apart / 2, (least_size * widths[at]).ceil_div(halved_hundredths))
    theirs = min(apart / 2, (least_size * widths[other]).ceil_div(halved_hundredths))
    share =
      min(share, (apart * widths[at] / (widths[at] + widths[other])).clamp(own, apart - theirs))
  }

  share
}

// As much of the name as there's room for. "Dancer 12" isn't cut, since it would be someone else's.
fn name_within(setup: Setup, at: Size, width: Int) -> Text? {
  name = dancer_name(setup, at)
  if text_width(name) <= width { return name }
  if not has_name(setup, at) { return none }
  var kept = ""
  for letter in name.chars {
    if text_width("{kept}{letter}…") > width { break }
    kept.push_char(letter)
  }

  if kept.is_empty() { none } else { "{unicode.trim(kept)}…" }
}

// A number on the mark would cover a small room for error, so there it goes with the name.
fn has_number(setup: Setup, at: Size) -> Bool { setup.room_for_error > 0 and has_name(setup, at) }

fn number_width(setup: Setup, at: Size) -> Int {
  if has_number(setup, at) { text_width("{at + 1} ") } else { 0 }
}

fn full_width(setup: Setup, at: Size) -> Int {
  number_width(setup, at) + text_width(dancer_name(setup, at)) + gap_width
}

// This is an estimate. A letter of three bytes, as in Korean, is as wide as it's tall, and one of
// four is usually an emoji.
fn text_width(text: Str) -> Int {
  var width = 0
  for letter in text.chars {
    width += match letter {
      ' ' | 'f' | 'i' | 'j' | 'l' | 'r' | 't' | 'I' => 32
      'm' | 'w' | 'M' | 'W' => 92
      'A'..='Z' => 72
      else => [57, 68, 100, 128][letter.utf8_size() - 1]
    }
  }

  width
}
