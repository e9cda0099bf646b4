// Turns a shape and a spacing into marks. No shape is trusted: marks.fit judges the result.
import ./marks { Mark, is_rounded_from }
import ./numbers { whole }
import ./setup { Setup, Spacing }

// A place in a shape, before it has a size. `half_steps` goes across, so that a row can stand in
// the windows of the one in front. The front row is 0.
data Slot { row: Int, half_steps: Int }

data Point { x: F64, y: F64 }

// The marks as they're taped. Rounding them here means that nothing is judged on other marks than
// those that are listed.
pub fn lay_out(setup: Setup, spacing: Spacing) -> List<Mark> {
  spec exact = unrounded(setup, spacing)
  claim result.size == exact.size
  claim every at, mark in result { is_rounded_from(mark, exact[at], setup.rounding) }
  claim if setup.rounding == 1 { result == exact }

  unrounded(setup, spacing).map(mark => mark.rounded_to(setup.rounding))
}

// The formation in whole centimeters, centered on center stage.
pub fn unrounded(setup: Setup, spacing: Spacing) -> List<Mark> {
  places = numbered_slots(setup)
  if setup.shape is :arc { return centered(bent(places, spacing, setup.curve)) }

  centered(places.map(slot => Point {
    x: F64(slot.half_steps * spacing.across) / 2.0,
    y: F64(-slot.row * spacing.back),
  }))
}

// A lone dancer is on the same mark whatever the spacing is.
pub fn has_steps(setup: Setup) -> Bool { setup.dancers.size > 1 }

// A single row or arc looks the same whatever the step back is.
pub fn has_depth(setup: Setup) -> Bool { slots(setup).any(slot => slot.row > 0) }

// Each mark's turn, if they're filled from the front. That's a row at a time, and an arc from its
// ends, which are nearest to the audience.
pub fn turns_from_front(setup: Setup) -> List<Int> {
  claim is_permutation(result, range_list(0, setup.dancers.size))

  places = numbered_slots(setup)
  (leftmost, rightmost) = ends(places)
  positions = List.filled_by(setup.dancers.size, at => Int(at))
  front_first = positions.sorted_by(at => {
    from_middle = (2 * places[at].half_steps - leftmost - rightmost).abs()
    (places[at].row, if setup.shape is :arc { -from_middle } else { 0 })
  })

  positions.sorted_by(turn => front_first[turn])
}

// The marks are numbered a row at a time from the front, and in each row from the middle outward.
fn numbered_slots(setup: Setup) -> List<Slot> {
  slots(setup).sorted_by(slot => (slot.row, slot.half_steps.abs(), slot.half_steps))
}

fn ends(places: [Slot]) -> (Int, Int) {
  half_steps = places.map(slot => slot.half_steps)
  (half_steps.min() else 0, half_steps.max() else 0)
}

fn slots(setup: Setup) -> List<Slot> {
  count = setup.dancers.size
  match setup.shape {
    :rows | :arc => staggered(row_sizes(count, setup.rows))
    :wedge => line(count).map(half_steps => Slot { row: half_steps.abs() / 2, half_steps })
    :open_wedge => line(count)
      .map(half_steps => Slot { row: (count - 1) / 2 - half_steps.abs() / 2, half_steps })
  }
}

// The places in a centered row, in half steps.
fn line(count: Size) -> List<Int> { List.filled_by(count, at => 2 * at - (count - 1)) }

// Spare dancers go to every other row where they can, since rows that differ by one dancer stand in
// each other's windows and stay symmetrical.
fn row_sizes(count: Size, wanted_rows: Size) -> List<Size> {
  rows = min(count, wanted_rows)
  spare = count % rows
  longer_rows: List<Int> = match (rows, spare) {
    (3, 2) => [0, 2]
    (4, _) => [3, 1, 2][..spare]
    else => [1, 0][..spare]
  }

  List.filled_by(rows, row => count / rows + if longer_rows.has(row) { 1 } else { 0 })
}

// A row that would stand right behind the one in front moves over by half a step.
fn staggered(sizes: [Size]) -> List<Slot> {
  var places = List<Slot>()
  for row, size in sizes {
    shift = (size + sizes[0] + row) % 2
    places.append(line(size).map(half_steps => Slot { row, half_steps: half_steps + shift }))
  }

  places
}

// Wraps the rows round a point in the audience. The front arc's dancers are one step apart.
fn bent(places: [Slot], spacing: Spacing, curve: Int) -> List<Point> {
  (leftmost, rightmost) = ends(places)
  half_step_angle = F64(curve).to_radians() / F64(max(rightmost - leftmost, 2))
  front_radius = F64(spacing.across) / (2.0 * half_step_angle.sin())

  places.map(slot => {
    radius = front_radius + F64(slot.row * spacing.back)
    angle = half_step_angle * (F64(slot.half_steps) - F64(leftmost + rightmost) / 2.0)
    Point { x: radius * angle.sin(), y: -radius * angle.cos() }
  })
}

// Across, a half is rounded outward so that the two sides match. From front to back it always goes
// the same way, so that every step back is the same.
fn centered(points: [Point]) -> List<Mark> {
  center_x = middle(points.map(point => point.x))
  center_y = middle(points.map(point => point.y))
  points.map(point => Mark {
    x: whole((point.x - center_x).round()),
    y: whole((point.y - center_y).round_half_ceiling()),
  })
}

fn middle(numbers: [F64]) -> F64 { ((numbers.min() else 0.0) + (numbers.max() else 0.0)) / 2.0 }
