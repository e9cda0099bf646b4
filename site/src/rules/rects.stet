// Works out exactly how much of one rectangle some others cover.

// It holds the unit squares from `left` up to `right`, and from `bottom` up to `top`.
pub data Rect { left: Int, right: Int, bottom: Int, top: Int }

pub fn Rect.is_empty(self) -> Bool { @left >= @right or @bottom >= @top }

pub fn Rect.area(self) -> Int {
  if @is_empty() { 0 } else { (@right - @left) * (@top - @bottom) }
}

pub fn Rect.shared_with(self, other: Rect) -> Rect {
  Rect {
    left: max(@left, other.left),
    right: min(@right, other.right),
    bottom: max(@bottom, other.bottom),
    top: min(@top, other.top),
  }
}

pub fn Rect.overlaps(self, other: Rect) -> Bool { not @shared_with(other).is_empty() }

// A square that's under several covers is counted once.
pub fn covered_area(rect: Rect, covers: [Rect]) -> Int {
  claim result == covered_squares(rect, covers)
  claim 0 <= result <= rect.area()
  claim (result > 0) == covers.any(cover => rect.overlaps(cover))

  if covers.is_empty() {
    proof all_alike(rect, covers, false)
    return 0
  }

  shared = rect.shared_with(covers[0])
  others = covers[1..]
  if shared.is_empty() { return covered_area(rect, others) }

  // What the first cover leaves is four strips, which the others may still cover.
  to_left = Rect { ..rect, right: shared.left }
  to_right = Rect { ..rect, left: shared.right }
  below = Rect { ..shared, bottom: rect.bottom, top: shared.bottom }
  above = Rect { ..shared, bottom: shared.top, top: rect.top }

  proof cut_upright(rect, covers, shared.left)
  proof cut_upright(Rect { ..rect, left: shared.left }, covers, shared.right)
  proof cut_level(Rect { ..below, top: rect.top }, covers, shared.bottom)
  proof cut_level(Rect { ..shared, top: rect.top }, covers, shared.top)
  proof all_alike(shared, covers, true)
  proof first_misses(to_left, covers)
  proof first_misses(to_right, covers)
  proof first_misses(below, covers)
  proof first_misses(above, covers)

  shared.area()
    + covered_area(to_left, others)
    + covered_area(to_right, others)
    + covered_area(below, others)
    + covered_area(above, others)
}

// The plain meaning of a covered area: look at each unit square in turn, a column at a time.
pub spec fn covered_squares(rect: Rect, covers: [Rect]) -> Int {
  covered_in_columns(rect.left, rect.right, rect.bottom, rect.top, covers)
}

spec fn covered_in_columns(left: Int, right: Int, bottom: Int, top: Int, covers: [Rect]) -> Int {
  decreases right - left

  if left >= right { return 0 }
  covered_in_column(left, bottom, top, covers)
    + covered_in_columns(left + 1, right, bottom, top, covers)
}

spec fn covered_in_column(x: Int, bottom: Int, top: Int, covers: [Rect]) -> Int {
  decreases top - bottom

  if bottom >= top { return 0 }
  (if is_covered(x, bottom, covers) { 1 } else { 0 })
    + covered_in_column(x, bottom + 1, top, covers)
}

pub spec fn is_covered(x: Int, y: Int, covers: [Rect]) -> Bool {
  any cover in covers {
    cover.left <= x < cover.right and cover.bottom <= y < cover.top
  }
}

pub spec fn Rect.holds(self, other: Rect) -> Bool {
  @left <= other.left and other.right <= @right and @bottom <= other.bottom and other.top <= @top
}

// A larger rectangle has no less covered, if what was covered still is.
pub proof fn covered_grows(small: Rect, covers: [Rect], large: Rect, more: [Rect]) {
  require large.holds(small)
  require every x in small.left..small.right {
    every y in small.bottom..small.top {
      if is_covered(x, y, covers) { is_covered(x, y, more) }
    }
  }

  claim 0 <= covered_squares(small, covers) <= covered_squares(large, more)
  decreases large.right - large.left

  if large.left < large.right {
    rest = Rect { ..large, left: large.left + 1 }
    if small.left == large.left and small.left < small.right {
      column_grows(small.left, small.bottom, small.top, covers, large.bottom, large.top, more)
      covered_grows(Rect { ..small, left: small.left + 1 }, covers, rest, more)
    } else {
      covered_grows(Rect { ..small, left: max(small.left, rest.left) }, covers, rest, more)
    }
  }
}

proof fn column_grows(
  x: Int,
  bottom: Int,
  top: Int,
  covers: [Rect],
  lowest: Int,
  highest: Int,
  more: [Rect],
) {
  require lowest <= bottom and top <= highest
  require every y in bottom..top {
    if is_covered(x, y, covers) { is_covered(x, y, more) }
  }

  claim 0
    <= covered_in_column(x, bottom, top, covers)
    <= covered_in_column(x, lowest, highest, more)
  decreases highest - lowest

  if lowest < highest {
    column_grows(x, max(bottom, lowest + 1), top, covers, lowest + 1, highest, more)
  }
}

// The rest follow covered_area: a rectangle may be cut either way, a piece that's all alike is
// easy to count, and a cover that misses a piece can be dropped.
proof fn cut_upright(rect: Rect, covers: [Rect], x: Int) {
  require rect.left <= x <= rect.right
  claim covered_squares(rect, covers)
    == covered_in_columns(rect.left, x, rect.bottom, rect.top, covers)
      + covered_in_columns(x, rect.right, rect.bottom, rect.top, covers)
}

proof fn cut_level(rect: Rect, covers: [Rect], y: Int) {
  require rect.bottom <= y <= rect.top
  claim covered_squares(rect, covers)
    == covered_in_columns(rect.left, rect.right, rect.bottom, y, covers)
      + covered_in_columns(rect.left, rect.right, y, rect.top, covers)
}

proof fn all_alike(rect: Rect, covers: [Rect], is_hidden: Bool) {
  require every x in rect.left..rect.right {
    every y in rect.bottom..rect.top { is_covered(x, y, covers) == is_hidden }
  }

  claim covered_squares(rect, covers) == if is_hidden { rect.area() } else { 0 }
  decreases rect.right - rect.left

  if rect.left < rect.right {
    column_alike(rect.left, rect.bottom, rect.top, covers, is_hidden)
    all_alike(Rect { ..rect, left: rect.left + 1 }, covers, is_hidden)
  }
}

proof fn column_alike(x: Int, bottom: Int, top: Int, covers: [Rect], is_hidden: Bool) {
  require every y in bottom..top { is_covered(x, y, covers) == is_hidden }
  claim covered_in_column(x, bottom, top, covers)
    == if is_hidden { max(top - bottom, 0) } else { 0 }
}

proof fn first_misses(rect: Rect, covers: [Rect]) {
  require covers.size > 0 and not rect.overlaps(covers[0])
  claim covered_squares(rect, covers) == covered_squares(rect, covers[1..])
}
