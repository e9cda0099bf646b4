// Where a dancer may stand.
import ./setup { Rounding, Setup, Stage }

// A place on the floor, in centimeters from center stage. `x` grows to the audience's right, which
// is stage left, and `y` grows toward the audience.
pub data Mark { x: Int, y: Int }

pub fn Mark.squared_distance(self, other: Mark) -> Int {
  (@x - other.x) * (@x - other.x) + (@y - other.y) * (@y - other.y)
}

// From side to side, a half goes away from the center line, so that the two sides still match. From
// front to back, it goes downstage.
pub fn Mark.rounded_to(self, rounding: Rounding) -> Mark {
  claim is_rounded_from(result, self, rounding)

  aside = nearest_multiple(@x.abs(), rounding)
  Mark { x: if @x < 0 { -aside } else { aside }, y: nearest_multiple(@y, rounding) }
}

pub spec fn is_on_grid(mark: Mark, rounding: Int) -> Bool {
  rounding > 0 and mark.x % rounding == 0 and mark.y % rounding == 0
}

// Each measurement is a multiple that's at most half a rounding away. If it's just half, it's the
// one that's further from the center line, or further downstage.
pub spec fn is_rounded_from(taped: Mark, exact: Mark, rounding: Int) -> Bool {
  (aside, ahead) = (2 * (taped.x - exact.x).abs(), 2 * (taped.y - exact.y).abs())
  is_on_grid(taped, rounding)
    and (aside < rounding or (aside == rounding and taped.x.abs() > exact.x.abs()))
    and (ahead < rounding or (ahead == rounding and taped.y > exact.y))
}

// Rounding never makes a formation lopsided.
pub proof fn mirrored_marks_still_match(mark: Mark, mirrored: Mark, rounding: Rounding) {
  require mirrored.x == -mark.x and mirrored.y == mark.y
  claim mirrored.rounded_to(rounding).x == -mark.rounded_to(rounding).x
  claim mirrored.rounded_to(rounding).y == mark.rounded_to(rounding).y
}

// A half goes up.
fn nearest_multiple(length: Int, rounding: Rounding) -> Int {
  (length + rounding / 2).floor_div(rounding) * rounding
}

// The rule for marks. Each dancer has one, their shoulders are inside the stage whichever way they
// turn, and every two are the chosen distance apart, with room for their shoulders too.
pub spec fn are_legal(setup: Setup, marks: [Mark]) -> Bool {
  marks.size == setup.dancers.size
    and (every mark in marks {
      2 * mark.x.abs() + setup.shoulders <= setup.stage.width
        and 2 * mark.y.abs() + setup.shoulders <= setup.stage.depth
    })
    and are_all_apart(marks, setup.min_distance)
    and are_all_apart(marks, setup.shoulders)
}

pub spec fn are_all_apart(marks: [Mark], distance: Int) -> Bool {
  every later in 0..marks.size {
    every earlier in 0..later { are_apart(marks[earlier], marks[later], distance) }
  }
}

pub spec fn are_apart(a: Mark, b: Mark, distance: Int) -> Bool {
  (a.x - b.x) * (a.x - b.x) + (a.y - b.y) * (a.y - b.y) >= distance * distance
}

// A chosen distance that's less than the shoulders' width would let two dancers collide.
pub fn least_distance(setup: Setup) -> Int { max(setup.min_distance, setup.shoulders) }

pub fn fit(setup: Setup, marks: [Mark]) -> Bool {
  claim result == are_legal(setup, marks)

  marks.size == setup.dancers.size
    and are_on_stage(setup, marks)
    and keep_apart(marks, least_distance(setup))
}

fn are_on_stage(setup: Setup, marks: [Mark]) -> Bool {
  marks.all(mark => is_on_stage(mark, setup.stage, setup.shoulders))
}

fn is_on_stage(mark: Mark, stage: Stage, shoulders: Int) -> Bool {
  mark.x.abs() <= (stage.width - shoulders) / 2 and mark.y.abs() <= (stage.depth - shoulders) / 2
}

fn keep_apart(marks: [Mark], distance: Int) -> Bool {
  claim result == are_all_apart(marks, distance)

  for later in 0..marks.size {
    for earlier in 0..later {
      if marks[earlier].squared_distance(marks[later]) < distance * distance { return false }
    }
  }

  true
}

// The size of the smallest rectangle that holds some marks.
pub data Footprint { width: Int, depth: Int }

pub fn footprint(marks: [Mark]) -> Footprint {
  claim if not marks.is_empty() {
    is_width(result.width, marks) and is_depth(result.depth, marks)
  }

  Footprint { width: span(marks.map(mark => mark.x)), depth: span(marks.map(mark => mark.y)) }
}

// No two marks are further apart from side to side than this, and some two are just so far.
pub spec fn is_width(width: Int, marks: [Mark]) -> Bool {
  (every a in marks {
    every b in marks { b.x - a.x <= width }
  })
    and (any a in marks {
      any b in marks { b.x - a.x == width }
    })
}

// The same, from front to back.
pub spec fn is_depth(depth: Int, marks: [Mark]) -> Bool {
  (every a in marks {
    every b in marks { b.y - a.y <= depth }
  })
    and (any a in marks {
      any b in marks { b.y - a.y == depth }
    })
}

fn span(numbers: [Int]) -> Int {
  claim every low in numbers {
    every high in numbers { high - low <= result }
  }

  claim numbers.is_empty() or any low in numbers { numbers.has(low + result) }

  (numbers.max() else 0) - (numbers.min() else 0)
}
