import ./setup { Shape, Stage, example }

fn misfit(setup: Setup) -> Misfit? { Misfit.of(Survey(setup)) }

// A wedge of eleven is five steps deep, and 600 less the shoulders leaves 558, or 111 for each.
test "a least step back that's too long is named, with the longest that would do" {
  wedge = Setup { ..example(), shape: :wedge }
  expect misfit(Setup { ..wedge, least_back: each(111, 120, 300) })
    is some(:step_back_too_long(Spacing { back: 110, .. }))
  expect misfit(Setup { ..wedge, least_back: 110 }) is none
}

// Ten steps of 91 and the shoulders take 952, and ten of 95 take 992.
test "a step that would fit, but isn't tried, is named" {
  row = Setup { ..example(), shape: :rows, rows: 1, min_distance: 91 }
  expect misfit(Setup { ..row, stage: Stage { width: 951, depth: 600 } }) is some(:no_room)
  expect misfit(Setup { ..row, stage: Stage { width: each(952, 960, 991), depth: 600 } })
    is some(:between_steps(Spacing { across: 91, .. }))
  expect misfit(Setup { ..row, stage: Stage { width: 992, depth: 600 } }) is none
}

// There's room for 48 across and 64 back, and that diagonal is exactly 80.
test "both steps may be between those that are tried" {
  wedge = Setup { ..example(), shape: :wedge, stage: Stage { width: 522, depth: 362 } }
  expect misfit(wedge) == Misfit.between_steps(Spacing { across: 48, back: 64 })
}

// Two chords of 81 that turn 60 degrees each are 140 wide, and two of 85 are 147.
test "an arc may fit between the steps too" {
  arc = Setup { ..example(), dancers: example().dancers[..3], rows: 1, curve: 120, shoulders: 60 }
  expect misfit(Setup { ..arc, stage: Stage { width: 200, depth: 600 } })
    is some(:between_steps(Spacing { across: 81, .. }))
}

// The smallest stage and the longest least distance that this spacing fits, if it fits any.
fn cut_to_fit(start: Setup, spacing: Spacing) -> Setup? {
  places = shapes.lay_out(start, spacing)
  width = 2 * (try places.map(mark => mark.x.abs()).max()) + start.shoulders
  depth = 2 * (try places.map(mark => mark.y.abs()).max()) + start.shoulders
  stage = Stage { width: width.clamp(200, 3000), depth: depth.clamp(200, 3000) }
  var snug = Setup { ..start, stage, least_back: min(start.least_back, spacing.back) }
  for distance in reverse 30..=250 {
    snug.min_distance = distance
    if marks.fit(snug, places) { return snug }
  }

  none
}

// Rounding an arc's marks can bring two nearer as a step grows, so there about one in 1,000 is
// missed.
test "if rows or a wedge only just fit, a spacing is found" (start: Setup, spacing: Spacing) {
  for shape in [Shape.rows, :wedge, :open_wedge] {
    snug = cut_to_fit(Setup { ..start, shape }, spacing) else continue
    expect look_between_steps(snug) is not none
  }
}
