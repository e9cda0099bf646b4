import ./helpers { finished_survey }
import ./setup { Shape, Stage, example }

fn misfit(setup: Setup) -> Misfit? { Misfit.of(finished_survey(setup)) }

// A wedge of eleven is five steps deep, and 600 less the shoulders leaves 558, or 111 for each.
test "a least step back that's too long is named, with the longest that would do" {
  wedge = Setup { ..example(), shape: :wedge }
  expect misfit(Setup { ..wedge, least_back: each(112, 120, 300) })
    is some(:step_back_too_long(Spacing { back: 110, .. }))
  expect misfit(Setup { ..wedge, least_back: each(110, 111) }) is none
}

// Ten steps of 91 and the shoulders take 952, and ten of 95 take 992.
test "a step that fits is found, even if it's not on the map" {
  row = Setup { ..example(), shape: :rows, rows: 1, min_distance: 91 }
  expect misfit(Setup { ..row, stage: Stage { width: 951, depth: 600 } }) is some(:no_room)
  snug = Setup { ..row, stage: Stage { width: each(952, 960, 991), depth: 600 } }
  expect Misfit.of(Survey(snug)) is some(:still_looking)
  expect finished_survey(snug).tightest() is some(Spacing { across: 91, .. })
  expect misfit(Setup { ..row, stage: Stage { width: 992, depth: 600 } }) is none
}

// There's room for 48 across and 64 back, and that diagonal is exactly 80.
test "both steps may be between the map's" {
  wedge = Setup { ..example(), shape: :wedge, stage: Stage { width: 522, depth: 362 } }
  expect finished_survey(wedge).tightest() == Spacing { across: 48, back: 64 }
}

// Two chords of 81 that turn 60 degrees each are 140 wide, and two of 85 are 147.
test "an arc may fit between the steps too" {
  arc = Setup { ..example(), dancers: example().dancers[..3], rows: 1, curve: 120, shoulders: 60 }
  expect finished_survey(Setup { ..arc, stage: Stage { width: 200, depth: 600 } }).tightest()
    is some(Spacing { across: 81, .. })
}

// The smallest stage and the longest least distance that this spacing fits, if it fits any.
fn cut_to_fit(start: Setup, spacing: Spacing) -> Setup? {
  places = shapes.lay_out(start, spacing)
  width = 2 * (try places.map(mark => mark.x.abs()).max()) + start.shoulders
  depth = 2 * (try places.map(mark => mark.y.abs()).max()) + start.shoulders
  stage = Stage { width: width.clamp(200, 3000), depth: depth.clamp(200, 3000) }
  var snug = Setup { ..start, stage, least_back: min(start.least_back, spacing.back) }
  for distance in reverse 30..=250 {
    snug.min_distance = distance
    if marks.fit(snug, places) { return snug }
  }

  none
}

test "if a formation only just fits, a spacing is found" (start: Setup, spacing: Spacing) {
  set_time_limit(120s)
  snug = cut_to_fit(start, spacing) else return
  expect misfit(snug) is none
}
