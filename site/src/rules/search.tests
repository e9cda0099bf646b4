import ./helpers { finished_survey, trio, warned }
import ./setup { Camera, Dancer, Stage, example }

test "spacings go from 20 to 300 each way, in fives" {
  expect all_spacings.size == 57 * 57 and Set.of(all_spacings).size == all_spacings.size
  expect all_spacings.all(it => it.across % 5 == 0 and it.back % 5 == 0)
}

// The back two have to be 80 apart, which takes a step of 40, and then 70 back puts each of them
// 80.6 from the point. That's 80 + 70, where a step of 45 gives 90 + 70, and 50 gives 100 + 65.
test "when nobody is in the way, the minimum distance decides" {
  expect Survey(trio()).tightest() == Spacing { across: 40, back: 70 }
}

// With 100 between marks, two rows of two are 150 by 90 at their narrowest, which makes 240. At
// their shallowest they're 300 by 20, which has the least area, but makes 320.
test "the tightest formation has the least width plus depth" {
  dancers = List.filled_by(4, id => Dancer { id, name: "", height: 170 })
  crane = Camera { offset: 0, distance: 100, height: 1000 }
  square = Setup {
    ..trio(),
    dancers,
    shape: :rows,
    min_distance: 100,
    least_back: 20,
    cameras: [crane],
  }

  plan = Survey(square).plan(none) else panic("something should fit")
  expect plan.spacing == Spacing { across: 100, back: 90 } and extent(plan.marks) == 240
}

test "the step back is never less than the one that was asked for" {
  expect Survey(Setup { ..trio(), least_back: 92 }).tightest() == Spacing { across: 40, back: 95 }
}

// At 40 by 70, this camera is nearly on the line through the point and the left dancer.
test "a second camera makes the formation open up" {
  side = Camera { offset: 325, distance: 300, height: 160 }
  setup = Setup { ..trio(), cameras: trio().cameras + [side] }
  best = Survey(setup).tightest() else panic("something should fit")
  expect Plan.of(setup, Spacing { across: 40, back: 70 })?.is_clear() == false
  expect Plan.of(setup, best)?.is_clear() == true
}

// Four dancers in three rows make a diamond, whose back point is behind its front one at any size.
test "if nothing clears, the fewest dancers are left blocked" {
  dancers = List.filled_by(4, id => Dancer { id, name: "", height: 170 })
  diamond = Setup { ..trio(), dancers, shape: :rows, rows: 3 }
  best = Survey(diamond).tightest() else panic("something should fit")
  expect Plan.of(diamond, best).map(plan => warned(plan, :blocked)) == [(3, 0)]
}

test "blocking fewer dancers counts for more than being tight" {
  survey = Survey(Setup { ..example(), stage: Stage { width: 600, depth: 600 } })
  expect survey.trials.min_by(trial => trial.extent) == Trial {
    spacing: Spacing { across: 85, back: 65 },
    blocked_count: 4,
    at_risk_count: 0,
    extent: 588,
  }

  expect survey.tightest() == Spacing { across: 85, back: 85 }
  expect survey.plan(none)?.blocked_count() == 2
}

test "nothing fits a stage that's too small" {
  survey = Survey(Setup { ..example(), stage: Stage { width: 300, depth: 300 } })
  expect survey.trials.is_empty() and survey.tightest() is none
}

// The back row of six takes five steps, and 1000 less the shoulders leaves 958.
test "a spacing that doesn't fit gives way to the nearest that does" {
  survey = Survey(Setup { ..example(), shape: :rows })
  expect survey.nearest(Spacing { across: 120, back: 90 }) == Spacing { across: 120, back: 90 }
  expect survey.nearest(Spacing { across: 300, back: 90 }) == Spacing { across: 190, back: 90 }
}

// At 65 across, the point of the wedge is 80 from the others only once the step back is 50.
test "the step that's being changed is kept, and the other one gives way" {
  survey = Survey(Setup { ..trio(), least_back: 20 })
  wanted = Spacing { across: 65, back: 20 }
  expect survey.nearest(wanted, lead: :across) == Spacing { across: 65, back: 50 }
  expect survey.nearest(wanted, lead: :back) == Spacing { across: 80, back: 20 }
}

test "any setup can be searched" (setup: Setup) {
  if Survey(setup).tightest() is some(best) { expect Plan.of(setup, best) is not none }
}

test "the search leaves the map for fewer at risk" {
  stage = Stage { width: 800, depth: 600 }
  survey = finished_survey(Setup { ..example(), stage, room_for_error: 5 })
  expect survey.trials.map(trial => trial.counts()).min() == (0, 1)
  expect survey.tightest() == Spacing { across: 144, back: 60 }
}

test "blocking fewer counts for more than having fewer at risk" {
  survey = finished_survey(Setup { ..example(), shape: :wedge, room_for_error: 5 })
  expect survey.trials.any(trial => trial.blocked_count > 0 and trial.at_risk_count < 3)
  expect survey.finest?.counts() == (0, 3)
  expect survey.tightest() == Spacing { across: 90, back: 60 }
}

test "the search doesn't leave the map for a tighter spacing with the same counts" {
  survey = finished_survey(Setup { ..example(), shape: :wedge, room_for_error: 4 })
  expect survey.finest?.spacing == Spacing { across: 91, back: 60 }
  expect survey.tightest() == Spacing { across: 95, back: 60 }
}
