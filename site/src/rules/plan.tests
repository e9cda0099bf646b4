import ./helpers { center, diagonal, first_visit, plan_for, trio }
import ./report { Report, Warning }
import ./setup { Camera, Stage, example }

test "one camera that fails is enough to spoil a formation" {
  expect plan_for(trio([center])).is_clear()

  spoiled = plan_for(trio([center, diagonal]))
  expect not spoiled.is_clear()
  sighting = Sighting { hidden_percent: 100, blockers: [0] }
  expect Report.of(spoiled).warnings()
    == [Warning { dancer: 1, camera: 1, outcome: :blocked, sighting }]
}

test "a face passes at exactly the allowance" {
  setup = trio([Camera { ..diagonal, offset: 450 }])
  hidden = plan_for(setup).shots[0].sightings[1].hidden_percent
  expect 1 < hidden < 50
  expect plan_for(Setup { ..setup, allowance: hidden }).is_clear()
  expect not plan_for(Setup { ..setup, allowance: hidden - 1 }).is_clear()
}

test "there's no plan at a spacing that's too tight, or too wide for the stage" {
  expect Plan.of(example(), Spacing { across: 75, back: 100 }) is none
  expect Plan.of(example(), Spacing { across: 250, back: 100 }) is none
}

// At a step of 85, the marks are at 85, 170, 255, 340 and 425. They round to 90, 170, 260, 340 and
// 430, so some are 80 apart, and the last needs a stage of 902.
test "there's no plan if rounding would put two dancers too near, or one off the stage" {
  row = Setup { ..example(), shape: :rows, rows: 1 }
  step = Spacing { across: 85, back: 60 }
  for snug in [
    Setup { ..row, min_distance: 81 },
    Setup { ..row, stage: Stage { width: 901, depth: 600 } },
  ] {
    expect Plan.of(snug, step) is not none
    expect Plan.of(Setup { ..snug, rounding: 10 }, step) is none
  }

  expect Plan.of(Setup { ..row, stage: Stage { width: 902, depth: 600 }, rounding: 10 }, step)
    is not none
}

test "how much room for error some marks hold up to doesn't depend on the setting" {
  setting = each(0, 5, 30)
  expect [120, 130, 150, 160].map(across => first_visit(setting, across).holds_up_to())
    == [none, some(0), some(7), some(11)]
  expect first_visit(7, 150).is_clear() and not first_visit(8, 150).is_clear()
}

test "names change no share and no verdict" (names: [Text; 11], room_for_error: RoomForError) {
  plan = plan_for(Setup { ..example(), room_for_error })
  named = plan.with_names(names)
  expect named.setup.dancers.map(dancer => dancer.name) == names and named.shots == plan.shots
  expect Report.of(named).warnings() == Report.of(plan).warnings()
  expect named.is_clear() == plan.is_clear() and named.holds_up_to() == plan.holds_up_to()
}
