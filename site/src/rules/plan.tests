import ./setup { Camera, Dancer, Stage, example }

const spacing = Spacing { across: 100, back: 100 }
const center = Camera { offset: 0, distance: 300, height: 160 }

// This one is on the line through (0, 50) and (-100, -50), where the first two dancers stand.
const diagonal = Camera { offset: 550, distance: 300, height: 160 }

// Three dancers of the same height, in a wedge.
fn trio(cameras: List<Camera>) -> Setup {
  dancers = List.filled_by(3, id => Dancer { id, name: "", height: 170 })
  Setup { ..example(), dancers, shape: :wedge, cameras }
}

fn plan_for(setup: Setup) -> Plan { Plan.of(setup, spacing) else panic("it should fit") }

test "one camera that fails is enough to spoil a formation" {
  expect plan_for(trio([center])).is_clear()

  spoiled = plan_for(trio([center, diagonal]))
  expect not spoiled.is_clear()
  expect spoiled.blocked()
    == [Warning { dancer: 1, camera: 1, sighting: Sighting { hidden_percent: 100, blockers: [0] } }]
}

test "a dancer who is blocked from two cameras is listed twice, and counted once" {
  plan = plan_for(trio([diagonal, center, diagonal]))
  expect plan.blocked().map(it => (it.dancer, it.camera)) == [(1, 0), (1, 2)]
  expect plan.blocked_count() == 1
}

test "a face passes at exactly the allowance" {
  setup = trio([Camera { ..diagonal, offset: 450 }])
  hidden = plan_for(setup).shots[0].sightings[1].hidden_percent
  expect 1 < hidden < 50
  expect plan_for(Setup { ..setup, allowance: hidden }).is_clear()
  expect not plan_for(Setup { ..setup, allowance: hidden - 1 }).is_clear()
}

test "there's no plan at a spacing that's too tight, or too wide for the stage" {
  expect Plan.of(example(), Spacing { across: 75, back: 100 }) is none
  expect Plan.of(example(), Spacing { across: 250, back: 100 }) is none
}

// At a step of 85, the marks are at 85, 170, 255, 340 and 425. They round to 90, 170, 260, 340 and
// 430, so some are 80 apart, and the last needs a stage of 902.
test "there's no plan if rounding would put two dancers too near, or one off the stage" {
  row = Setup { ..example(), shape: :rows, rows: 1 }
  step = Spacing { across: 85, back: 60 }
  for snug in [
    Setup { ..row, min_distance: 81 },
    Setup { ..row, stage: Stage { width: 901, depth: 600 } },
  ] {
    expect Plan.of(snug, step) is not none
    expect Plan.of(Setup { ..snug, rounding: 10 }, step) is none
  }

  expect Plan.of(Setup { ..row, stage: Stage { width: 902, depth: 600 }, rounding: 10 }, step)
    is not none
}

fn first_visit(room_for_error: RoomForError, across: Int, allowance: Int = 0) -> Plan {
  setup = Setup { ..example(), room_for_error, allowance }
  Plan.of(setup, Spacing { across, back: 60 }) else panic("it should fit")
}

test "a formation that passes on its marks isn't clear if someone is at risk" {
  plan = first_visit(5, 130)
  expect not plan.is_clear() and plan.blocked_count() == 0 and plan.at_risk_count() == 2
  expect plan.at_risk() == [
    Warning { dancer: 7, camera: 1, sighting: Sighting { hidden_percent: 6, blockers: [3] } },
    Warning { dancer: 8, camera: 2, sighting: Sighting { hidden_percent: 22, blockers: [4] } },
  ]
}

test "a face isn't at risk at exactly the allowance" {
  expect first_visit(5, 130, allowance: 22).is_clear()
  expect first_visit(5, 130, allowance: 21).at_risk().map(it => it.dancer) == [8]
}

test "a face that's blocked isn't also at risk from that camera, but has a worst share" {
  plan = first_visit(5, 120)
  expect plan.blocked().map(it => (it.dancer, it.camera)) == [(8, 2)]
  expect plan.at_risk().map(it => (it.dancer, it.camera)) == [(6, 2), (7, 1)]
  expect plan.highest_worst_shares() == [0, 0, 0, 0, 0, 0, 11, 37, 38, 0, 0]
}

test "a dancer who is blocked from one camera and at risk from another counts only as blocked" {
  near_miss = Camera { ..diagonal, offset: 380 }
  plan = plan_for(Setup { ..trio([near_miss, diagonal, near_miss]), room_for_error: 10 })
  expect plan.at_risk().map(it => (it.dancer, it.camera)) == [(1, 0), (1, 2)]
  expect plan.blocked_count() == 1 and plan.at_risk_count() == 0

  unblocked = plan_for(Setup { ..trio([near_miss, near_miss]), room_for_error: 10 })
  expect unblocked.at_risk().size == 2 and unblocked.at_risk_count() == 1
}

test "how much room for error some marks hold up to doesn't depend on the setting" {
  setting = each(0, 5, 30)
  expect [120, 130, 150, 160].map(across => first_visit(setting, across).holds_up_to())
    == [none, some(0), some(7), some(11)]
  expect first_visit(7, 150).is_clear() and not first_visit(8, 150).is_clear()
}

test "names change no share and no verdict" (names: [Text; 11], room_for_error: RoomForError) {
  plan = plan_for(Setup { ..example(), room_for_error })
  named = plan.with_names(names)
  expect named.setup.dancers.map(dancer => dancer.name) == names and named.shots == plan.shots
  expect named.blocked() == plan.blocked() and named.at_risk() == plan.at_risk()
  expect named.is_clear() == plan.is_clear() and named.holds_up_to() == plan.holds_up_to()
}
