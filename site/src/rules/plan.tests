import ./setup { Camera, Dancer, example }

const spacing = Spacing { across: 100, back: 100 }
const center = Camera { offset: 0, distance: 300, height: 160 }

// This one is on the line through (0, 50) and (-100, -50), where the first two dancers stand.
const diagonal = Camera { offset: 550, distance: 300, height: 160 }

// Three dancers of the same height, in a wedge.
fn trio(cameras: List<Camera>) -> Setup {
  dancers = List.filled_by(3, id => Dancer { id, name: "", height: 170 })
  Setup { ..example(), dancers, shape: :wedge, cameras }
}

fn plan_for(setup: Setup) -> Plan { Plan.of(setup, spacing) else panic("it should fit") }

test "one camera that fails is enough to spoil a formation" {
  expect plan_for(trio([center])).is_clear()

  spoiled = plan_for(trio([center, diagonal]))
  expect not spoiled.is_clear()
  expect spoiled.blocked()
    == [Blocked { dancer: 1, camera: 1, sighting: Sighting { hidden_percent: 100, blockers: [0] } }]
}

test "a dancer who is blocked from two cameras is listed twice, and counted once" {
  plan = plan_for(trio([diagonal, center, diagonal]))
  expect plan.blocked().map(it => (it.dancer, it.camera)) == [(1, 0), (1, 2)]
  expect plan.blocked_count() == 1
}

test "a face passes at exactly the allowance" {
  setup = trio([Camera { ..diagonal, offset: 450 }])
  hidden = plan_for(setup).shots[0].sightings[1].hidden_percent
  expect 1 < hidden < 50
  expect plan_for(Setup { ..setup, allowance: hidden }).is_clear()
  expect not plan_for(Setup { ..setup, allowance: hidden - 1 }).is_clear()
}

test "there's no plan at a spacing that's too tight, or too wide for the stage" {
  expect Plan.of(example(), Spacing { across: 75, back: 100 }) is none
  expect Plan.of(example(), Spacing { across: 250, back: 100 }) is none
}
