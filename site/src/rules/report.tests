import ./helpers { center, diagonal, first_visit, plan_for, trio, warned }
import ./setup { Camera, Setup }

test "a dancer who is blocked from two cameras is listed twice, and counted once" {
  plan = plan_for(trio([diagonal, center, diagonal]))
  expect warned(plan, :blocked) == [(1, 0), (1, 2)]
  expect plan.blocked_count() == 1
}

test "a formation that passes on its marks isn't clear if someone is at risk" {
  plan = first_visit(5, 130)
  expect not plan.is_clear() and plan.blocked_count() == 0 and plan.at_risk_count() == 2
  expect Report.of(plan).warnings() == [
    Warning {
      dancer: 7,
      camera: 1,
      outcome: :at_risk,
      sighting: Sighting { hidden_percent: 6, blockers: [3] },
    },
    Warning {
      dancer: 8,
      camera: 2,
      outcome: :at_risk,
      sighting: Sighting { hidden_percent: 22, blockers: [4] },
    },
  ]
}

test "a face isn't at risk at exactly the allowance" {
  expect first_visit(5, 130, allowance: 22).is_clear()
  expect warned(first_visit(5, 130, allowance: 21), :at_risk) == [(8, 2)]
}

test "a face that's blocked isn't also at risk from that camera, but has a worst share" {
  plan = first_visit(5, 120)
  expect warned(plan, :blocked) == [(8, 2)]
  expect warned(plan, :at_risk) == [(6, 2), (7, 1)]
  report = Report.of(plan)
  expect List.filled_by(11, dancer => report.highest_worst_share(dancer))
    == [0, 0, 0, 0, 0, 0, 11, 37, 38, 0, 0]
}

test "a dancer who is blocked from one camera and at risk from another counts only as blocked" {
  near_miss = Camera { ..diagonal, offset: 380 }
  plan = plan_for(Setup { ..trio([near_miss, diagonal, near_miss]), room_for_error: 10 })
  expect warned(plan, :at_risk) == [(1, 0), (1, 2)]
  expect plan.blocked_count() == 1 and plan.at_risk_count() == 0
  expect Report.of(plan).dancer_outcome(1) is :blocked

  unblocked = plan_for(Setup { ..trio([near_miss, near_miss]), room_for_error: 10 })
  expect warned(unblocked, :at_risk).size == 2 and unblocked.at_risk_count() == 1
  expect Report.of(unblocked).dancer_outcome(1) is :at_risk
}
