import ./setup { example }

// Two dancers on a stage of 1000 by 600, with shoulders of 42, who have to be 80 apart.
fn duo() -> Setup { Setup { ..example(), dancers: example().dancers[..2] } }

const center = Mark { x: 0, y: 0 }

test "each dancer needs exactly one mark" {
  (left, right) = (Mark { x: -100, y: 0 }, Mark { x: 100, y: 0 })
  expect fit(duo(), [left, right])
  expect not fit(duo(), [left])
  expect not fit(duo(), [left, center, right])
}

test "shoulders may reach the stage's edge, but not cross it" {
  expect fit(duo(), [center, Mark { x: -479, y: 279 }])
  expect not fit(duo(), [center, Mark { x: -480, y: 279 }])
  expect not fit(duo(), [center, Mark { x: 479, y: -280 }])
}

test "the distance is measured in a straight line" {
  expect fit(duo(), [center, Mark { x: 48, y: 64 }])
  expect not fit(duo(), [center, Mark { x: 48, y: 63 }])
}

test "shoulders can't overlap, however small the chosen distance" {
  huddle = Setup { ..duo(), min_distance: 30 }
  expect fit(huddle, [center, Mark { x: 42, y: 0 }])
  expect not fit(huddle, [center, Mark { x: 41, y: 0 }])
}

expect footprint([Mark { x: -30, y: 10 }, Mark { x: 50, y: 25 }, center])
  == Footprint { width: 80, depth: 25 }

test "a half goes away from the center line, and downstage" {
  expect Mark { x: 55, y: 45 }.rounded_to(10) == Mark { x: 60, y: 50 }
  expect Mark { x: -55, y: -45 }.rounded_to(10) == Mark { x: -60, y: -40 }
  expect Mark { x: -5, y: -5 }.rounded_to(10) == Mark { x: -10, y: 0 }
}

test "anything else goes to the nearest multiple" {
  expect Mark { x: -54, y: -46 }.rounded_to(10) == Mark { x: -50, y: -50 }
  expect Mark { x: 12, y: -13 }.rounded_to(5) == Mark { x: 10, y: -15 }
  expect Mark { x: -13, y: -12 }.rounded_to(5) == Mark { x: -15, y: -10 }
  expect Mark { x: -13, y: -12 }.rounded_to(1) == Mark { x: -13, y: -12 }
}
