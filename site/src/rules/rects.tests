const square = Rect { left: 0, right: 10, bottom: 0, top: 10 }

test "a cover that only touches the edge hides nothing" {
  expect covered_area(square, [Rect { ..square, left: 10, right: 20 }]) == 0
  expect covered_area(square, [Rect { ..square, left: 9, right: 20 }]) == 10
}

test "where two covers overlap, the area is counted once" {
  left_half = Rect { ..square, left: -5, right: 5 }
  lower_part = Rect { ..square, bottom: -5, top: 4 }
  expect covered_area(square, [left_half, lower_part]) == 70
  expect covered_area(square, [left_half, square, lower_part]) == 100
}
