import ./setup { Spacing }

// What the key says of each spacing, on a map where they block these numbers of dancers.
fn labels(blocked_counts: [Size]) -> List<Text> {
  spacing = Spacing { across: 100, back: 100 }
  trials = blocked_counts.map(blocked_count => Trial {
    spacing,
    blocked_count,
    at_risk_count: 0,
    extent: 0,
  })

  scale = Scale.of(trials)
  expect trials.all(trial => scale.shades(false).has(scale.shade_of(trial)))
  trials.map(trial => scale.label(scale.shade_of(trial)))
}

test "a map that has two shades on the usual scale keeps it" {
  expect labels([0, 1, 2, 3]) == ["Clear", "1 or 2 blocked", "1 or 2 blocked", "3 or more"]
  expect labels([20, 2]) == ["3 or more", "1 or 2 blocked"]
  expect labels([0]) == ["Clear"] and labels([]) == []
}

test "otherwise the fewest get a shade of their own, and the rest are split in the middle" {
  expect labels([18, 12, 13, 17, 23])
    == ["18 or more", "12 blocked", "13 to 17 blocked", "13 to 17 blocked", "18 or more"]
  expect labels([1, 2]) == ["1 blocked", "2 blocked"]
  expect labels([7, 7]) == ["7 blocked", "7 blocked"]
}
