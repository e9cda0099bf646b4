import ./setup { Curve, Dancer, RowCount, Shape, example }

fn troupe(count: Size, shape: Shape, rows: Int) -> Setup {
  dancers = List.filled_by(count, id => Dancer { id, name: "", height: 170 })
  Setup { ..example(), dancers, shape, rows }
}

fn places(setup: Setup) -> List<(Int, Int)> {
  lay_out(setup, Spacing { across: 100, back: 60 }).map(mark => (mark.x, mark.y))
}

test "the back row stands in the front row's windows" {
  expect places(troupe(5, :rows, 2)) == [(-50, 30), (50, 30), (0, -30), (-100, -30), (100, -30)]
}

test "rows of the same length are shifted by half a step" {
  expect places(troupe(4, :rows, 2)) == [(-75, 30), (25, 30), (-25, -30), (75, -30)]
}

test "a wedge points at the audience, and an open wedge points away" {
  expect places(troupe(5, :wedge, 1)) == [(0, 60), (-100, 0), (100, 0), (-200, -60), (200, -60)]
  expect places(troupe(4, :wedge, 1)) == [(-50, 30), (50, 30), (-150, -30), (150, -30)]
  expect places(troupe(3, :open_wedge, 1)) == [(-100, 30), (100, 30), (0, -30)]
}

// Each step turns by 60 degrees, so the radius is one step, and the ends are 100 sin 60 out.
test "an arc's ends reach toward the audience" {
  arc = Setup { ..troupe(3, :arc, 1), curve: 120 }
  expect places(arc) == [(0, -25), (-87, 25), (87, 25)]
}

// The radius is 100 in front and 160 behind, and the dancers are at 30 and 60 degrees.
test "a second arc stands in the first one's windows" {
  arcs = Setup { ..troupe(5, :arc, 2), curve: 120 }
  expect places(arcs) == [(-50, 33), (50, 33), (0, -40), (-139, 40), (139, 40)]
}

// The curve is never less than one step long, so the radii are 100, 160, 220 and 280, and the
// dancers are 15 degrees to either side in turn.
test "each of four arcs is a step further out, and arcs of equal length share the shift" {
  arcs = Setup { ..troupe(4, :arc, 4), curve: 60 }
  expect places(arcs) == [(-34, 87), (34, 29), (-65, -29), (65, -87)]
}

expect row_sizes(11, 2) == [5, 6]
expect row_sizes(11, 3) == [4, 3, 4]
expect row_sizes(10, 3) == [3, 4, 3]
expect row_sizes(10, 4) == [2, 3, 2, 3]
expect row_sizes(2, 4) == [1, 1]
expect not has_depth(troupe(11, :arc, 1)) and not has_depth(troupe(2, :wedge, 2))
expect has_depth(troupe(11, :arc, 2)) and has_depth(troupe(3, :open_wedge, 1))

test "every shape has one mark for each dancer, and no two are the same" {
  for count in 1..=setup.max_dancers {
    for shape in Shape.all {
      for rows in 1..=4 {
        found = places(troupe(count, shape, rows))
        expect found.size == count and Set.of(found).size == count
      }
    }
  }
}

type HeadCount = Int where 1 <= it <= setup.max_dancers

test "every shape is centered, to within half its rounding" (start: Setup, spacing: Spacing) {
  for rounding in setup.roundings {
    found = lay_out(Setup { ..start, rounding }, spacing)
    for lengths in [found.map(mark => mark.x).sorted(), found.map(mark => mark.y).sorted()] {
      expect (lengths[0] + lengths[lengths.size - 1]).abs() <= rounding
    }
  }
}

// A slow way to round: of the multiples near a length, the nearest, and then the one that's
// favored.
fn pick_multiple(length: Int, rounding: Int, favor: fn(Int) -> Int) -> Int? {
  List
    .filled_by(21, at => length - 10 + at)
    .filter(it => it % rounding == 0)
    .min_by(it => ((it - length).abs(), -favor(it)))
}

test "every mark is rounded from its whole centimeters" (start: Setup, spacing: Spacing) {
  for rounding in [5, 10] {
    found = lay_out(Setup { ..start, rounding }, spacing)
    expect found.size == start.dancers.size
    for at, mark in lay_out(Setup { ..start, rounding: 1 }, spacing) {
      expect found[at].x == pick_multiple(mark.x, rounding, x => x.abs())
      expect found[at].y == pick_multiple(mark.y, rounding, y => y)
    }
  }
}

// Half a centimeter is rounded outward, so the step over the center line may be one longer.
fn is_one_step(left: Int, right: Int, across: Int) -> Bool {
  right - left == across or (left < 0 < right and right - left == across + 1)
}

test "rows are even, a step apart, and in each other's windows" (
  count: HeadCount,
  rows: RowCount,
  spacing: Spacing,
) {
  found = lay_out(troupe(count, :rows, rows), spacing)
  lines = List.filled_by(
    min(count, rows),
    row => found.filter(mark => mark.y == found[0].y - row * spacing.back),
  )
  expect lines.flat_map(it => it) == found

  for row, members in lines {
    expect members.size - count / lines.size is 0 | 1
    xs = members.map(mark => mark.x).sorted()
    for at in 1..xs.size { expect is_one_step(xs[at - 1], xs[at], spacing.across) }
    if row == 0 { continue }

    // Each of the two marks may have been rounded by half a centimeter.
    shift = (xs[0] - lines[row - 1][0].x).floor_mod(spacing.across)
    expect (2 * shift - spacing.across).abs() <= 2
  }
}

test "a wedge's sides match, and go one step across and back for each dancer" (
  count: HeadCount,
  spacing: Spacing,
) {
  for (shape, outward) in [(Shape.wedge, -1), (Shape.open_wedge, 1)] {
    found = lay_out(troupe(count, shape, 1), spacing).sorted_by(mark => mark.x)
    expect found.reversed() == found.map(mark => Mark { x: -mark.x, y: mark.y })
    for at in 1..count {
      expect is_one_step(found[at - 1].x, found[at].x, spacing.across)
      if 2 * at > count {
        expect found[at].y - found[at - 1].y == outward * spacing.back
      }
    }
  }
}

// Rounding moves each of two marks by up to 0.71.
test "every two dancers in an arc are a chord of its circle apart" (
  count: HeadCount,
  curve: Curve,
  spacing: Spacing,
) {
  if count < 3 { return }
  found = lay_out(Setup { ..troupe(count, :arc, 1), curve }, spacing).sorted_by(mark => mark.x)
  half_turn = F64(curve).to_radians() / F64(count - 1) / 2.0
  for later, b in found {
    for earlier, a in found[..later] {
      chord = F64(spacing.across) * (F64(later - earlier) * half_turn).sin() / half_turn.sin()
      expect F64(b.x - a.x).hypot(F64(b.y - a.y)).is_near(chord, 1.42)
    }
  }
}
