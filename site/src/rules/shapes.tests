import ./setup { Dancer, Shape, example }

fn troupe(count: Size, shape: Shape, rows: Int) -> Setup {
  dancers = List.filled_by(count, id => Dancer { id, name: "", height: 170 })
  Setup { ..example(), dancers, shape, rows }
}

fn places(setup: Setup) -> List<(Int, Int)> {
  lay_out(setup, Spacing { across: 100, back: 60 }).map(mark => (mark.x, mark.y))
}

test "the back row stands in the front row's windows" {
  expect places(troupe(5, :rows, 2)) == [(-50, 30), (50, 30), (0, -30), (-100, -30), (100, -30)]
}

test "rows of the same length are shifted by half a step" {
  expect places(troupe(4, :rows, 2)) == [(-75, 30), (25, 30), (-25, -30), (75, -30)]
}

test "a wedge points at the audience, and an open wedge points away" {
  expect places(troupe(5, :wedge, 1)) == [(0, 60), (-100, 0), (100, 0), (-200, -60), (200, -60)]
  expect places(troupe(4, :wedge, 1)) == [(-50, 30), (50, 30), (-150, -30), (150, -30)]
  expect places(troupe(3, :open_wedge, 1)) == [(-100, 30), (100, 30), (0, -30)]
}

// Each step turns by 60 degrees, so the radius is one step, and the ends are 100 sin 60 out.
test "an arc's ends reach toward the audience" {
  arc = Setup { ..troupe(3, :arc, 1), curve: 120 }
  expect places(arc) == [(0, -25), (-87, 25), (87, 25)]
}

// The radius is 100 in front and 160 behind, and the dancers are at 30 and 60 degrees.
test "a second arc stands in the first one's windows" {
  arcs = Setup { ..troupe(5, :arc, 2), curve: 120 }
  expect places(arcs) == [(-50, 33), (50, 33), (0, -40), (-139, 40), (139, 40)]
}

expect row_sizes(11, 2) == [5, 6]
expect row_sizes(11, 3) == [4, 3, 4]
expect row_sizes(10, 3) == [3, 4, 3]
expect row_sizes(10, 4) == [2, 3, 2, 3]
expect row_sizes(2, 4) == [1, 1]
expect not has_depth(troupe(11, :arc, 1)) and not has_depth(troupe(2, :wedge, 2))
expect has_depth(troupe(11, :arc, 2)) and has_depth(troupe(3, :open_wedge, 1))

test "every shape has one mark for each dancer, and no two are the same" {
  for count in 1..=setup.max_dancers {
    for shape in Shape.all {
      for rows in 1..=4 {
        found = places(troupe(count, shape, rows))
        expect found.size == count and Set.of(found).size == count
      }
    }
  }
}
