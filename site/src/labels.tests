// The numbers and names on the floor, and who a press there picks up.
import test_tabs { BrowserTab, css, role }
import ./helpers { cast, figures, open_saved, pull }
import ./rules/marks { Mark }
import ./rules/setup { Setup, Spacing, example }
import ./rules/shapes { lay_out }

with test_tabs

// Every mark's number is in sight, and no name or other number is over it.
fn expect_readable_numbers(tab: BrowserTab, count: Size) {
  expect tab.texts(css(".floor .mark-number")) == List.filled_by(count, at => "{at + 1}")
  floor = tab.bounding_box(css("#floor-plan"))
  numbers = tab.bounding_boxes(css(".floor .mark-number"))
  has_names = tab.count(css(".floor .name")) > 0
  names = if has_names { tab.bounding_boxes(css(".floor .name")) } else { [] }
  for at, number in numbers {
    expect floor.x <= number.x and number.x + number.width <= floor.x + floor.width
    expect not (names + numbers[..at]).any(other => other.overlaps(number))
  }
}

// Presses this far from the middle of a mark, and expects to have picked up whoever is on it.
fn expect_to_pick_up(tab: BrowserTab, mark: Mark, aside: F64, ahead: F64) {
  (x, y) = (F64(mark.x) + aside, F64(mark.y) + ahead)
  pull(tab, (x, y), (x, y + 200.0))
  expect tab.attribute(css(".dancer.lifted"), "transform") == "translate({mark.x} {mark.y})"
  tab.press("escape")
  tab.pointer_up()
}

fn tight_rows() -> Setup {
  cameras = example().cameras[..1]
  Setup { ..example(), shape: :rows, min_distance: 50, least_back: 40, cameras }
}

test "in tight rows, every number can be read, and each circle picks up its own dancer" {
  set_time_limit(120s)
  tab = open_saved(tight_rows())
  tab.click("Close-up")
  expect figures(tab)[..2] == ["50 cm", "45 cm"]
  places = lay_out(tight_rows(), Spacing { across: 50, back: 45 })
  for mark in places { expect_to_pick_up(tab, mark, 0.0, 0.0) }
  expect_readable_numbers(tab, 11)

  var swapped = cast(tab)
  swapped.swap(1, 2)
  pull(tab, (F64(places[1].x), F64(places[1].y)), (F64(places[2].x), F64(places[2].y)))
  tab.pointer_up()
  expect cast(tab) == swapped and swapped[1..3] == ["Sora", "Mina"]
}

test "full names in one row leave every number readable, with room for error" {
  var row = Setup { ..example(), shape: :rows, rows: 1, room_for_error: 5 }
  names = ["Kim Nari", "Jung Dain", "Lee Seoyeon", "Kim Chaewon", "Yoon Bora", "Jung Eunji"]
  for at, name in names { row.dancers[at + 5].name = name }
  tab = open_saved(row)
  expect figures(tab)[0] == "80 cm"
  expect_readable_numbers(tab, 11)
}
