// The numbers and names on the floor, and who a press there picks up.
import random
import test_tabs { BrowserTab, css }
import ./helpers {
  cast, enter, expect_clear_at, figures, floor_names, kneel_front_row, open_at_step_across,
  open_saved, open_with_room, pull,
}
import ./rules/marks { Mark }
import ./rules/plan { Plan }
import ./rules/setup { Camera, Dancer, RoomForError, Setup, Shape, Spacing, Stage, example }
import ./rules/shapes { lay_out }

with test_tabs

// Every mark's number is in sight, and no name or other number is over it. Someone with no name may
// have theirs only in "Dancer 12".
fn expect_readable_numbers(tab: BrowserTab, count: Size) {
  numbered = css(".floor .mark-number, .floor .dancer:not(:has(.mark-number)) .name")
  named = css(".floor .dancer:has(.mark-number) .name")
  expect tab.texts(numbered).map(it => it.replace("Dancer ", ""))
    == List.filled_by(count, at => "{at + 1}")
  floor = tab.bounding_box(css("#floor-plan"))
  numbers = tab.bounding_boxes(numbered)
  names = if tab.count(named) > 0 { tab.bounding_boxes(named) } else { [] }
  for at, number in numbers {
    expect floor.x <= number.x and number.x + number.width <= floor.x + floor.width
    expect not (names + numbers[..at]).any(other => other.overlaps(number))
  }
}

// Presses this far from the middle of a mark, and expects to have picked up whoever is on it.
fn expect_to_pick_up(tab: BrowserTab, mark: Mark, aside: F64, ahead: F64) {
  (x, y) = (F64(mark.x) + aside, F64(mark.y) + ahead)
  pull(tab, (x, y), (x, y + 200.0))
  expect tab.attribute(css(".dancer.lifted"), "transform") == "translate({mark.x} {mark.y})"
  tab.press("escape")
  tab.pointer_up()
}

fn tight_rows() -> Setup {
  cameras = example().cameras[..1]
  Setup { ..example(), shape: :rows, min_distance: 50, least_back: 40, cameras }
}

test "in tight rows, every number can be read, and each circle picks up its own dancer" {
  set_time_limit(120s)
  tab = open_saved(tight_rows())
  tab.click("Close-up")
  expect figures(tab)[..2] == ["50 cm", "45 cm"]
  places = lay_out(tight_rows(), Spacing { across: 50, back: 45 })
  for mark in places { expect_to_pick_up(tab, mark, 0.0, 0.0) }
  expect_readable_numbers(tab, 11)
  expect floor_names(tab) == cast(tab)[..5]

  var swapped = cast(tab)
  swapped.swap(1, 2)
  pull(tab, (F64(places[1].x), F64(places[1].y)), (F64(places[2].x), F64(places[2].y)))
  tab.pointer_up()
  expect cast(tab) == swapped and swapped[1..3] == ["Sora", "Mina"]
}

test "full names in one row leave every number readable, with room for error" {
  var row = Setup { ..example(), shape: :rows, rows: 1, room_for_error: 5 }
  names = ["Kim Nari", "Jung Dain", "Lee Seoyeon", "Kim Chaewon", "Yoon Bora", "Jung Eunji"]
  for at, name in names { row.dancers[at + 5].name = name }
  tab = open_saved(row)
  expect figures(tab)[0] == "80 cm"
  expect_readable_numbers(tab, 11)
  expect tab.texts(css(".floor .label"))[4..8] == ["5 Jiwoo", "6 Kim N…", "7 Jung…", "8 Lee S…"]
}

test "a name that has room is shown whole, at its usual size" {
  tab = open_saved(example())
  tab.click(each("Room", "Close-up"))
  expect tab.texts(css(".floor .label[font-size='23']")) == cast(tab)
}

// Each number is just before its own name, and over twice as far from any other name on its line.
fn expect_numbers_with_names(tab: BrowserTab) {
  names = tab.bounding_boxes(css(".floor .name"))
  numbers = tab.bounding_boxes(css(".floor .mark-number"))
  expect names.size == 11 and numbers.size == 11
  for at, number in numbers {
    own_gap = names[at].x - (number.x + number.width)
    expect 0.0 < own_gap < number.height / 2.0 and (names[at].y - number.y).abs() < 1.0
    for other, name in names {
      if other == at or (name.y - number.y).abs() > 0.8 * number.height { continue }
      expect max(name.x - (number.x + number.width), number.x - (name.x + name.width))
        > 2.0 * own_gap
    }
  }
}

test "on the floor, each number stays with its own dancer's name" {
  set_time_limit(120s)
  tab = open_at_step_across(120)
  tab.resize(1280, 900)
  tab.click(each("Room", "Close-up"))
  expect tab.texts(css(".floor .label"))[..2] == ["1 Yuna", "2 Mina"]
  expect_numbers_with_names(tab)

  // At 80 across, the longer names have no room for a number at their usual size.
  kneel_front_row(tab)
  expect figures(tab)[0] == "80 cm"
  expect_numbers_with_names(tab)
  enter(tab, "Name on mark 10", "김서연")
  expect_numbers_with_names(tab)
}

test "a close-up has room for the outermost number, and one that's in a name isn't given twice" {
  tab = open_with_room(5)
  tab.click("Close-up")
  tab.click("Dancers")
  enter(tab, "Name on mark 10", "Chaewon")
  enter(tab, "Name on mark 11", "")
  expect tab.texts(css(".floor .label"))[9..] == ["10 Chaewon", "Dancer 11"]
  expect tab.bounding_boxes(css(".floor .label"))[9].x >= tab.bounding_box(css("#floor-plan")).x
}

const some_names = [
  "", "Mina", "Park Chaeyoung", "김서연", "Ji", "WWWWWWWWWWWWWWWWWWWWWWWW", "🌸🌸🌸",
]

// Dancers of any name and width, about as close as they can stand. One camera is as near as it can
// be and another as far, which draws the first one large enough to reach the stage.
fn any_huddle(edit rng: random.Rng, room_for_error: RoomForError) -> Plan {
  loop {
    spacing = Spacing { across: 5 * rng.between(5, 20), back: 5 * rng.between(4, 16) }
    huddle = Setup {
      ..example(),
      dancers: List.filled_by(rng.between(6, 14), id => {
        Dancer { id, name: some_names[rng.below(some_names.size)], height: 170 }
      }),
      shoulders: rng.between(25, 60),
      stage: Stage { width: 600, depth: 200 },
      min_distance: 30,
      least_back: 20,
      shape: Shape.all[rng.below(4)],
      rows: rng.between(1, 4),
      cameras: [100, 3000].map(distance => Camera { offset: 0, distance, height: 150 }),
      room_for_error,
      own_spacing: spacing,
    }

    if Plan.of(huddle, spacing) is some(plan) { return plan }
  }
}

test "in any huddle, every number can be read, and any part of a circle picks up its own dancer" {
  set_time_limit(120s)
  var rng = random.new(each(1, 2, 3, 4))
  plan = any_huddle(edit rng, each(0, 30))
  tab = open_saved(plan.setup)
  tab.resize(1440, 1000)
  for mark in plan.marks { expect_to_pick_up(tab, mark, 0.0, 0.0) }

  tab.click("Close-up")
  expect_readable_numbers(tab, plan.marks.size)
  for mark in plan.marks {
    (angle, reach) = (rng.float() * 6.3, 0.45 * F64(plan.setup.shoulders))
    expect_to_pick_up(tab, mark, reach * angle.cos(), reach * angle.sin())
  }
}

test "a name of only spaces is no name, and a mark with no label has its number on its circle" {
  tab = open_saved(Setup { ..tight_rows(), room_for_error: 1 })
  tab.click("Dancers")
  enter(tab, "Name on mark 1", "   ")
  tab.click("Close-up")
  expect_clear_at(tab, 55, 45)
  expect cast(tab)[0] == "Dancer 1"
  expect tab.texts(css(".floor .label")) == ["2 Mi…", "3 Sora", "4 Ha…", "5 Ji…"]
  expect tab.texts(css(".floor .dancer > .mark-number")) == ["1", "6", "7", "8", "9", "10", "11"]
}
