// A press that comes straight after typing, with no Enter in between.
import json
import test_tabs { BrowserTab, css, open_tab, role, wait }
import ./helpers {
  between_steps, camera_places, cast, copy_link, enter, expect_clear_at, explanation, figures,
  headline, open_in_chromium, open_saved, pull, rows, saved_setup, stage_size,
}
import ./rules/edits
import ./rules/search { Survey }
import ./rules/setup { Setup, Spacing, example }

with test_tabs

const map = role(:img, "Map of spacings")

fn open_tall(setup: Setup) -> BrowserTab {
  tab = open_saved(setup)
  tab.resize(1440, 1300)
  tab.click("Dancers")
  tab
}

// The map has 22 cells across and 49 up, in 160 pixels. This is 50 pixels below its center.
test "a press on the map picks the step back that was under it, and the head count counts" {
  tab = open_tall(example())
  tab.type("Head count", "12")
  tab.point_at(map, 11.0, 24.5 + 50.0 * 49.0 / 160.0)
  tab.pointer_down()
  tab.pointer_up()
  expect cast(tab).size == 12 and figures(tab)[1] == "105 cm"
  expect explanation(tab) == "This is your own spacing."
}

test "a click on Find the tightest isn't lost, and the head count counts" {
  tab = open_tall(Setup { ..example(), own_spacing: Spacing { across: 150, back: 100 } })
  tab.type("Head count", "12")
  tab.hover("Find the tightest")
  tab.pointer_down()
  tab.pointer_up()
  expect cast(tab).size == 12 and headline(tab) == "Clear from every camera"
  expect figures(tab)[..2] == ["135 cm", "60 cm"]
}

// Presses at one point of the target and lets go at another, by mouse or by finger.
fn press(tab: BrowserTab, target: Str, from: (F64, F64), to: (F64, F64), is_touch: Bool) {
  before = tab.bounding_boxes(css(".spacing, #floor-plan"))
  if is_touch {
    tab.finger_down(target, from.0, from.1)
    if to != from { tab.finger_move(target, to.0, to.1) }
  } else {
    tab.point_at(target, from.0, from.1)
    tab.pointer_down()
    tab.point_at(target, to.0, to.1)
  }

  expect tab.bounding_boxes(css(".spacing, #floor-plan")) == before
  if is_touch { tab.finger_up() } else { tab.pointer_up() }
  wait(1s)
}

// With 150 by 100, Yuna is at (0, 1) and Mina at (-148, 24). Camera A is at (0, 650).
fn each_press() -> (Text, (F64, F64), (F64, F64)) {
  each(
    (map, (6.5, 40.5), (6.5, 40.5)),
    (map, (6.5, 40.5), (9.5, 44.5)),
    (role(:field, "Step across"), (30.0, 8.0), (30.0, 8.0)),
    (role(:field, "Step back"), (20.0, 8.0), (10.0, 8.0)),
    (role(:button, "Find the tightest"), (20.0, 10.0), (20.0, 10.0)),
    (role(:button, "Remove mark 2"), (10.0, 10.0), (10.0, 10.0)),
    (role(:img, "Floor plan"), (0.0, 1.0), (-148.0, 24.0)),
    (role(:img, "Floor plan"), (0.0, 650.0), (-100.0, 500.0)),
  )
}

test "any press does what it would have done, and the number that was being typed counts too" {
  set_time_limit(240s)
  (target, from, to) = each_press()
  is_touch = each(false, true)
  start = Setup { ..example(), own_spacing: Spacing { across: 150, back: 100 } }
  tab = open_tall(start)
  press(tab, target, from, to, is_touch)
  alone = saved_setup(tab)
  expect alone != start

  for count in [13, 9] {
    tab.store(:local, "setup", json.encode(start))
    tab.type("Head count", "{count}")
    press(tab, target, from, to, is_touch)
    both = saved_setup(tab)
    expect both.dancers.size == count - (11 - alone.dancers.size)
    expect both.dancers[..8] == alone.dancers[..8] and both.cameras == alone.cameras
    expect both.own_spacing == alone.own_spacing

    // They're two steps to undo, and the number came first.
    tab.click("Undo")
    expect cast(tab).size == count and saved_setup(tab).own_spacing == start.own_spacing
  }
}

// Eleven fit at 180 by 60, and thirteen don't.
test "a pressed spacing that no longer fits gives way to the nearest that does" {
  var room = example()
  tab = open_tall(room)
  tab.type("Head count", "13")
  press(tab, map, (19.5, 48.5), (19.5, 48.5), false)
  edits.set_head_count(edit room, 13)
  nearest = Survey(room).nearest(Spacing { across: 180, back: 60 }) else panic("nothing fits")
  expect nearest.across < 180 and saved_setup(tab).own_spacing == nearest
  expect figures(tab)[..2] == ["{nearest.across} cm", "{nearest.back} cm"]
}

test "a press on a dancer whom the number removes changes nobody else" {
  set_time_limit(120s)
  tab = open_tall(example())
  (target, from, to) = each(
    (role(:button, "Remove mark 11"), (10.0, 10.0), (10.0, 10.0)),
    (role(:field, "Height on mark 11"), (43.0, 12.0), (43.0, 12.0)),
    (css(".roster li:last-child > button"), (10.0, 10.0), (10.0, -200.0)),
    (role(:img, "Floor plan"), (336.0, 67.0), (0.0, -13.0)),
  )

  tab.type("Head count", "9")
  tab.point_at(target, from.0, from.1)
  tab.pointer_down()
  if to != from { tab.point_at(target, to.0, to.1) }
  expect tab.value("Head count") == "9"
  tab.pointer_up()
  expect saved_setup(tab).dancers == example().dancers[..9] and cast(tab).size == 9
}

test "a search that ends during a press doesn't move the marks from under it" {
  tab = open_saved(between_steps())
  tab.hover(css(".dancer.shirt-4 .mark-number"))
  tab.pointer_down()
  wait(1s)
  expect figures(tab)[0] == "120 cm"
  tab.pointer_up()
  wait(1s)
  expect figures(tab)[0] == "127 cm"
}

test "a link that's copied straight after typing has what was typed" {
  tab = open_in_chromium()
  tab.click("Dancers")
  tab.type("Head count", "12")
  other = open_tab(copy_link(tab), browser: "other")
  expect cast(other).size == 12
  expect_clear_at(other, 135, 60)
}

test "a click on Undo straight after typing undoes that entry, and Redo brings it back" {
  tab = open_in_chromium()
  enter(tab, "Stage width", "1200")
  tab.type("Stage depth", "700")
  tab.click("Undo")
  expect stage_size(tab) == "1200 × 600 cm"
  tab.click("Redo")
  expect stage_size(tab) == "1200 × 700 cm"
}

test "a number that's turned down gets its notice, and the press is the only change" {
  tab = open_in_chromium()
  tab.type("Stage width", "5")
  tab.click("Wedge")
  expect tab.is_visible("Stage width has to be a whole number from 200 to 3000.")
  expect tab.value("Stage width") == "1000" and saved_setup(tab).shape is :wedge
  expect_clear_at(tab, 85, 60)
  tab.click("Undo")
  expect saved_setup(tab).shape is :arc and tab.is_disabled("Undo")
  expect_clear_at(tab, 130, 60)
}

test "a typed height stays with its camera when the press removes an earlier one" {
  tab = open_in_chromium()
  tab.click("Cameras")
  tab.type("Camera C height", "300")
  tab.click("Remove camera A")
  expect camera_places(tab) == [
    "A 250 cm stage right, 600 cm downstage, lens at 170 cm",
    "B 300 cm stage left, 550 cm downstage, lens at 300 cm",
  ]
  expect_clear_at(tab, 120, 60)
}

// Yuna is at (0, -13), and Sora is at (128, 8).
test "a dancer who's dragged straight after being renamed keeps the name, as a change of its own" {
  tab = open_tall(example())
  tab.type("Name on mark 1", "유나")
  pull(tab, (0.0, -13.0), (128.0, 8.0))
  tab.pointer_up()
  expect cast(tab)[..3] == ["Sora", "Mina", "유나"]
  tab.click("Undo")
  expect cast(tab)[..3] == ["유나", "Mina", "Sora"]
  tab.click("Undo")
  expect cast(tab)[..3] == ["Yuna", "Mina", "Sora"]
}

// The room for error adds a key under the floor, which moves the tables down.
test "a click on a heading both sorts the table and enters the number that was being typed" {
  tab = open_tab("/")
  tab.resize(1280, 720)
  tab.type("Room for error", "7")
  heading = css(".tape th button", text: "Dancer")
  before = tab.bounding_box(heading).y - tab.bounding_box(css("main")).y
  tab.click(heading)
  expect tab.bounding_box(heading).y - tab.bounding_box(css("main")).y > before + 20.0
  expect rows(tab, "tape")[0].starts_with("10 | Bora") and tab.is_focused(heading)
  expect figures(tab)[0] == "150 cm"
}
