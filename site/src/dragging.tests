// Dragging a camera or a dancer on the floor: what the page shows meanwhile, and where they land.
import json
import random
import test_tabs { BrowserTab, css, open_tab, role, wait }
import ./helpers {
  between_steps, cast, cells_shaded, enter, explanation, figures, floor_names, headline,
  holds_up_to, in_the_way, open_saved, pull, rows, thirty_in_rows,
}
import ./rules/edits
import ./rules/marks { Mark }
import ./rules/plan { Plan }
import ./rules/report { Report }
import ./rules/search { Survey }
import ./rules/setup { Camera, Setup, Shape, Spacing, Stage, example }
import ./rules/wording

with test_tabs

const floor = role(:img, "Floor plan")

fn open_wide() -> BrowserTab {
  tab = open_tab("/")
  tab.resize(1440, 900)
  tab
}

fn camera_a(tab: BrowserTab) -> Text? { tab.attribute(css(".floor .camera.camera-0"), "transform") }

test "a dragged camera is searched for when it's let go, and the whole drag is one step to undo" {
  tab = open_wide()
  before = figures(tab)
  pull(tab, (0.0, 650.0), (-420.0, 450.0))
  expect camera_a(tab) == "translate(-420 450)" and figures(tab) == before
  expect explanation(tab) == "The marks stay until you let go."
  expect tab.count(css(".cells.unjudged")) == 1
  tab.pointer_up()
  expect figures(tab) != before and tab.count(css(".cells.unjudged")) == 0
  tab.click("Cameras")
  expect tab.value("Camera A sideways") == "-420" and tab.value("Camera A distance") == "150"
  tab.click("Undo")
  expect camera_a(tab) == "translate(0 650)" and tab.is_disabled("Undo")
}

test "a held camera updates who is at risk, and what the marks hold up to" {
  tab = open_wide()
  enter(tab, "Room for error", "5")
  pull(tab, (300.0, 550.0), (340.0, 550.0))
  expect figures(tab)[..2] == ["150 cm", "60 cm"] and holds_up_to(tab) == "3 cm"
  expect headline(tab) == "Not clear: 1 dancer is at risk"
  expect in_the_way(tab) == ["C Chaewon could be up to 6% hidden by Jiwoo (5)"]
  tab.pointer_up()
  expect figures(tab)[..2] == ["155 cm", "60 cm"] and headline(tab) == "Clear from every camera"
}

test "a camera stops a meter short of the stage" {
  tab = open_wide()
  pull(tab, (0.0, 650.0), (0.0, 100.0))
  tab.pointer_up()
  expect camera_a(tab) == "translate(0 400)"
}

test "Escape, or a touch that's interrupted, puts a camera back" {
  tab = open_wide()
  pull(tab, (0.0, 650.0), (100.0, 500.0))
  tab.press("escape")
  tab.pointer_up()
  expect camera_a(tab) == "translate(0 650)" and tab.is_disabled("Undo")

  tab.finger_down(floor, 0.0, 650.0)
  tab.finger_move(floor, 100.0, 500.0)
  expect camera_a(tab) == "translate(100 500)"
  tab.cancel_touch()
  expect camera_a(tab) == "translate(0 650)" and tab.is_disabled("Undo")
}

// Yuna is at (0, -13), and Sora is at (128, 8).
test "a dancer swaps with the one they're dropped on, and stays put if dropped elsewhere" {
  tab = open_wide()
  pull(tab, (0.0, -13.0), (0.0, 200.0))
  tab.pointer_up()
  expect floor_names(tab)[..3] == ["Yuna", "Mina", "Sora"] and tab.is_disabled("Undo")
  pull(tab, (0.0, -13.0), (120.0, 15.0))
  expect tab.texts(css(".dancer.target .name")) == ["Sora"]
  tab.pointer_up()
  expect floor_names(tab)[..3] == ["Sora", "Mina", "Yuna"] and tab.count(css(".ghost-dancer")) == 0
}

// The marks reach 336 to each side, and 52 more is left for the names.
test "the close-up frames the dancers, who can still be swapped there" {
  tab = open_wide()
  tab.click("Close-up")
  expect tab.attribute(floor, "viewBox") == "-395.9 -377.1 791.8 754.1"
  pull(tab, (0.0, -13.0), (-128.0, 8.0))
  tab.pointer_up()
  expect floor_names(tab)[..3] == ["Mina", "Yuna", "Sora"]
}

test "a finished touch is saved, and an interrupted one changes nothing, whatever it drags" {
  set_time_limit(120s)
  tab = open_wide()
  for (target, from, to) in [
    (floor, (0.0, 650.0), (-420.0, 450.0)),
    (floor, (0.0, -13.0), (128.0, 8.0)),
    (role(:img, "Map of spacings"), (5.5, 40.5), (8.5, 40.5)),
    (role(:field, "Step across"), (20.0, 8.0), (60.0, 8.0)),
    (role(:field, "Step back"), (20.0, 8.0), (60.0, 8.0)),
  ] {
    for is_finished in [false, true] {
      before = rows(tab, "tape")
      tab.finger_down(target, from.0, from.1)
      tab.finger_move(target, to.0, to.1)
      if is_finished { tab.finger_up() } else { tab.cancel_touch() }
      expect (rows(tab, "tape") != before) == is_finished
      expect (tab.stored(:local, "setup") is not none) == is_finished
    }

    shown = rows(tab, "tape")
    tab.reload()
    expect rows(tab, "tape") == shown
    tab.store(:local, "setup", none)
  }
}

fn answer(tab: BrowserTab) -> List<Text> {
  tab.texts(css(".verdict, .tape, .faces, .in-the-way"))
    + [tab.attribute(css("path.shade-clear"), "d") else ""]
}

// This judges the spacing that's shown afresh, for the cameras that are shown.
fn expect_true_answer(tab: BrowserTab, room: Setup) {
  steps = figures(tab)[..2].map(it => it.strip_suffix(" cm")?.to_int() else panic("not a step"))
  spacing = Spacing { across: steps[0], back: steps[1] }
  plan = Plan.of(room, spacing) else panic("the marks don't fit")
  expect headline(tab) == wording.headline(plan)
  expect tab.texts(css(".tape td .measure"))
    == plan.marks.flat_map(mark => [wording.side_to_side(mark), wording.front_to_back(mark)])
  expect tab.texts(css(".share")) == List.filled_by(plan.marks.size * plan.shots.size, at => {
    "{plan.shots[at % plan.shots.size].sightings[at / plan.shots.size].hidden_percent}%"
  })

  expect holds_up_to(tab) == plan.holds_up_to().map(most => "{most} cm")
  expect in_the_way(tab).size == Report.of(plan).warnings().size

  survey = Survey(room)
  if explanation(tab).contains("tightest") { expect survey.tightest() == spacing }
  if explanation(tab).contains("No ") { expect not survey.has_clear_spacing() }

  // The map may go without its shades, but mustn't keep those of another place.
  if tab.count(css("path.shade-clear")) > 0 {
    expect cells_shaded(tab, "clear") == survey.trials.count(trial => trial.is_clear())
  }
}

test "all through a camera's drag the answer is true, and letting go is like typing the place" {
  set_time_limit(120s)
  var rng = random.new(each(1, 2, 3))
  var room = Setup { ..example(), shape: Shape.all[rng.below(4)], room_for_error: each(0, 6) }
  if rng.chance(0.5) { room.own_spacing = Spacing { across: 90, back: 90 } }
  tab = open_saved(room)
  tab.resize(1440, 900)
  before = answer(tab)

  tab.point_at(floor, 0.0, 650.0)
  tab.pointer_down()
  for _ in 0..4 {
    (x, y) = (5 * rng.between(-100, 100), 5 * rng.between(80, 140))
    tab.point_at(floor, F64(x), F64(y))
    room.cameras[0] = Camera { offset: x, distance: y - 300, height: 150 }
    expect camera_a(tab) == "translate({x} {y})"
    expect tab.texts(css(".camera-places .measure"))[1] == "{y} cm downstage,"
    expect_true_answer(tab, room)
  }

  tab.pointer_up()
  dropped = answer(tab)
  tab.click("Undo")
  expect answer(tab) == before and tab.is_disabled("Undo")
  tab.click("Cameras")
  enter(tab, "Camera A sideways", "{room.cameras[0].offset}")
  enter(tab, "Camera A distance", "{room.cameras[0].distance}")
  expect answer(tab) == dropped
}

test "marks that were found between the map's steps stay during a drag, and after Escape" {
  tab = open_saved(between_steps())
  wait(1s)
  before = answer(tab)
  pull(tab, (0.0, 650.0), (-300.0, 450.0))
  wait(1s)
  expect figures(tab)[..2] == ["127 cm", "60 cm"] and headline(tab).starts_with("Not clear")
  tab.press("escape")
  expect answer(tab) == before and headline(tab) == "Clear from every camera"
}

test "a search that's under way waits for a drag, and goes on after Escape" {
  tab = open_saved(between_steps())
  expect explanation(tab).contains("Trying every centimeter")
  before = figures(tab)
  pull(tab, (0.0, 650.0), (100.0, 500.0))
  wait(1s)
  expect figures(tab) == before
  tab.press("escape")
  wait(1s)
  expect headline(tab) == "Clear from every camera" and figures(tab)[0] == "127 cm"
}

test "the floor stays under the pointer while the verdict's words change" {
  tab = open_saved(between_steps())
  tab.resize(each(360, 1280), 900)
  wait(1s)
  before = tab.bounding_box(css("#floor-plan"))
  pull(tab, (0.0, 650.0), (-300.0, 450.0))
  expect tab.bounding_box(css("#floor-plan")) == before and camera_a(tab) == "translate(-300 450)"
}

// From 380, camera C blocks Chaewon. From 300 it blocks nobody, so the verdict gains a figure.
test "a verdict that grows during a drag shows whole, and leaves the floor where it is" {
  set_time_limit(120s)
  var room = Setup {
    ..example(),
    room_for_error: 5,
    own_spacing: Spacing { across: 130, back: 60 },
  }

  room.cameras[2].offset = 380
  tab = open_saved(room)
  tab.resize(each(360, 440, 1000, 1280), 900)
  before = tab.bounding_box(css("#floor-plan"))
  expect holds_up_to(tab) is none
  pull(tab, (380.0, 550.0), (300.0, 550.0))
  expect holds_up_to(tab) == "0 cm" and tab.bounding_box(css("#floor-plan")) == before

  verdict = tab.bounding_box(css(".verdict"))
  expect verdict.y >= 0.0 and not verdict.overlaps(tab.bounding_box(css(".floor")))
  for words in tab.bounding_boxes(css(".verdict :is(h2, p, dt, dd)")) {
    expect verdict.y < words.y and words.y + words.height < verdict.y + verdict.height
  }
}

test "another tab's save during a drag is judged with the camera that's held" {
  tab = open_wide()
  pull(tab, (0.0, 650.0), (100.0, 500.0))
  var room = Setup { ..example(), shape: :rows }
  tab.store(:local, "setup", json.encode(room))
  expect camera_a(tab) == "translate(0 650)"
  expect_true_answer(tab, room)
  tab.point_at(floor, -300.0, 450.0)
  room.cameras[0] = Camera { offset: -300, distance: 150, height: 150 }
  expect_true_answer(tab, room)
}

// test/drags_keep_up.mjs times this drag.
test "in the largest setup, a drag ends as typing would, and one undo puts the camera back" {
  set_time_limit(120s)
  stage = Stage { width: 3000, depth: 3000 }
  var room = Setup { ..thirty_in_rows(), shape: :arc, least_back: 20, min_distance: 30, stage }
  edits.add_camera(edit room)
  tab = open_saved(room)
  before = answer(tab)
  pull(tab, (0.0, 1850.0), (900.0, 1700.0))
  room.cameras[0] = Camera { offset: 900, distance: 200, height: 150 }
  expect camera_a(tab) == "translate(900 1700)"
  tab.pointer_up()
  dropped = answer(tab)
  expect tab.stored(:local, "setup") == json.encode(room) and dropped != before
  tab.click("Undo")
  expect answer(tab) == before and tab.is_disabled("Undo")
  tab.click("Cameras")
  enter(tab, "Camera A sideways", "900")
  enter(tab, "Camera A distance", "200")
  expect answer(tab) == dropped
}

fn marks_of(setup: Setup) -> List<Mark> {
  Survey(setup).plan(setup.own_spacing)?.marks else panic("nothing fits")
}

fn middle(tab: BrowserTab, selector: Str) -> (F64, F64) {
  box = tab.bounding_box(css(selector))
  (box.x + box.width / 2.0, box.y + box.height / 2.0)
}

fn expect_near(a: (F64, F64), b: (F64, F64)) { expect (a.0 - b.0).hypot(a.1 - b.1) < 3.0 }

test "after a scroll, a dancer swaps with the one they're let go on" {
  room = Setup { ..example(), shape: :rows, rows: 3 }
  tab = open_saved(room)
  tab.resize(1280, 720)
  wait(1s)
  var swapped = cast(tab)
  swapped.swap(0, 10)
  (yuna, eunji) = (marks_of(room)[0], marks_of(room)[10])
  top = tab.bounding_box(floor).y
  pull(tab, (F64(eunji.x), F64(eunji.y)), (F64(eunji.x), F64(eunji.y) + 30.0))
  scroll = each(300.0, 100.0)
  carried = middle(tab, ".ghost-dancer")
  tab.scroll_by(floor, 0.0, scroll)
  wait(1s)
  expect_near(middle(tab, ".ghost-dancer"), carried)
  tab.point_at(floor, F64(yuna.x), F64(yuna.y))
  expect tab.bounding_box(floor).y == top - scroll
  expect_near(
    middle(tab, ".ghost-dancer"),
    middle(tab, ".dancer[transform='translate({yuna.x} {yuna.y})'] .shoulders"),
  )
  tab.pointer_up()
  expect cast(tab) == swapped
}

test "on a phone, the floor stays still while a camera changes the list under it" {
  var room = Setup { ..example(), stage: Stage { width: 1600, depth: 800 } }
  edits.set_head_count(edit room, 20)
  tab = open_saved(room, has_touch: true)
  tab.resize(390, 844)
  wait(1s)
  tab.scroll_by(floor, 0.0, tab.bounding_box(css(".floor")).y)
  wait(1s)
  (before, list) = (tab.bounding_box(floor), tab.bounding_box(css(".in-the-way")))
  tab.finger_down(floor, 300.0, 650.0)
  tab.finger_move(floor, 600.0, 650.0)
  expect tab.bounding_box(css(".in-the-way")).height != list.height
  expect tab.bounding_box(floor) == before
  tab.finger_up()
  expect tab.attribute(css(".floor .camera-2.camera"), "transform") == "translate(600 650)"
}

// Scrolls either way, or changes the floor's size.
fn disturb(tab: BrowserTab, edit rng: random.Rng) {
  if rng.chance(0.3) {
    tab.resize(rng.between(1280, 1600), 720)
  } else {
    tab.scroll_by(floor, 0.0, F64(rng.between(-150, 150)))
  }

  wait(100ms)
}

test "however the floor moves, and wherever a dancer is held, they land on the circle under the pointer" {
  set_time_limit(120s)
  var rng = random.new(each(1, 2, 3))
  own_spacing = Spacing { across: 45, back: 45 }
  room = Setup { ..example(), shape: :rows, rows: 3, min_distance: 30, least_back: 20, own_spacing }
  places = marks_of(room)
  tab = open_saved(room)
  tab.click("Close-up")
  var expected = cast(tab)
  for _ in 0..5 {
    (from, to) = (rng.below(11), rng.below(11))
    start = somewhere_on(places[from], edit rng)
    pull(tab, start, (start.0 + 10.0, start.1))
    disturb(tab, edit rng)
    end = somewhere_on(places[to], edit rng)
    tab.point_at(floor, end.0, end.1)
    tab.pointer_up()
    expected.swap(from, to)
    expect cast(tab) == expected
  }
}

// A point near the edge of the circle on this mark.
fn somewhere_on(mark: Mark, edit rng: random.Rng) -> (F64, F64) {
  angle = rng.float() * 6.3
  (F64(mark.x) + 19.0 * angle.cos(), F64(mark.y) + 19.0 * angle.sin())
}

test "however the floor moves, a camera lands where it's let go" {
  set_time_limit(120s)
  var rng = random.new(each(1, 2, 3))
  tab = open_saved(example())
  pull(tab, (0.0, 650.0), (50.0, 600.0))
  for _ in 0..3 { disturb(tab, edit rng) }
  (x, y) = (5 * rng.between(-80, 80), 5 * rng.between(80, 120))
  tab.point_at(floor, F64(x), F64(y))
  tab.pointer_up()
  expect camera_a(tab) == "translate({x} {y})"
}

test "a dancer who's held by their name swaps with the one whose name they're let go on" {
  room = Setup { ..example(), shape: :rows, own_spacing: Spacing { across: 80, back: 70 } }
  tab = open_saved(room)
  var swapped = cast(tab)
  swapped.swap(5, 6)
  (nari, dain) = (marks_of(room)[5], marks_of(room)[6])
  pull(tab, (F64(nari.x), F64(nari.y + 36)), (F64(dain.x + 15), F64(dain.y + 42)))
  tab.pointer_up()
  expect cast(tab) == swapped
}
