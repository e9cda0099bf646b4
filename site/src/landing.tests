// What's dragged on the floor stays under the pointer, and lands there.
import random
import test_tabs { BrowserTab, css, role, wait }
import ./helpers { cast, open_saved, pull }
import ./rules/edits
import ./rules/marks { Mark }
import ./rules/search { Survey }
import ./rules/setup { Setup, Spacing, Stage, example }

with test_tabs

const floor = role(:img, "Floor plan")

fn marks_of(setup: Setup) -> List<Mark> {
  Survey(setup).plan(setup.own_spacing)?.marks else panic("nothing fits")
}

fn middle(tab: BrowserTab, selector: Str) -> (F64, F64) {
  box = tab.bounding_box(css(selector))
  (box.x + box.width / 2.0, box.y + box.height / 2.0)
}

fn expect_near(a: (F64, F64), b: (F64, F64)) { expect (a.0 - b.0).hypot(a.1 - b.1) < 3.0 }

test "after a scroll, a dancer swaps with the one they're let go on" {
  room = Setup { ..example(), shape: :rows, rows: 3 }
  tab = open_saved(room)
  tab.resize(1280, 720)
  wait(1s)
  var swapped = cast(tab)
  swapped.swap(0, 10)
  (yuna, eunji) = (marks_of(room)[0], marks_of(room)[10])
  top = tab.bounding_box(floor).y
  pull(tab, (F64(eunji.x), F64(eunji.y)), (F64(eunji.x), F64(eunji.y) + 30.0))
  scroll = each(300.0, 100.0)
  carried = middle(tab, ".ghost-dancer")
  tab.scroll_by(floor, 0.0, scroll)
  wait(1s)
  expect_near(middle(tab, ".ghost-dancer"), carried)
  tab.point_at(floor, F64(yuna.x), F64(yuna.y))
  expect tab.bounding_box(floor).y == top - scroll
  expect_near(
    middle(tab, ".ghost-dancer"),
    middle(tab, ".dancer[transform='translate({yuna.x} {yuna.y})'] .shoulders"),
  )
  tab.pointer_up()
  expect cast(tab) == swapped
}

test "on a phone, the floor stays still while a camera changes the list under it" {
  var room = Setup { ..example(), stage: Stage { width: 1600, depth: 800 } }
  edits.set_head_count(edit room, 20)
  tab = open_saved(room, has_touch: true)
  tab.resize(390, 844)
  wait(1s)
  tab.scroll_by(floor, 0.0, tab.bounding_box(css(".floor")).y)
  wait(1s)
  (before, list) = (tab.bounding_box(floor), tab.bounding_box(css(".in-the-way")))
  tab.finger_down(floor, 300.0, 650.0)
  tab.finger_move(floor, 600.0, 650.0)
  expect tab.bounding_box(css(".in-the-way")).height != list.height
  expect tab.bounding_box(floor) == before
  tab.finger_up()
  expect tab.attribute(css(".floor .camera-2.camera"), "transform") == "translate(600 650)"
}

// Scrolls either way, or changes the floor's size.
fn disturb(tab: BrowserTab, edit rng: random.Rng) {
  if rng.chance(0.3) {
    tab.resize(rng.between(1280, 1600), 720)
  } else {
    tab.scroll_by(floor, 0.0, F64(rng.between(-150, 150)))
  }

  wait(100ms)
}

test "however the floor moves, and wherever a dancer is held, they land on the circle under the pointer" {
  set_time_limit(120s)
  var rng = random.new(each(1, 2, 3))
  own_spacing = Spacing { across: 45, back: 45 }
  room = Setup { ..example(), shape: :rows, rows: 3, min_distance: 30, least_back: 20, own_spacing }
  places = marks_of(room)
  tab = open_saved(room)
  tab.click("Close-up")
  var expected = cast(tab)
  for _ in 0..5 {
    (from, to) = (rng.below(11), rng.below(11))
    start = somewhere_on(places[from], edit rng)
    pull(tab, start, (start.0 + 10.0, start.1))
    disturb(tab, edit rng)
    end = somewhere_on(places[to], edit rng)
    tab.point_at(floor, end.0, end.1)
    tab.pointer_up()
    expected.swap(from, to)
    expect cast(tab) == expected
  }
}

// A point near the edge of the circle on this mark.
fn somewhere_on(mark: Mark, edit rng: random.Rng) -> (F64, F64) {
  angle = rng.float() * 6.3
  (F64(mark.x) + 19.0 * angle.cos(), F64(mark.y) + 19.0 * angle.sin())
}

test "however the floor moves, a camera lands where it's let go" {
  set_time_limit(120s)
  var rng = random.new(each(1, 2, 3))
  tab = open_saved(example())
  pull(tab, (0.0, 650.0), (50.0, 600.0))
  for _ in 0..3 { disturb(tab, edit rng) }
  (x, y) = (5 * rng.between(-80, 80), 5 * rng.between(80, 120))
  tab.point_at(floor, F64(x), F64(y))
  tab.pointer_up()
  expect tab.attribute(css(".floor .camera.camera-0"), "transform") == "translate({x} {y})"
}

test "a dancer who's held by their name swaps with the one whose name they're let go on" {
  room = Setup { ..example(), shape: :rows, own_spacing: Spacing { across: 80, back: 70 } }
  tab = open_saved(room)
  var swapped = cast(tab)
  swapped.swap(5, 6)
  (nari, dain) = (marks_of(room)[5], marks_of(room)[6])
  pull(tab, (F64(nari.x), F64(nari.y + 36)), (F64(dain.x + 15), F64(dain.y + 42)))
  tab.pointer_up()
  expect cast(tab) == swapped
}
