// What's dragged on the floor stays under the pointer, and lands there.
import test_tabs { BrowserTab, css, role, wait }
import ./helpers { cast, open_saved, pull }
import ./rules/edits
import ./rules/marks { Mark }
import ./rules/search { Survey }
import ./rules/setup { Setup, Stage, example }

with test_tabs

const floor = role(:img, "Floor plan")

fn marks_of(setup: Setup) -> List<Mark> {
  Survey(setup).plan(setup.own_spacing)?.marks else panic("nothing fits")
}

fn middle(tab: BrowserTab, selector: Str) -> (F64, F64) {
  box = tab.bounding_box(css(selector))
  (box.x + box.width / 2.0, box.y + box.height / 2.0)
}

fn expect_near(a: (F64, F64), b: (F64, F64)) { expect (a.0 - b.0).hypot(a.1 - b.1) < 3.0 }

test "after a scroll, a dancer swaps with the one they're let go on" {
  room = Setup { ..example(), shape: :rows, rows: 3 }
  tab = open_saved(room)
  tab.resize(1280, 720)
  wait(1s)
  var swapped = cast(tab)
  swapped.swap(0, 10)
  (yuna, eunji) = (marks_of(room)[0], marks_of(room)[10])
  top = tab.bounding_box(floor).y
  pull(tab, (F64(eunji.x), F64(eunji.y)), (F64(eunji.x), F64(eunji.y) + 30.0))
  scroll = each(300.0, 100.0)
  tab.scroll_by(floor, 0.0, scroll)
  wait(1s)
  tab.point_at(floor, F64(yuna.x), F64(yuna.y))
  expect tab.bounding_box(floor).y == top - scroll
  expect_near(
    middle(tab, ".ghost-dancer"),
    middle(tab, ".dancer[transform='translate({yuna.x} {yuna.y})'] .shoulders"),
  )
  tab.pointer_up()
  expect cast(tab) == swapped
}

test "on a phone, the floor stays still while a camera changes the list under it" {
  var room = Setup { ..example(), stage: Stage { width: 1600, depth: 800 } }
  edits.set_head_count(edit room, 20)
  tab = open_saved(room, has_touch: true)
  tab.resize(390, 844)
  wait(1s)
  tab.scroll_by(floor, 0.0, tab.bounding_box(css(".floor")).y)
  wait(1s)
  (before, list) = (tab.bounding_box(floor), tab.bounding_box(css(".in-the-way")))
  tab.finger_down(floor, 300.0, 650.0)
  tab.finger_move(floor, 600.0, 650.0)
  expect tab.bounding_box(css(".in-the-way")).height != list.height
  expect tab.bounding_box(floor) == before
  tab.finger_up()
  expect tab.attribute(css(".floor .camera-2.camera"), "transform") == "translate(600 650)"
}
