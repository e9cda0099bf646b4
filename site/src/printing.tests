// Printed tape marks are the finished answer, or say that they aren't.
// The Print button is tested in test/prints.mjs.
import test_tabs { BrowserTab, css, role, wait }
import ./helpers { between_steps, each_kind_of_answer, open_saved }
import ./rules/setup { Setup, Spacing, Stage, example }

with test_tabs

// The marks that the browser's own command would print, and whether they're said not to be final.
fn printout(tab: BrowserTab) -> (List<Text>, Bool) {
  tab.set_printing(true)
  marks = tab.texts(css(".tape td .measure"))
  has_warning = tab.texts(css(".tape")).any(it => it.contains("These marks aren't final"))
  tab.set_printing(false)
  (marks, has_warning)
}

test "whatever is printed during a search is the finished answer, or says that it isn't" {
  set_time_limit(120s)
  own_spacing = each(none, some(Spacing { across: 100, back: 60 }))
  tab = open_saved(Setup { ..each_kind_of_answer(), own_spacing })
  (early, has_warning) = printout(tab)
  wait(1s)
  (finished, still_has_warning) = printout(tab)
  expect not finished.is_empty() and not still_has_warning
  expect early.is_empty() or early == finished or has_warning
}

test "the marks that stay while a camera is held aren't printed as final" {
  tab = open_saved(between_steps())
  wait(1s)
  tab.point_at(role(:img, "Floor plan"), 0.0, 650.0)
  tab.pointer_down()
  tab.point_at(role(:img, "Floor plan"), -300.0, 450.0)
  expect printout(tab).1
  tab.press("escape")
  expect not printout(tab).1
}

const waiting = "Print is waiting for the search to end."

test "Print says that it's waiting, for as long as the search could move the marks" {
  tab = open_saved(between_steps())
  tab.click("Print")
  expect tab.is_visible(waiting)
  wait(1s)
  expect not tab.is_visible(waiting)
}

test "the search can't move a spacing of one's own, so that's printed at once" {
  tab = open_saved(Setup { ..between_steps(), own_spacing: Spacing { across: 100, back: 60 } })
  tab.click("Print")
  expect not tab.is_visible(waiting) and not printout(tab).1
}

test "Print waits while the page looks for room, and says so if there's none" {
  (width, has_room) = each((522, true), (500, false))
  tab = open_saved(Setup { ..example(), shape: :wedge, stage: Stage { width, depth: 362 } })
  tab.click("Print")
  expect tab.is_visible(waiting)
  wait(1s)
  expect tab.is_visible("Nothing was printed, since this formation doesn't fit.") != has_room
  expect tab.is_enabled("Print") == has_room
}
