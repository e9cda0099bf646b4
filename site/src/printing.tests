// Printed tape marks are the finished answer, or say that they aren't.
// The Print button is tested in test/prints.mjs.
import test_tabs { BrowserTab, css, role, wait }
import ./helpers { between_steps, each_kind_of_answer, open_saved }
import ./rules/setup { Setup, Spacing }

with test_tabs

// The marks that the browser's own command would print, and whether they're said not to be final.
fn printout(tab: BrowserTab) -> (List<Text>, Bool) {
  tab.set_printing(true)
  marks = tab.texts(css(".tape td .measure"))
  has_warning = tab.texts(css(".tape")).any(it => it.contains("These marks aren't final"))
  tab.set_printing(false)
  (marks, has_warning)
}

test "whatever is printed during a search is the finished answer, or says that it isn't" {
  set_time_limit(120s)
  own_spacing = each(none, some(Spacing { across: 100, back: 60 }))
  tab = open_saved(Setup { ..each_kind_of_answer(), own_spacing })
  (early, has_warning) = printout(tab)
  wait(1s)
  (finished, still_has_warning) = printout(tab)
  expect not finished.is_empty() and not still_has_warning
  expect early.is_empty() or early == finished or has_warning
}

test "the marks that stay while a camera is held aren't printed as final" {
  tab = open_saved(between_steps())
  wait(1s)
  tab.point_at(role(:img, "Floor plan"), 0.0, 650.0)
  tab.pointer_down()
  tab.point_at(role(:img, "Floor plan"), -300.0, 450.0)
  expect printout(tab).1
  tab.press("escape")
  expect not printout(tab).1
}
