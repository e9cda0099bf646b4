// The page as a whole. Each of its parts has a file of tests beside this one.
import test_tabs { css, open_tab }
import ./helpers { enter }

with test_tabs

test "the first visit shows eleven trainees in a clear formation" {
  tab = open_tab("/")
  expect tab.is_visible("Clear from every camera")
  expect tab.count(css(".floor .dancer")) == 11 and tab.count(css(".floor .camera")) == 3
  expect tab.count(css(".sight-line")) == 33 and tab.count(css(".floor .blocked")) == 0
}

test "no run of clicks and entries makes the page panic" {
  set_time_limit(120s)
  open_tab("/").run_random_steps(80)
}

test "the largest setup is searched" {
  tab = open_tab("/")
  enter(tab, "Number of rows", "4")
  enter(tab, "Least step back", "20")
  enter(tab, "Least distance apart", "30")
  enter(tab, "Stage width", "3000")
  enter(tab, "Stage depth", "3000")
  tab.click("Cameras")
  tab.click("Add a camera")
  tab.click("Dancers")
  enter(tab, "Head count", "30")
  expect tab.count(css(".person")) == 120
}
