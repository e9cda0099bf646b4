// The page as a whole. Each of its parts has a file of tests beside this one.
import test_tabs { css, open_tab }
import ./helpers { enter, expect_clear_at, figures, holds_up_to, round_to, rows }

with test_tabs

test "the first visit shows eleven trainees in a clear formation" {
  tab = open_tab("/")
  expect tab.is_visible("Clear from every camera")
  expect tab.count(css(".floor .dancer")) == 11 and tab.count(css(".floor .camera")) == 3
  expect tab.count(css(".sight-line")) == 33 and tab.count(css(".floor .blocked")) == 0
}

test "the example in README.md runs as shown" {
  tab = open_tab("/")
  enter(tab, "Stage width", "900")
  enter(tab, "Room for error", "5")
  round_to(tab, 5)
  expect_clear_at(tab, 150, 60)
  expect figures(tab)[2] == "760 × 150 cm" and holds_up_to(tab) == "5 cm"
  tab.set_printing(true)
  marks = rows(tab, "tape")
  expect marks.size == 11
    and [marks[0], marks[1], marks[8], marks[10]] == [
      "1 | Yuna | on the center line | 20 cm upstage",
      "2 | Mina | 150 cm stage right | level with center",
      "9 | Chaewon | 245 cm stage left | 25 cm upstage",
      "11 | Eunji | 380 cm stage left | 75 cm downstage",
    ]
}

test "no run of clicks and entries makes the page panic" {
  set_time_limit(120s)
  open_tab("/").run_random_steps(80)
}

test "the largest setup is searched" {
  tab = open_tab("/")
  enter(tab, "Number of rows", "4")
  enter(tab, "Least step back", "20")
  enter(tab, "Least distance apart", "30")
  enter(tab, "Stage width", "3000")
  enter(tab, "Stage depth", "3000")
  tab.click("Cameras")
  tab.click("Add a camera")
  tab.click("Dancers")
  enter(tab, "Head count", "30")
  expect tab.count(css(".person")) == 120
}
