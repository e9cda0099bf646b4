import test_tabs { BrowserTab, css, open_tab }
import ./helpers { enter, figures, rows }

with test_tabs

test "the first visit shows eleven trainees in a clear formation" {
  tab = open_tab("/")
  expect tab.is_visible("Clear from every camera")
  expect tab.count(css(".floor .dancer")) == 11 and tab.count(css(".floor .camera")) == 3
  expect tab.count(css(".sight-line")) == 33 and tab.count(css(".floor .blocked")) == 0
}

// From camera B, marks 11 and 9 are 792 and 777 cm away, and marks 10 and 4 are 540 and 533.
test "each camera's view draws the dancers from far to near" {
  tab = open_tab("/")
  expect tab.texts(css(".monitor header p")) == List.filled(3, "11 of 11 in view")
  from_b = tab.texts(css(".monitor.camera-1 .person text"))
  expect from_b.size == 11 and from_b[..2] == ["11", "9"] and from_b[9..] == ["10", "4"]
}

test "the page fits a phone, even with four cameras and a long name" {
  tab = open_tab("/")
  enter(tab, "Room for error", each("0", "30"))
  tab.resize(360, 740)
  tab.click("Cameras")
  tab.click("Add a camera")
  tab.click("Dancers")
  enter(tab, "Name on mark 1", "Wolfeschlegelsteinhausen")
  expect not tab.overflows_horizontally(css("html"))

  tab.click("Undo")
  for table in [".tape table", ".faces table"] { expect tab.bounding_box(css(table)).width < 330.0 }
}

// Whether the table ends inside its panel, so that none of it has to be scrolled to or is cut off.
fn shows_whole_table(tab: BrowserTab, section: Str) -> Bool {
  (panel, table) = (tab.bounding_box(css(section)), tab.bounding_box(css("{section} table")))
  table.x + table.width <= panel.x + panel.width
}

test "a long name doesn't push the tape marks out of sight" {
  tab = open_tab("/")
  tab.click("Dancers")
  enter(tab, "Name on mark 1", "Anastasia Wolfeschlegels")
  expect shows_whole_table(tab, ".tape")
}

test "both tables fit any window and the printed sheet, with four cameras and the widest name" {
  set_time_limit(120s)
  tab = open_tab("/")
  enter(tab, "Room for error", each("0", "30"))
  tab.click("Cameras")
  tab.click("Add a camera")
  tab.click("Dancers")
  enter(tab, "Name on mark 1", "W".repeat(24))
  for width in [360, 545, 600, 900, 1272, 1280, 1440, 1920] {
    tab.resize(width, 800)
    expect shows_whole_table(tab, ".tape") and shows_whole_table(tab, ".faces")
  }

  tab.resize(700, 800)
  tab.set_printing(true)
  expect shows_whole_table(tab, ".tape") and shows_whole_table(tab, ".faces")
}

// The room for error adds a key under the floor, which moves the tables down.
test "a click on a heading both sorts the table and enters the number that was being typed" {
  tab = open_tab("/")
  tab.resize(1280, 720)
  tab.type("Room for error", "7")
  heading = css(".tape th button", text: "Dancer")
  before = tab.bounding_box(heading).y - tab.bounding_box(css("main")).y
  tab.click(heading)
  expect tab.bounding_box(heading).y - tab.bounding_box(css("main")).y > before + 20.0
  expect rows(tab, "tape")[0].starts_with("10 | Bora") and tab.is_focused(heading)
  expect figures(tab)[0] == "150 cm"
}

test "no run of clicks and entries makes the page panic" {
  set_time_limit(120s)
  open_tab("/").run_random_steps(80)
}

test "the largest setup is searched" {
  tab = open_tab("/")
  enter(tab, "Number of rows", "4")
  enter(tab, "Least step back", "20")
  enter(tab, "Least distance apart", "30")
  enter(tab, "Stage width", "3000")
  enter(tab, "Stage depth", "3000")
  tab.click("Cameras")
  tab.click("Add a camera")
  tab.click("Dancers")
  enter(tab, "Head count", "30")
  expect tab.count(css(".person")) == 120
}
