// The keys for undo and redo, in and out of fields.
import test_tabs { BrowserTab, css, open_tab }
import ./helpers { enter, figures, headline }

with test_tabs

fn expect_first_eleven(tab: BrowserTab) {
  expect tab.value("Head count") == "11"
  expect tab.value("Name on mark 10") == "Bora" and tab.value("Height on mark 10") == "174"
  expect tab.value("Name on mark 11") == "Eunji" and tab.value("Height on mark 11") == "173"
  expect headline(tab) == "Clear from every camera" and figures(tab)[..2] == ["130 cm", "60 cm"]
}

// A field's own undo is the browser's, so this asks for a layout, which takes a test to Chromium.
fn open_in_chromium() -> BrowserTab {
  tab = open_tab("/")
  _ = tab.bounding_box(css("h1"))
  tab
}

test "Ctrl+Z after a lower head count brings back the dancers' names and heights" {
  tab = open_in_chromium()
  tab.click("Dancers")
  tab.type("Head count", "9")
  tab.press(each("enter", "tab"))
  tab.press("ctrl+z")
  expect_first_eleven(tab)
  tab.click(css("h1"))
  expect_first_eleven(tab)
  tab.reload()
  tab.click("Dancers")
  expect_first_eleven(tab)
}

fn expect_width(tab: BrowserTab, width: Int) {
  expect tab.value("Stage width") == "{width}"
  expect tab.texts(css(".stage-size .measure")) == ["{width} × 600 cm"]
}

test "the field and the sheet agree after an undo, a redo, and an undo of typing" {
  tab = open_in_chromium()
  enter(tab, "Stage width", "1200")
  tab.press("ctrl+z")
  expect_width(tab, 1000)
  tab.press(each("ctrl+shift+z", "ctrl+y"))
  expect_width(tab, 1200)
  tab.type("Stage width", "900")
  tab.press("ctrl+z")
  expect_width(tab, 1200)
  tab.press("ctrl+z")
  expect_width(tab, 1000)
}
