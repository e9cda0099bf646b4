// Undo and redo, by the buttons and by the keys, in and out of fields.
import test_tabs { BrowserTab, css, open_tab, role }
import ./helpers { enter, expect_clear_at, open_in_chromium, round_to, rows, stage_size }

with test_tabs

test "each change is one step to undo, and a change to nothing is none" {
  tab = open_tab("/")
  tab.click("Arc")
  expect tab.is_disabled("Undo")
  enter(tab, "Stage width", "800")
  enter(tab, "Stage width", "700")
  tab.click("Undo")
  expect tab.value("Stage width") == "800"
  tab.press_in("Rows", "ctrl+z")
  expect tab.value("Stage width") == "1000" and tab.is_disabled("Undo")
  tab.press("ctrl+shift+z")
  tab.click("Redo")
  expect tab.value("Stage width") == "700" and tab.is_disabled("Redo")
}

test "starting over can be undone" {
  tab = open_tab("/")
  enter(tab, "Stage width", "800")
  tab.click("Start over")
  expect tab.value("Stage width") == "1000" and tab.is_disabled("Start over")
  tab.click("Undo")
  expect tab.value("Stage width") == "800"
}

test "the rounding starts at 1, and is one step to undo" {
  tab = open_tab("/")
  expect tab.texts(css("[aria-label='Round marks to'] option")) == ["1 cm", "5 cm", "10 cm"]
  expect tab.value("Round marks to") == "1"
  round_to(tab, 5)
  expect tab.has_text(css(".tape"), "rounded")
  tab.click("Undo")
  expect not tab.has_text(css(".tape"), "rounded")
  expect tab.value("Round marks to") == "1" and tab.is_disabled("Undo")
  expect rows(tab, "tape")[1] == "2 | Mina | 128 cm stage right | 8 cm downstage"
}

fn expect_first_eleven(tab: BrowserTab) {
  expect tab.value("Head count") == "11"
  expect tab.value("Name on mark 10") == "Bora" and tab.value("Height on mark 10") == "174"
  expect tab.value("Name on mark 11") == "Eunji" and tab.value("Height on mark 11") == "173"
  expect_clear_at(tab, 130, 60)
}

test "Ctrl+Z after a lower head count brings back the dancers' names and heights" {
  tab = open_in_chromium()
  tab.click("Dancers")
  tab.type("Head count", "9")
  tab.press(each("enter", "tab"))
  tab.press("ctrl+z")
  expect_first_eleven(tab)
  tab.click(css("h1"))
  expect_first_eleven(tab)
  tab.reload()
  tab.click("Dancers")
  expect_first_eleven(tab)
}

fn expect_width(tab: BrowserTab, width: Int) {
  expect tab.value("Stage width") == "{width}"
  expect stage_size(tab) == "{width} × 600 cm"
}

test "the field and the sheet agree after an undo, a redo, and an undo of typing" {
  tab = open_in_chromium()
  enter(tab, "Stage width", "1200")
  tab.press("ctrl+z")
  expect_width(tab, 1000)
  tab.press(each("ctrl+shift+z", "ctrl+y"))
  expect_width(tab, 1200)
  tab.type("Stage width", "900")
  tab.press("ctrl+z")
  expect_width(tab, 1200)
  tab.press("ctrl+z")
  expect_width(tab, 1000)
  enter(tab, "Stage width", "1200")
  expect_width(tab, 1200)
}

// What's saved, and what these fields hold.
fn state(tab: BrowserTab, labels: [Str]) -> List<Text> {
  [tab.stored(:local, "setup") else ""] + labels.map(label => tab.value(role(:field, label)))
}

// The fields of one part of the setup, each with something new to type in it.
fn each_part() -> (Str, List<(Str, Str)>) {
  each(
    ("Formation", [("Curve", "80"), ("Stage depth", "700"), ("Room for error", "3")]),
    ("Dancers", [("Name on mark 2", "미나"), ("Height on mark 3", "150"), ("Head count", "4")]),
    ("Cameras", [("Camera B sideways", "-300"), ("Allow part of a face to be hidden", "5")]),
  )
}

test "after any entry, the keys do what the buttons do, wherever the focus is" {
  set_time_limit(120s)
  (part, entries) = each_part()
  labels = entries.map(entry => entry.0) + ["Step across"]
  tab = open_in_chromium()
  enter(tab, "Stage width", "1100")
  tab.click(part)
  for (label, typed) in entries {
    enter(tab, label, typed)
    after = state(tab, labels)
    tab.click("Undo")
    before = state(tab, labels)
    tab.click("Redo")
    for focus in labels.map(it => role(:field, it)) + [role(:button, "Print")] {
      tab.press_in(focus, "ctrl+z")
      expect state(tab, labels) == before and before != after
      tab.press("ctrl+shift+z")
      expect state(tab, labels) == after
    }
  }
}

test "in a field with typing that hasn't been entered, the keys undo that and nothing else" {
  set_time_limit(120s)
  (part, entries) = each_part()
  labels = entries.map(entry => entry.0)
  tab = open_in_chromium()
  enter(tab, "Stage width", "1100")
  enter(tab, "Stage width", "1200")
  tab.click("Undo")
  tab.click(part)
  before = state(tab, labels)
  for (label, typed) in entries {
    for text in [Text(typed), "", "-", tab.value(label)] {
      tab.type(label, text)
      tab.press("ctrl+shift+z")
      tab.press("ctrl+z")
      expect state(tab, labels) == before
    }

    tab.click(css("h1"))
    expect state(tab, labels) == before and tab.count(css(".toast")) == 0
  }
}

test "typing that's entered, or turned down, no longer stands in the way of an undo" {
  tab = open_in_chromium()
  enter(tab, "Stage width", "1200")
  tab.type("Stage width", each("1200", "5"))
  tab.press(each("enter", "tab"))
  tab.press_in("Stage width", "ctrl+z")
  expect_width(tab, 1000)
  enter(tab, "Stage width", "1200")
  expect_width(tab, 1200)
}
