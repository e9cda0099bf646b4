// What the table of shares says.
import test_tabs { css, open_tab }
import ./helpers { enter, open_at_step_across, open_diamond, rows }

with test_tabs

test "a face's close-up is shaded by the head that's in front of it" {
  tab = open_diamond()
  expect tab.attribute(css(".share.blocked .covers rect:first-of-type"), "transform")
    == "translate(-2051 -2821) scale(41.02 56.42)"
}

test "the note on shares says what passes, with an allowance and without" {
  tab = open_tab("/")
  note = css(".faces .note")
  expect tab.texts(note) == ["Shares are rounded up. A face passes only if none of it is hidden."]
  tab.click("Cameras")
  for allowance in [1, 10, 50] {
    enter(tab, "Allow part of a face to be hidden", "{allowance}")
    expect tab.texts(note) == ["Shares are rounded up. A face passes at {allowance}% or less."]
  }
}

test "the table adds each dancer's highest worst share, if there's any room for error" {
  tab = open_at_step_across(120)
  expect rows(tab, "faces")[6..9] == [
    "7 | Dain | 0% | 0% | 0% | 0% | 11%",
    "8 | Seoyeon | 0% | 0% | 0% | 0% | 37%",
    "9 | Chaewon | 0% | 0% | 12% | 12% | 38%",
  ]

  tab.click(css(".faces th button", text: "Worst"))
  expect rows(tab, "faces")[10].starts_with("9 | Chaewon")
  enter(tab, "Room for error", "0")
  expect rows(tab, "faces").has("9 | Chaewon | 0% | 0% | 12% | 12%")
}
