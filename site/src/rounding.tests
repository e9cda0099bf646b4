// Marks that are rounded to 5 or 10 cm, as the page shows them.
import test_tabs { css, open_tab, role }
import ./helpers {
  camera_places, enter, expect_clear_at, explanation, figures, headline, in_the_way,
  kneel_front_row, open_rounded, open_saved, round_to, rows,
}
import ./rules/setup { Setup, Spacing, example }

with test_tabs

test "the marks are listed, drawn and measured as they're rounded" {
  tab = open_rounded(5)
  expect headline(tab) == "Clear from every camera"
  expect figures(tab) == ["130 cm", "60 cm", "670 × 130 cm"]
  expect tab.attribute(css(".floor .dancer", showing: "Mina"), "transform") == "translate(-130 10)"
  for is_printing in [false, true] {
    tab.set_printing(is_printing)
    expect rows(tab, "tape")[0] == "1 | Yuna | on the center line | 15 cm upstage"
    expect rows(tab, "tape")[1] == "2 | Mina | 130 cm stage right | 10 cm downstage"
    expect rows(tab, "tape")[10] == "11 | Eunji | 335 cm stage left | 65 cm downstage"
    expect tab.texts(css(".tape .rounding")) == ["Marks are rounded to 5 cm."]
  }
}

test "rounded marks keep their room for error" {
  tab = open_tab("/")
  enter(tab, "Room for error", "5")
  round_to(tab, 5)
  expect headline(tab) == "Clear from every camera"
  expect figures(tab) == ["150 cm", "60 cm", "760 × 150 cm"]
  expect rows(tab, "tape")[1] == "2 | Mina | 150 cm stage right | level with center"
  expect rows(tab, "tape")[8] == "9 | Chaewon | 245 cm stage left | 25 cm upstage"
  expect tab.is_visible("Stay within 5 cm of your mark.")
}

test "an upstage half goes downstage" {
  tab = open_tab("/")
  enter(tab, "Room for error", "10")
  expect rows(tab, "tape")[7] == "8 | Seoyeon | 259 cm stage right | 25 cm upstage"
  expect rows(tab, "tape")[9] == "10 | Bora | 404 cm stage right | 80 cm downstage"
  round_to(tab, 10)
  expect headline(tab) == "Clear from every camera"
  expect figures(tab) == ["160 cm", "60 cm", "800 × 160 cm"]
  expect rows(tab, "tape")[7] == "8 | Seoyeon | 260 cm stage right | 20 cm upstage"
  expect rows(tab, "tape")[9] == "10 | Bora | 400 cm stage right | 80 cm downstage"
  expect tab.is_visible("Marks are rounded to 10 cm.")
}

// The map of rows goes across from 80, and back from 60.
test "at one's own spacing, both rows go downstage and the two sides still match" {
  tab = open_tab("/")
  kneel_front_row(tab)
  tab.click("Formation")
  tab.type(role(:field, "Step across"), "6")
  tab.type(role(:field, "Step back"), "6")
  for (choice, width, aside, front, back) in [(1, 550, 55, 45, 45), (10, 560, 60, 50, 40)] {
    round_to(tab, choice)
    expect headline(tab) == "Clear from every camera"
    expect figures(tab) == ["110 cm", "90 cm", "{width} × 90 cm"]
    listed = rows(tab, "tape")
    expect listed[..5].all(it => it.ends_with("| {front} cm downstage"))
    expect listed[5..].all(it => it.ends_with("| {back} cm upstage"))
    expect listed[5].starts_with("6 | Nari | {aside} cm stage right")
    expect listed[6].starts_with("7 | Dain | {aside} cm stage left")
  }
}

// In whole centimeters, 130 by 60 is the first visit's answer.
test "a spacing that rounding spoils isn't called clear, and the search finds another" {
  own_spacing = Spacing { across: 130, back: 60 }
  tab = open_saved(Setup { ..example(), own_spacing })
  expect headline(tab) == "Clear from every camera"
  round_to(tab, 10)
  expect headline(tab) == "Not clear: 1 dancer is blocked"
  expect in_the_way(tab) == ["C Chaewon (9) is 14% hidden by Jiwoo (5)"]
  tab.click("Find the tightest")
  expect_clear_at(tab, 120, 60)
}

// Rows that are 60 or 65 apart both round to 30 from center.
test "a spacing that has given way isn't called one's own, even if it rounds to the same marks" {
  own_spacing = Spacing { across: 120, back: 60 }
  tab = open_saved(Setup { ..example(), shape: :rows, rounding: 10, own_spacing })
  before = rows(tab, "tape")
  expect explanation(tab).starts_with("This is your own spacing.")
  enter(tab, "Least step back", "65")
  expect figures(tab)[..2] == ["120 cm", "65 cm"] and rows(tab, "tape") == before
  expect explanation(tab) == "Your spacing no longer fits, so this is the nearest on the map."
}

test "the cameras and the stage's size aren't rounded" {
  tab = open_rounded(5)
  usual = rows(tab, "tape")
  tab.click("Undo")
  tab.click("Cameras")
  enter(tab, "Camera A sideways", "3")
  enter(tab, "Camera A height", "152")
  tab.click("Formation")
  round_to(tab, 5)
  expect rows(tab, "tape") == usual
  expect camera_places(tab)[0] == "A 3 cm stage left, 650 cm downstage, lens at 152 cm"
  enter(tab, "Stage width", "998")
  enter(tab, "Stage depth", "604")
  expect tab.texts(css(".stage-size")) == ["Stage width × depth: 998 × 604 cm"]
  expect camera_places(tab)[0].contains("652 cm downstage")
}
