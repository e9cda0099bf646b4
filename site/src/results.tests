import test_tabs { BrowserTab, css, open_tab }
import ./helpers { enter, figures, headline, in_the_way, rows }

with test_tabs

// Four dancers in three rows, on a stage so small that they have little choice. The marks are
// (0, 60), (-55, 0), (55, 0) and (0, -60), and camera A is over (0, 450) with its lens at 150.
// The other two cameras are high enough to see over everyone.
fn open_diamond() -> BrowserTab {
  tab = open_tab("/")
  tab.click("Dancers")
  enter(tab, "Head count", "4")
  enter(tab, "Shoulder width", "80")
  tab.click("Formation")
  tab.click("Rows")
  enter(tab, "Number of rows", "3")
  enter(tab, "Least distance apart", "81")
  enter(tab, "Stage width", "200")
  enter(tab, "Stage depth", "200")
  tab.click("Cameras")
  enter(tab, "Camera B height", "400")
  enter(tab, "Camera C height", "400")
  tab
}

test "the tape marks are measured from center stage, in the dancers' directions" {
  tab = open_diamond()
  expect figures(tab) == ["110 cm", "60 cm", "110 × 120 cm"]
  expect rows(tab, "tape") == [
    "1 | Yuna | on the center line | 60 cm downstage",
    "2 | Mina | 55 cm stage right | level with center",
    "3 | Sora | 55 cm stage left | level with center",
    "4 | Haeun | on the center line | 60 cm upstage",
  ]
}

test "the floor draws each dancer on the listed mark, with stage right on the audience's left" {
  tab = open_diamond()
  for at, place in ["0 60", "-55 0", "55 0", "0 -60"] {
    dancer = css(".floor .dancer.shirt-{at}")
    expect tab.attribute(dancer, "transform") == "translate({place})"
  }

  expect tab.attribute(css(".side.right"), "x")?.starts_with("-") == true
  expect tab.texts(css(".side.right")) == ["STAGE RIGHT"]
}

// Yuna's head is 11 above the lens and 390 away, so at Haeun's 510 it hides up to 150 + 14.4.
// Haeun's face runs from 143 to 165, and 21.4 of its 22 is 97.2%.
test "a blocked dancer is listed, outlined and counted, from the camera that fails" {
  tab = open_diamond()
  expect headline(tab) == "Not clear: 1 dancer is blocked"
  expect in_the_way(tab) == ["A Haeun (4) is 98% hidden by Yuna (1)"]
  expect rows(tab, "faces")[0] == "1 | Yuna | 0% | 0% | 0% | 0%"
  expect rows(tab, "faces")[3] == "4 | Haeun | 98% | 0% | 0% | 98%"
  expect tab.texts(css(".share.blocked")) == ["98%"]
  expect tab.texts(css(".monitor header p"))
    == ["3 of 4 in view", "4 of 4 in view", "4 of 4 in view"]
  expect tab.texts(css(".monitor.camera-0 .warning-ring")) == ["98%"]
  expect tab.count(css(".warning-ring")) == 1
  expect tab.texts(css(".floor .dancer.blocked .mark-number")) == ["4"]
  expect tab.attribute(css(".sight-line.blocked"), "d") == "M 0 450 L 0 -60"
}

// At 180, Haeun's face starts at 158, so 6.4 of its 22 is hidden, which is 29.02%.
test "a face that's within the allowance passes, and its share is still shown" {
  tab = open_diamond()
  tab.click("Dancers")
  enter(tab, "Height on mark 4", "180")
  tab.click("Cameras")
  enter(tab, "Allow part of a face to be hidden", "29")
  expect in_the_way(tab) == ["A Haeun (4) is 30% hidden by Yuna (1)"]
  enter(tab, "Allow part of a face to be hidden", "30")
  expect headline(tab) == "Clear from every camera" and tab.is_visible("Nobody is blocked.")
  expect rows(tab, "faces")[3] == "4 | Haeun | 30% | 0% | 0% | 30%"
  expect tab.texts(css(".monitor header p"))[0] == "4 of 4 in view"
}

// Yuna's head is 8 either side at 390, which is an angle of 0.02051, and its top slopes by 11
// / 390.
test "a head is drawn where the camera sees it" {
  tab = open_diamond()
  expect tab.attribute(css(".monitor.camera-0 [data-mark='1'] .head"), "transform")
    == "translate(-2051 -2821) scale(41.02 56.42)"
}

test "sorting the tape marks keeps each dancer with their mark" {
  tab = open_diamond()
  tab.click(css(".tape th button", text: "Side to side"))
  expect rows(tab, "tape")[0] == "2 | Mina | 55 cm stage right | level with center"
}

test "a full stage of thirty has thirty tape marks" {
  tab = open_tab("/")
  enter(tab, "Number of rows", "4")
  tab.click("Dancers")
  enter(tab, "Head count", "30")
  expect rows(tab, "tape").size == 30 and rows(tab, "faces").size == 30
}

// The stage's far left corner is 100 aside and 550 away, and the floor is 150 below the lens.
test "a camera's view has the stage, and the outline is on the face that's blocked" {
  tab = open_diamond()
  outline = tab.attribute(css(".monitor.camera-0 polygon"), "points") else ""
  expect outline.starts_with("-17985,26833 ")
  expect tab.attribute(css(".warning-ring > rect"), "transform")
    == tab.attribute(css(".monitor.camera-0 .shirt-3[data-mark='4'] .head"), "transform")
}

test "a face's close-up is shaded by the head that's in front of it" {
  tab = open_diamond()
  expect tab.attribute(css(".share.blocked .covers rect:first-of-type"), "transform")
    == "translate(-2051 -2821) scale(41.02 56.42)"
}

// Camera B looks along the row. Yuna hides 64.1% of the width of Mina's face and 89.7% of its
// height, and the top of Sora's head adds 0.9%.
test "everyone who is in the way is named, with the camera that they block" {
  tab = open_tab("/")
  tab.click("Rows")
  enter(tab, "Number of rows", "1")
  enter(tab, "Least distance apart", "60")
  enter(tab, "Stage width", "230")
  enter(tab, "Stage depth", "200")
  tab.click("Dancers")
  enter(tab, "Head count", "3")
  tab.click("Cameras")
  enter(tab, "Camera B sideways", "2000")
  enter(tab, "Camera B distance", "100")
  expect in_the_way(tab)[1] == "B Mina (2) is 59% hidden by Yuna (1) and Sora (3)"
}

test "the stage is drawn at its size, round center stage" {
  tab = open_tab("/")
  sides =
    ["x", "y", "width", "height"].map(name => tab.attribute(css(".boards rect"), name) else "")
  expect sides == ["-500", "-300", "1000", "600"]
}

test "the note on shares says what passes, with an allowance and without" {
  tab = open_tab("/")
  note = css(".faces .note")
  expect tab.texts(note) == ["Shares are rounded up. A face passes only if none of it is hidden."]
  tab.click("Cameras")
  for allowance in [1, 10, 50] {
    enter(tab, "Allow part of a face to be hidden", "{allowance}")
    expect tab.texts(note) == ["Shares are rounded up. A face passes at {allowance}% or less."]
  }
}
