// What's drawn on the floor. Its labels and its drags have files of their own.
import test_tabs { css, open_tab }
import ./helpers { enter, open_at_step_across, open_diamond }

with test_tabs

test "the stage is drawn at its size, round center stage" {
  tab = open_tab("/")
  sides =
    ["x", "y", "width", "height"].map(name => tab.attribute(css(".boards rect"), name) else "")
  expect sides == ["-500", "-300", "1000", "600"]
}

test "the floor draws each dancer on the listed mark, with stage right on the audience's left" {
  tab = open_diamond()
  for at, place in ["0 60", "-55 0", "55 0", "0 -60"] {
    dancer = css(".floor .dancer.shirt-{at}")
    expect tab.attribute(dancer, "transform") == "translate({place})"
  }

  expect tab.attribute(css(".side.right"), "x")?.starts_with("-") == true
  expect tab.texts(css(".side.right")) == ["STAGE RIGHT"]
}

test "the floor draws each dancer's circle, if there's any room for error" {
  tab = open_tab("/")
  expect tab.count(css(".room-for-error")) == 0
  enter(tab, "Room for error", "12")
  expect tab.count(css(".floor .dancer .room-for-error[r='12']")) == 11
  expect tab.texts(css(".floor .mark-number")) == List.filled_by(11, at => "{at + 1}")
  expect tab.texts(css(".floor .key li")) == ["Within 12 cm", "At risk", "Blocked"]
}

// Dain is at (69, -64) and Seoyeon at (-201, -21). Cameras B and C are over (-250, 600) and (300,
// 550).
test "the floor and the views tell those at risk from those who are blocked" {
  tab = open_at_step_across(120)
  expect tab.texts(css(".floor .dancer.blocked .name")) == ["Chaewon"]
  expect tab.texts(css(".floor .dancer.at-risk .name")) == ["Dain", "Seoyeon"]
  expect tab.count(css(".sight-line.at-risk")) == 2
  expect tab.attribute(css(".sight-line.at-risk.camera-1"), "d") == "M -250 600 L -201 -21"
  expect tab.attribute(css(".sight-line.at-risk.camera-2"), "d") == "M 300 550 L 69 -64"

  expect tab.texts(css(".monitor header p"))
    == ["11 of 11 in view", "11 of 11 in view, 1 at risk", "10 of 11 in view, 1 at risk"]
  expect tab.texts(css(".monitor.camera-2 .warning-ring")) == ["12%", "≤11%"]
  expect tab.texts(css(".warning-ring.at-risk")) == ["≤37%", "≤11%"]
  expect tab.attribute(css(".monitor.camera-1 .warning-ring > rect"), "transform")
    == tab.attribute(css(".monitor.camera-1 [data-mark='8'] .head"), "transform")
}
