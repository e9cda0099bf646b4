// The verdict, what the marks hold up to, and the list of who is in the way.
import test_tabs { css, open_tab, wait }
import ./helpers {
  enter, figures, headline, holds_up_to, in_the_way, json_before_room_for_error, kneel_front_row,
  open_at_step_across, open_diamond, open_saved_json, open_with_room, rows,
}

with test_tabs

// Yuna's head is 11 above the lens and 390 away, so at Haeun's 510 it hides up to 150 + 14.4.
// Haeun's face runs from 143 to 165, and 21.4 of its 22 is 97.2%.
test "a blocked dancer is listed, outlined and counted, from the camera that fails" {
  tab = open_diamond()
  expect headline(tab) == "Not clear: 1 dancer is blocked"
  expect in_the_way(tab) == ["A Haeun (4) is 98% hidden by Yuna (1)"]
  expect rows(tab, "faces")[0] == "1 | Yuna | 0% | 0% | 0% | 0%"
  expect rows(tab, "faces")[3] == "4 | Haeun | 98% | 0% | 0% | 98%"
  expect tab.texts(css(".share.blocked")) == ["98%"]
  expect tab.texts(css(".monitor header p"))
    == ["3 of 4 in view", "4 of 4 in view", "4 of 4 in view"]
  expect tab.texts(css(".monitor.camera-0 .warning-ring")) == ["98%"]
  expect tab.count(css(".warning-ring")) == 1
  expect tab.texts(css(".floor .dancer.blocked .mark-number")) == ["4"]
  expect tab.attribute(css(".sight-line.blocked"), "d") == "M 0 450 L 0 -60"
}

// At 180, Haeun's face starts at 158, so 6.4 of its 22 is hidden, which is 29.02%.
test "a face that's within the allowance passes, and its share is still shown" {
  tab = open_diamond()
  tab.click("Dancers")
  enter(tab, "Height on mark 4", "180")
  tab.click("Cameras")
  enter(tab, "Allow part of a face to be hidden", "29")
  expect in_the_way(tab) == ["A Haeun (4) is 30% hidden by Yuna (1)"]
  enter(tab, "Allow part of a face to be hidden", "30")
  expect headline(tab) == "Clear from every camera" and tab.is_visible("Nobody is blocked.")
  expect rows(tab, "faces")[3] == "4 | Haeun | 30% | 0% | 0% | 30%"
  expect tab.texts(css(".monitor header p"))[0] == "4 of 4 in view"
}

// Camera B looks along the row. Yuna hides 64.1% of the width of Mina's face and 89.7% of its
// height, and the top of Sora's head adds 0.9%.
test "everyone who is in the way is named, with the camera that they block" {
  tab = open_tab("/")
  tab.click("Rows")
  enter(tab, "Number of rows", "1")
  enter(tab, "Least distance apart", "60")
  enter(tab, "Stage width", "230")
  enter(tab, "Stage depth", "200")
  tab.click("Dancers")
  enter(tab, "Head count", "3")
  tab.click("Cameras")
  enter(tab, "Camera B sideways", "2000")
  enter(tab, "Camera B distance", "100")
  expect in_the_way(tab)[1] == "B Mina (2) is 59% hidden by Yuna (1) and Sora (3)"
}

test "the headline counts those who are blocked and those who are at risk" {
  (across, expected) = each(
    (150, "Clear from every camera"),
    (140, "Not clear: 1 dancer is at risk"),
    (130, "Not clear: 2 dancers are at risk"),
    (120, "Not clear: 1 dancer is blocked, 2 at risk"),
  )

  expect headline(open_at_step_across(across)) == expected
}

test "the verdict says how much room for error the marks hold up to" {
  tab = open_tab("/")
  expect tab.texts(css(".holds dt")) == ["Holds up to"] and holds_up_to(tab) == "0 cm"
  enter(tab, "Room for error", "5")
  expect holds_up_to(tab) == "7 cm" and tab.is_visible("Nobody is blocked or at risk.")
  enter(tab, "Room for error", "10")
  expect holds_up_to(tab) == "11 cm"

  tab.click("Undo")
  enter(tab, "Stage width", "800")
  wait(1s)
  expect holds_up_to(tab) == "5 cm"
}

test "a kneeling front row holds up to more than was asked for" {
  tab = open_tab("/")
  kneel_front_row(tab)
  tab.click("Formation")
  for (room, across, back, most) in [(0, 80, 70, 20), (10, 80, 70, 20), (30, 110, 95, 30)] {
    enter(tab, "Room for error", "{room}")
    expect headline(tab) == "Clear from every camera" and holds_up_to(tab) == "{most} cm"
    expect figures(tab)[..2] == ["{across} cm", "{back} cm"]
  }
}

test "a lone dancer is clear with any room for error, and holds up to nothing" {
  tab = open_saved_json(json_before_room_for_error)
  enter(tab, "Room for error", "30")
  tab.click("Dancers")
  enter(tab, "Head count", "1")
  expect headline(tab) == "Clear from every camera" and holds_up_to(tab) is none
}

test "each face that's at risk is listed with its worst share, until that's allowed" {
  tab = open_at_step_across(130)
  expect in_the_way(tab) == [
    "B Seoyeon could be up to 6% hidden by Haeun (4)",
    "C Chaewon could be up to 22% hidden by Jiwoo (5)",
  ]
  expect tab.texts(css(".share")) == List.filled(33, "0%") and holds_up_to(tab) == "0 cm"
  expect tab.count(css(".verdict.at-risk")) == 1

  tab.click("Cameras")
  enter(tab, "Allow part of a face to be hidden", "22")
  expect headline(tab) == "Clear from every camera" and in_the_way(tab) == []
  enter(tab, "Allow part of a face to be hidden", "21")
  expect in_the_way(tab) == ["C Chaewon could be up to 22% hidden by Jiwoo (5)"]
}

test "those who are blocked come first, and then the marks hold up to nothing" {
  tab = open_at_step_across(120)
  expect in_the_way(tab) == [
    "C Chaewon (9) is 12% hidden by Jiwoo (5)",
    "C Dain could be up to 11% hidden by Sora (3)",
    "B Seoyeon could be up to 37% hidden by Haeun (4)",
  ]
  expect not tab.is_visible("Holds up to") and tab.count(css(".verdict.at-risk")) == 0
}

test "a dancer at risk gets their mark's number if another has the same name" {
  tab = open_at_step_across(130)
  tab.click("Dancers")
  enter(tab, "Name on mark 1", "Seoyeon")
  expect in_the_way(tab)[0] == "B Seoyeon (8) could be up to 6% hidden by Haeun (4)"
}

test "a wedge's dancers are each at risk from the one in front" {
  tab = open_with_room(5)
  tab.click("Wedge")
  wait(1s)
  expect in_the_way(tab).map(it => (it.cut_text(" could").0, it.cut_text(" by ").1 else ""))
    == [("C Nari", "Haeun (4)"), ("C Seoyeon", "Nari (6)"), ("C Bora", "Seoyeon (8)")]
  expect holds_up_to(tab) == "1 cm"
}
