// Dancers who miss their marks, as the page shows them.
import test_tabs { css, open_tab, role, wait }
import ./helpers {
  enter, expect_clear_at, explanation, figures, headline, holds_up_to, in_the_way,
  json_before_room_for_error, kneel_front_row, open_at_step_across, open_saved_json, open_with_room,
  shades_under_pin,
}

with test_tabs

test "a room for error that's out of range, blank or not whole changes nothing" {
  tab = open_with_room(5)
  for mistake in ["31", "-1", "", "2.5"] {
    enter(tab, "Room for error", mistake)
    tab.focus("Stage depth")
    expect tab.value("Room for error") == "5"
    expect tab.texts(css(".toast")).count(it => {
      it.contains("Room for error has to be a whole number from 0 to 30.")
    }) == 1

    wait(10s)
  }
}

test "the headline counts those who are blocked and those who are at risk" {
  (across, expected) = each(
    (150, "Clear from every camera"),
    (140, "Not clear: 1 dancer is at risk"),
    (130, "Not clear: 2 dancers are at risk"),
    (120, "Not clear: 1 dancer is blocked, 2 at risk"),
  )

  expect headline(open_at_step_across(across)) == expected
}

test "the search opens the formation up for more room for error" {
  tab = open_with_room(5)
  expect headline(tab) == "Clear from every camera"
  expect figures(tab) == ["150 cm", "60 cm", "762 × 152 cm"]
  expect explanation(tab)
    == "This is the tightest spacing on the map that passes for every face, with the room for error."
  enter(tab, "Room for error", "10")
  expect_clear_at(tab, 160, 60)
}

test "every centimeter is tried if everything on the map leaves someone at risk" {
  tab = open_with_room(5)
  enter(tab, "Stage width", "800")
  expect headline(tab) == "Not clear: 1 dancer is at risk"
  expect explanation(tab).ends_with("Trying every centimeter between its steps…")
  wait(1s)
  expect headline(tab) == "Clear from every camera"
  expect figures(tab) == ["144 cm", "60 cm", "736 × 146 cm"]
  expect explanation(tab).starts_with("No multiple of 5 cm clears everyone")
}

test "the page says so when every spacing that blocks nobody leaves someone at risk" {
  tab = open_with_room(5)
  tab.click("Wedge")
  wait(1s)
  expect headline(tab) == "Not clear: 3 dancers are at risk"
  expect figures(tab)[..2] == ["90 cm", "60 cm"]
  expect explanation(tab)
    == "No spacing on the map or between its steps clears everyone. "
      + "Of those that block nobody, this one has the fewest at risk. "
      + "Try having the front kneel, or raising a camera."
}

test "the verdict says how much room for error the marks hold up to" {
  tab = open_tab("/")
  expect tab.texts(css(".holds dt")) == ["Holds up to"] and holds_up_to(tab) == "0 cm"
  enter(tab, "Room for error", "5")
  expect holds_up_to(tab) == "7 cm" and tab.is_visible("Nobody is blocked or at risk.")
  enter(tab, "Room for error", "10")
  expect holds_up_to(tab) == "11 cm"

  tab.click("Undo")
  enter(tab, "Stage width", "800")
  wait(1s)
  expect holds_up_to(tab) == "5 cm"
}

test "a kneeling front row holds up to more than was asked for" {
  tab = open_tab("/")
  kneel_front_row(tab)
  tab.click("Formation")
  for (room, across, back, most) in [(0, 80, 70, 20), (10, 80, 70, 20), (30, 110, 95, 30)] {
    enter(tab, "Room for error", "{room}")
    expect headline(tab) == "Clear from every camera" and holds_up_to(tab) == "{most} cm"
    expect figures(tab)[..2] == ["{across} cm", "{back} cm"]
  }
}

test "a lone dancer is clear with any room for error, and holds up to nothing" {
  tab = open_saved_json(json_before_room_for_error)
  enter(tab, "Room for error", "30")
  tab.click("Dancers")
  enter(tab, "Head count", "1")
  expect headline(tab) == "Clear from every camera" and holds_up_to(tab) is none
}

test "each face that's at risk is listed with its worst share, until that's allowed" {
  tab = open_at_step_across(130)
  expect in_the_way(tab) == [
    "B Seoyeon could be up to 6% hidden by Haeun (4)",
    "C Chaewon could be up to 22% hidden by Jiwoo (5)",
  ]
  expect tab.texts(css(".share")) == List.filled(33, "0%") and holds_up_to(tab) == "0 cm"
  expect tab.count(css(".verdict.at-risk")) == 1

  tab.click("Cameras")
  enter(tab, "Allow part of a face to be hidden", "22")
  expect headline(tab) == "Clear from every camera" and in_the_way(tab) == []
  enter(tab, "Allow part of a face to be hidden", "21")
  expect in_the_way(tab) == ["C Chaewon could be up to 22% hidden by Jiwoo (5)"]
}

test "those who are blocked come first, and then the marks hold up to nothing" {
  tab = open_at_step_across(120)
  expect in_the_way(tab) == [
    "C Chaewon (9) is 12% hidden by Jiwoo (5)",
    "C Dain could be up to 11% hidden by Sora (3)",
    "B Seoyeon could be up to 37% hidden by Haeun (4)",
  ]
  expect not tab.is_visible("Holds up to") and tab.count(css(".verdict.at-risk")) == 0
}

test "a dancer at risk gets their mark's number if another has the same name" {
  tab = open_at_step_across(130)
  tab.click("Dancers")
  enter(tab, "Name on mark 1", "Seoyeon")
  expect in_the_way(tab)[0] == "B Seoyeon (8) could be up to 6% hidden by Haeun (4)"
}

test "a wedge's dancers are each at risk from the one in front" {
  tab = open_with_room(5)
  tab.click("Wedge")
  wait(1s)
  expect in_the_way(tab).map(it => (it.cut_text(" could").0, it.cut_text(" by ").1 else ""))
    == [("C Nari", "Haeun (4)"), ("C Seoyeon", "Nari (6)"), ("C Bora", "Seoyeon (8)")]
  expect holds_up_to(tab) == "1 cm"
}

test "the map has a shade for spacings that block nobody, but leave someone at risk" {
  tab = open_at_step_across(130)
  expect tab.texts(css(".legend span"))
    == ["Clear", "At risk", "1 or 2 blocked", "3 or more", "Doesn't fit"]
  for (notch, shade) in [(7, "near"), (13, "clear"), (9, "at_risk")] {
    tab.type(role(:field, "Step across"), "{notch}")
    expect shades_under_pin(tab) == [shade]
  }

  enter(tab, "Room for error", "0")
  expect shades_under_pin(tab) == ["clear"] and not tab.is_visible("At risk")
}
