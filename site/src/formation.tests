// The fields under Formation, and what the page says when nothing fits.
import test_tabs { css, open_tab, wait }
import ./helpers { enter, explanation, figures, headline, holds_up_to, open_with_room, round_to }

with test_tabs

test "a single row is as tight as the least distance lets it be" {
  tab = open_tab("/")
  tab.click("Rows")
  enter(tab, "Number of rows", "1")
  expect figures(tab) == ["80 cm", "800 × 0 cm"]
  expect not tab.is_visible("Least step back")
  enter(tab, "Least distance apart", "92")
  expect figures(tab) == ["95 cm", "950 × 0 cm"]
}

// Each step of an open wedge is a diagonal, and the one of 50 by 65 is 82 long.
test "an open wedge keeps the least step back" {
  tab = open_tab("/")
  tab.click("Open wedge")
  expect figures(tab) == ["50 cm", "65 cm", "500 × 325 cm"]
  enter(tab, "Least step back", "100")
  expect figures(tab)[1] == "100 cm"
}

// Ten chords of 85 that turn 12 degrees each have a radius of 406.6. So the arc is 2 r sin 60 wide
// and r / 2 deep. At a step of 80, rounding to whole centimeters would leave two marks too near.
test "an arc follows its curve" {
  tab = open_tab("/")
  enter(tab, "Number of rows", "1")
  enter(tab, "Curve", "120")
  expect figures(tab) == ["85 cm", "704 × 204 cm"]
}

test "a stage that's too small gets no marks, and a sentence that says why" {
  tab = open_tab("/")
  enter(tab, "Stage width", "250")
  expect headline(tab) == "Looking for room"
  wait(1s)
  expect headline(tab) == "This formation doesn't fit"
  expect explanation(tab)
    == "No spacing that was tried keeps everyone on the stage and 80 cm apart. "
      + "The steps go from 20 to 300 cm. "
      + "Try another shape, a larger stage or smaller distances."
  expect tab.count(css(".dancer")) == 0 and tab.count(css(".monitor")) == 0
  enter(tab, "Stage width", "1000")
  expect headline(tab) == "Clear from every camera"
  enter(tab, "Stage depth", "200")
  tab.click("Wedge")
  wait(1s)
  expect headline(tab) == "This formation doesn't fit"
}

test "the sentence gives the shoulders' width, where that's what keeps the dancers apart" {
  tab = open_tab("/")
  enter(tab, "Least distance apart", "30")
  enter(tab, "Stage width", "200")
  wait(1s)
  expect explanation(tab).contains("on the stage and 42 cm apart.")
}

test "a least step back that rules everything out is blamed, and the advice works" {
  tab = open_tab("/")
  tab.click("Wedge")
  enter(tab, "Least step back", "120")
  wait(1s)
  expect headline(tab) == "This formation doesn't fit"
  expect explanation(tab)
    == "The least step back of 120 cm rules out every spacing that was found to fit. "
      + "Lower it to 110 cm, or try a larger stage."
  enter(tab, "Least step back", "110")
  expect figures(tab)[1] == "110 cm"
}

test "an entry that's out of range, blank or not whole changes nothing" {
  tab = open_tab("/")
  before = figures(tab)
  for mistake in ["10", "", "900.5"] {
    enter(tab, "Stage width", mistake)
    tab.focus("Stage depth")
    expect figures(tab) == before and tab.value("Stage width") == "1000"
    expect tab.count(
      css(".toast"),
      showing: "Stage width has to be a whole number from 200 to 3000.",
    ) == 1
    wait(10s)
  }
}

test "a room for error that's out of range, blank or not whole changes nothing" {
  tab = open_with_room(5)
  for mistake in ["31", "-1", "", "2.5"] {
    enter(tab, "Room for error", mistake)
    tab.focus("Stage depth")
    expect tab.value("Room for error") == "5"
    expect tab.texts(css(".toast")).count(it => {
      it.contains("Room for error has to be a whole number from 0 to 30.")
    }) == 1

    wait(10s)
  }
}

test "a distance that's less than the shoulders' width gives way to it" {
  tab = open_tab("/")
  tab.click("Rows")
  enter(tab, "Number of rows", "1")
  enter(tab, "Least distance apart", "30")
  expect figures(tab)[0] == "45 cm"
  expect tab.is_visible("Marks stay 42 cm apart, so that shoulders don't collide.")
}

test "a row that only just fits has no marks once they're rounded" {
  tab = open_tab("/")
  tab.click("Rows")
  enter(tab, "Number of rows", "1")
  enter(tab, "Least distance apart", "85")
  enter(tab, "Stage width", "900")
  expect headline(tab) == "Clear from every camera"
  expect figures(tab)[0] == "85 cm" and holds_up_to(tab) == "18 cm"
  round_to(tab, 10)
  wait(1s)
  expect headline(tab) == "This formation doesn't fit" and tab.count(css(".tape")) == 0
}
