// The search, as the page runs it: on the map, and then between the map's steps.
import test_tabs { BrowserTab, css, open_tab, wait }
import ./helpers { enter, expect_clear_at, explanation, figures, headline, open_with_room, slide }

with test_tabs

test "the page says so when no spacing would clear everyone" {
  tab = open_tab("/")
  enter(tab, "Stage width", "600")
  expect headline(tab) == "Not clear: 2 dancers are blocked"
  expect explanation(tab).ends_with("Trying every centimeter between its steps…")
  wait(1s)
  expect headline(tab) == "Not clear: 2 dancers are blocked"
  expect explanation(tab)
    == "No spacing on the map or between its steps clears everyone, and this one blocks the fewest. "
      + "Try having the front kneel, or raising a camera."
  expect tab.attribute(css("path.shade-clear"), "d") == ""
  slide(tab, "Step across", 100)
  expect tab.is_visible("This is your own spacing. No other on the map clears everyone either.")
}

// A step of 125 leaves a face hidden from camera C, and one of 130 is too wide for the stage.
fn open_between_steps() -> BrowserTab {
  tab = open_tab("/")
  enter(tab, "Stage width", "700")
  tab.click("Cameras")
  enter(tab, "Camera C sideways", "290")
  tab
}

test "a clear spacing is found even if it's between the map's steps" {
  tab = open_between_steps()
  wait(1s)
  expect_clear_at(tab, 127, 60)
  expect explanation(tab)
    == "No multiple of 5 cm clears everyone, so this is the tightest spacing in whole centimeters."
  expect tab.attribute(css(".pin.outer"), "d")?.starts_with("M 8.4 ") == true

  slide(tab, "Step across", 120)
  expect figures(tab)[0] == "120 cm" and headline(tab).starts_with("Not clear")
  tab.click("Find the tightest")
  expect figures(tab)[0] == "127 cm"
}

test "what's found between the steps isn't shown for another setup" {
  tab = open_between_steps()
  wait(each(0s, 1s))
  enter(tab, "Camera C sideways", "310")
  expect headline(tab).starts_with("Not clear")
  wait(1s)
  expect headline(tab).starts_with("Not clear") and explanation(tab).contains("blocks the fewest")
  tab.click("Undo")
  wait(1s)
  expect headline(tab) == "Clear from every camera"
}

// Ten steps of 91 and the shoulders take 952, and ten of 95 take 992.
test "dancers who fit only between the map's steps still get their marks" {
  tab = open_tab("/")
  tab.click("Rows")
  enter(tab, "Number of rows", "1")
  slide(tab, "Step across", 90)
  enter(tab, "Least distance apart", "91")
  enter(tab, "Stage width", "960")
  wait(1s)
  expect figures(tab) == ["91 cm", "910 × 0 cm"]
    and tab.count(css(".tape tbody .chip-number")) == 11
  expect explanation(tab).starts_with("No multiple of 5 cm") and tab.count(css(".map")) == 0

  tab.click("Start over")
  tab.click("Wedge")
  enter(tab, "Stage width", "522")
  enter(tab, "Stage depth", "362")
  wait(1s)
  expect figures(tab)[..2] == ["48 cm", "64 cm"]
}

test "the page doesn't deny a clear spacing that the least step back has ruled out" {
  tab = open_tab("/")
  tab.click("Wedge")
  expect headline(tab) == "Clear from every camera"
  enter(tab, "Least step back", "100")
  wait(1s)
  expect explanation(tab).starts_with("No spacing on the map or between its steps clears everyone")
}

test "the search opens the formation up for more room for error" {
  tab = open_with_room(5)
  expect headline(tab) == "Clear from every camera"
  expect figures(tab) == ["150 cm", "60 cm", "762 × 152 cm"]
  expect explanation(tab)
    == "This is the tightest spacing on the map that passes for every face, with the room for error."
  enter(tab, "Room for error", "10")
  expect_clear_at(tab, 160, 60)
}

test "every centimeter is tried if everything on the map leaves someone at risk" {
  tab = open_with_room(5)
  enter(tab, "Stage width", "800")
  expect headline(tab) == "Not clear: 1 dancer is at risk"
  expect explanation(tab).ends_with("Trying every centimeter between its steps…")
  wait(1s)
  expect headline(tab) == "Clear from every camera"
  expect figures(tab) == ["144 cm", "60 cm", "736 × 146 cm"]
  expect explanation(tab).starts_with("No multiple of 5 cm clears everyone")
}

test "the page says so when every spacing that blocks nobody leaves someone at risk" {
  tab = open_with_room(5)
  tab.click("Wedge")
  wait(1s)
  expect headline(tab) == "Not clear: 3 dancers are at risk"
  expect figures(tab)[..2] == ["90 cm", "60 cm"]
  expect explanation(tab)
    == "No spacing on the map or between its steps clears everyone. "
      + "Of those that block nobody, this one has the fewest at risk. "
      + "Try having the front kneel, or raising a camera."
}
