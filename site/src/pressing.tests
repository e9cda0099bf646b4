// A press that comes straight after typing, with no Enter in between.
import test_tabs { BrowserTab, css, open_tab, role, wait }
import ./helpers { cast, explanation, figures, headline, open_saved }
import ./rules/setup { Setup, Spacing, example }

with test_tabs

const map = role(:img, "Map of spacings")

fn open_tall(setup: Setup) -> BrowserTab {
  tab = open_saved(setup)
  tab.resize(1440, 1300)
  tab.click("Dancers")
  tab
}

// The map has 22 cells across and 49 up, in 160 pixels. This is 50 pixels below its center.
test "a press on the map picks the step back that was under it, and the head count counts" {
  tab = open_tall(example())
  tab.type("Head count", "12")
  tab.point_at(map, 11.0, 24.5 + 50.0 * 49.0 / 160.0)
  tab.pointer_down()
  tab.pointer_up()
  expect cast(tab).size == 12 and figures(tab)[1] == "105 cm"
  expect explanation(tab) == "This is your own spacing."
}

test "a click on Find the tightest isn't lost, and the head count counts" {
  tab = open_tall(Setup { ..example(), own_spacing: Spacing { across: 150, back: 100 } })
  tab.type("Head count", "12")
  tab.hover("Find the tightest")
  tab.pointer_down()
  tab.pointer_up()
  expect cast(tab).size == 12 and headline(tab) == "Clear from every camera"
  expect figures(tab)[..2] == ["135 cm", "60 cm"]
}
