import test_tabs { css, open_tab }
import ./helpers { enter, headline, in_the_way, open_diamond, rows }

with test_tabs

// Yuna's head is 11 above the lens and 390 away, so at Haeun's 510 it hides up to 150 + 14.4.
// Haeun's face runs from 143 to 165, and 21.4 of its 22 is 97.2%.
test "a blocked dancer is listed, outlined and counted, from the camera that fails" {
  tab = open_diamond()
  expect headline(tab) == "Not clear: 1 dancer is blocked"
  expect in_the_way(tab) == ["A Haeun (4) is 98% hidden by Yuna (1)"]
  expect rows(tab, "faces")[0] == "1 | Yuna | 0% | 0% | 0% | 0%"
  expect rows(tab, "faces")[3] == "4 | Haeun | 98% | 0% | 0% | 98%"
  expect tab.texts(css(".share.blocked")) == ["98%"]
  expect tab.texts(css(".monitor header p"))
    == ["3 of 4 in view", "4 of 4 in view", "4 of 4 in view"]
  expect tab.texts(css(".monitor.camera-0 .warning-ring")) == ["98%"]
  expect tab.count(css(".warning-ring")) == 1
  expect tab.texts(css(".floor .dancer.blocked .mark-number")) == ["4"]
  expect tab.attribute(css(".sight-line.blocked"), "d") == "M 0 450 L 0 -60"
}

// At 180, Haeun's face starts at 158, so 6.4 of its 22 is hidden, which is 29.02%.
test "a face that's within the allowance passes, and its share is still shown" {
  tab = open_diamond()
  tab.click("Dancers")
  enter(tab, "Height on mark 4", "180")
  tab.click("Cameras")
  enter(tab, "Allow part of a face to be hidden", "29")
  expect in_the_way(tab) == ["A Haeun (4) is 30% hidden by Yuna (1)"]
  enter(tab, "Allow part of a face to be hidden", "30")
  expect headline(tab) == "Clear from every camera" and tab.is_visible("Nobody is blocked.")
  expect rows(tab, "faces")[3] == "4 | Haeun | 30% | 0% | 0% | 30%"
  expect tab.texts(css(".monitor header p"))[0] == "4 of 4 in view"
}

// Camera B looks along the row. Yuna hides 64.1% of the width of Mina's face and 89.7% of its
// height, and the top of Sora's head adds 0.9%.
test "everyone who is in the way is named, with the camera that they block" {
  tab = open_tab("/")
  tab.click("Rows")
  enter(tab, "Number of rows", "1")
  enter(tab, "Least distance apart", "60")
  enter(tab, "Stage width", "230")
  enter(tab, "Stage depth", "200")
  tab.click("Dancers")
  enter(tab, "Head count", "3")
  tab.click("Cameras")
  enter(tab, "Camera B sideways", "2000")
  enter(tab, "Camera B distance", "100")
  expect in_the_way(tab)[1] == "B Mina (2) is 59% hidden by Yuna (1) and Sora (3)"
}
