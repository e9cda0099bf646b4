// How the table of shares is laid out.
import test_tabs { BrowserTab, css }
import ./helpers { open_saved }
import ./rules/setup { Camera, Setup, Spacing, example }

with test_tabs

fn are_alike(lengths: [F64]) -> Bool { lengths.all(it => it.is_near(lengths[0], 1.0)) }

// The headings of the cameras' columns are one size, and so are all the shares.
fn expect_columns_alike(tab: BrowserTab, cameras: Size) {
  for (parts, count) in [
    ("th:has(> span)", cameras),
    ("th > span", cameras),
    (".share", 11 * cameras),
  ] {
    boxes = tab.bounding_boxes(css(".faces {parts}"))
    expect boxes.size == count and are_alike(boxes.map(box => box.height))
    if parts != "th > span" { expect are_alike(boxes.map(box => box.width)) }
  }

  expect not tab.overflows_horizontally(css(".faces .sheet"))
}

const own_spacing = Spacing { across: 120, back: 60 }

test "Chaewon's share sits beside its face as the others do, under headings of one line" {
  tab = open_saved(Setup { ..example(), room_for_error: 5, own_spacing })
  tab.resize(1280, 900)
  expect tab.texts(css(".share.blocked")) == ["12%"]
  expect_columns_alike(tab, 3)
  face = tab.bounding_box(css(".share.blocked svg"))
  expect tab.bounding_box(css(".share.blocked .percent")).x >= face.x + face.width
  headings = tab.bounding_boxes(css(".faces thead span"))
  expect headings.size == 7 and are_alike(headings.map(box => box.y))
  expect headings.all(box => box.height < 24.0)
}

// The first camera looks along the line from Jiwoo to Chaewon, who is all hidden if she kneels.
const four_cameras = [Camera { offset: 355, distance: 220, height: 100 }] + example().cameras

test "the cameras' columns are alike in any window and in print, whatever their shares" {
  set_time_limit(240s)
  (count, room_for_error) = (each(3, 4), each(0, 5))
  var room = Setup { ..example(), cameras: four_cameras[..count], room_for_error, own_spacing }
  room.dancers[8].pose = :kneeling
  tab = open_saved(room, has_touch: each(false, true))
  expect tab.texts(css(".share")).has("100%")
  for width in [360, 545, 620, 897, 1000, 1272, 1380, 1440, 1610, 1920] {
    tab.resize(width, 800)
    expect_columns_alike(tab, count)
  }

  tab.resize(700, 800)
  tab.set_printing(true)
  expect_columns_alike(tab, count)
}
