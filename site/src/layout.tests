// The tables and their measurements show whole, in any window and in print.
import test_tabs { BrowserTab, css, open_tab, wait }
import ./helpers { enter, figures, headline, open_saved, rows, thirty_in_rows }
import ./rules/edits
import ./rules/setup { Camera, Dancer, Pose, Setup, Spacing, Stage, example }

with test_tabs

test "the page fits a phone, even with four cameras and a long name" {
  tab = open_tab("/")
  enter(tab, "Room for error", each("0", "30"))
  tab.resize(360, 740)
  tab.click("Cameras")
  tab.click("Add a camera")
  tab.click("Dancers")
  enter(tab, "Name on mark 1", "Wolfeschlegelsteinhausen")
  expect not tab.overflows_horizontally(css("html"))

  tab.click("Undo")
  for table in [".tape table", ".faces table"] { expect tab.bounding_box(css(table)).width < 330.0 }
}

// Whether the table ends inside its panel, so that none of it has to be scrolled to or is cut off.
fn shows_whole_table(tab: BrowserTab, section: Str) -> Bool {
  (panel, table) = (tab.bounding_box(css(section)), tab.bounding_box(css("{section} table")))
  table.x + table.width <= panel.x + panel.width
}

test "a long name doesn't push the tape marks out of sight" {
  tab = open_tab("/")
  tab.click("Dancers")
  enter(tab, "Name on mark 1", "Anastasia Wolfeschlegels")
  expect shows_whole_table(tab, ".tape")
}

test "both tables fit any window and the printed sheet, with four cameras and the widest name" {
  set_time_limit(120s)
  tab = open_tab("/")
  enter(tab, "Room for error", each("0", "30"))
  tab.click("Cameras")
  tab.click("Add a camera")
  tab.click("Dancers")
  enter(tab, "Name on mark 1", "W".repeat(24))
  for width in [360, 545, 600, 900, 1272, 1280, 1440, 1920] {
    tab.resize(width, 800)
    expect shows_whole_table(tab, ".tape") and shows_whole_table(tab, ".faces")
  }

  tab.resize(700, 800)
  tab.set_printing(true)
  expect shows_whole_table(tab, ".tape") and shows_whole_table(tab, ".faces")
}

fn are_alike(lengths: [F64]) -> Bool { lengths.all(it => it.is_near(lengths[0], 1.0)) }

// The headings of the cameras' columns are one size, and so are all the shares.
fn expect_columns_alike(tab: BrowserTab, cameras: Size) {
  for (parts, count) in [
    ("th:has(> span)", cameras),
    ("th > span", cameras),
    (".share", 11 * cameras),
  ] {
    boxes = tab.bounding_boxes(css(".faces {parts}"))
    expect boxes.size == count and are_alike(boxes.map(box => box.height))
    if parts != "th > span" { expect are_alike(boxes.map(box => box.width)) }
  }

  expect not tab.overflows_horizontally(css(".faces .sheet"))
}

const own_spacing = Spacing { across: 120, back: 60 }

test "Chaewon's share sits beside its face as the others do, under headings of one line" {
  tab = open_saved(Setup { ..example(), room_for_error: 5, own_spacing })
  tab.resize(1280, 900)
  expect tab.texts(css(".share.blocked")) == ["12%"]
  expect_columns_alike(tab, 3)
  face = tab.bounding_box(css(".share.blocked svg"))
  expect tab.bounding_box(css(".share.blocked .percent")).x >= face.x + face.width
  headings = tab.bounding_boxes(css(".faces thead span"))
  expect headings.size == 7 and are_alike(headings.map(box => box.y))
  expect headings.all(box => box.height < 24.0)
}

// The first camera looks along the line from Jiwoo to Chaewon, who is all hidden if she kneels.
const four_cameras = [Camera { offset: 355, distance: 220, height: 100 }] + example().cameras

test "the cameras' columns are alike in any window and in print, whatever their shares" {
  set_time_limit(240s)
  (count, room_for_error) = (each(3, 4), each(0, 5))
  var room = Setup { ..example(), cameras: four_cameras[..count], room_for_error, own_spacing }
  room.dancers[8].pose = :kneeling
  tab = open_saved(room, has_touch: each(false, true))
  expect tab.texts(css(".share")).has("100%")
  for width in [360, 545, 620, 897, 1000, 1272, 1380, 1440, 1610, 1920] {
    tab.resize(width, 800)
    expect_columns_alike(tab, count)
  }

  tab.resize(700, 800)
  tab.set_printing(true)
  expect_columns_alike(tab, count)
}

// Each measurement is one line high, and none of it is past the edge of the box that would cut it.
fn expect_whole_measurements(tab: BrowserTab) {
  sheet = tab.bounding_box(css(".tape .sheet"))
  for measure in tab.bounding_boxes(css(".tape .measure")) {
    expect measure.height < 24.0
    expect sheet.x <= measure.x and measure.x + measure.width <= sheet.x + sheet.width
  }
}

test "on a phone, the first visit's measurements each stay on one line" {
  tab = open_tab("/")
  tab.resize(360, 800)
  expect tab.texts(css(".tape .measure")).has("128 cm stage right")
  expect_whole_measurements(tab)
}

test "thirty dancers' measurements show whole, whether or not Yuna kneels" {
  set_time_limit(120s)
  (pose, yuna) = each((Pose.standing, "Yuna"), (Pose.kneeling, "Yuna Kneels"))

  // With Yuna kneeling, the search would choose other marks.
  var thirty = thirty_in_rows()
  thirty.dancers[0].pose = pose
  if pose is :kneeling { thirty.own_spacing = Spacing { across: 135, back: 150 } }
  tab = open_saved(thirty)
  if pose is :standing {
    wait(1s)
    expect headline(tab) == "Not clear: 12 dancers are blocked"
  }

  expect figures(tab)[..2] == ["135 cm", "150 cm"]
  for (width, is_printing) in [(1280, false), (390, false), (360, false), (700, true)] {
    tab.resize(width, 800)
    tab.set_printing(is_printing)
    expect rows(tab, "tape")[0] == "1 | {yuna} | on the center line | 225 cm downstage"
    expect_whole_measurements(tab)
  }
}

// A wedge that fills the largest stage has four figures in both directions.
fn longest_measurements(name: Str) -> Setup {
  Setup {
    ..example(),
    dancers: List.filled_by(19, id => Dancer { id, name, height: 170, pose: :kneeling }),
    shape: :wedge,
    stage: Stage { width: 3000, depth: 3000 },
    cameras: List.filled(4, Camera { offset: -2000, distance: 3000, height: 1000 }),
    own_spacing: Spacing { across: 160, back: 300 },
  }
}

// The layout changes after 417, 475, 544, 896, 1271 and 1501, so there is least room beside those.
test "the longest measurements show whole beside any name, in any window and in print" {
  set_time_limit(240s)

  // A touch screen gets larger type.
  (name, room_for_error) = each(("", 0), ("Chaewon", 0), ("W".repeat(24), 0), ("W".repeat(24), 30))
  tab = open_saved(
    Setup { ..longest_measurements(name), room_for_error },
    has_touch: each(false, true),
  )
  expect rows(tab, "tape")[17].ends_with("| 1440 cm stage right | 1350 cm upstage")
  expect rows(tab, "tape")[1].ends_with("| 1050 cm downstage")
  for is_printing in [false, true] {
    tab.set_printing(is_printing)
    for width in if is_printing {
      [480, 700][..]
    } else {
      [360, 417, 418, 475, 476, 544, 545, 897, 1272, 1502, 1920][..]
    } {
      tab.resize(width, 800)
      expect_whole_measurements(tab)
      expect not tab.overflows_horizontally(css("html, .verdict, .tape, .sheet"))
      for figure in tab.bounding_boxes(css(".verdict dd, .monitor h2, .slider .number")) {
        expect figure.height < 32.0
      }
    }
  }
}

// A4 is 717 by 1045 inside Chromium's margins, and a panel has a margin of 10 above it.
test "the room, the room for error, the rounding and thirty marks fit one printed page" {
  set_time_limit(120s)
  rounding = each(1, 10)
  var thirty = Setup { ..thirty_in_rows(), room_for_error: 30, rounding }
  edits.add_camera(edit thirty)
  tab = open_saved(thirty)
  tab.resize(717, 1045)
  tab.set_printing(true)
  expect tab.is_visible("Stay within 30 cm of your mark.")
  expect tab.is_visible("Marks are rounded to 10 cm.") == (rounding == 10)
  expect tab.bounding_box(css(".tape")).height <= 1035.0
}

test "thirty marks fit one printed page with full names, whatever the poses" {
  set_time_limit(120s)
  (name, pose) =
    (each("Park Chaeyoung", "Anastasia Wolfeschlegels"), each(Pose.kneeling, Pose.sitting))
  dancers = List.filled_by(30, id => Dancer {
    id,
    name,
    height: 168,
    pose: if id < 10 { pose } else { :standing },
  })

  stage = Stage { width: 2000, depth: 1000 }
  tab = open_saved(Setup { ..example(), dancers, shape: :rows, rows: 3, stage, rounding: 5 })
  tab.resize(717, 1045)
  tab.set_printing(true)
  expect tab.bounding_box(css(".tape")).height <= 1035.0
}
