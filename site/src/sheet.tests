// What a crew needs in order to set up the room, on screen and in print.
import test_tabs { BrowserTab, css, open_tab, wait }
import ./helpers {
  camera_places, cast, enter, expect_clear_at, figures, headline, kneel_front_row, open_saved, rows,
  thirty_in_rows,
}
import ./rules/edits
import ./rules/setup { Camera, Dancer, Pose, Setup, Spacing, Stage, example }

with test_tabs

fn stage(tab: BrowserTab) -> List<Text> { tab.texts(css(".tape .stage-size")) }

test "the sheet gives the stage and each camera's place, and no pose for those who stand" {
  tab = open_tab("/")
  for is_printing in [false, true] {
    tab.set_printing(is_printing)
    expect stage(tab) == ["Stage width × depth: 1000 × 600 cm"]
    expect camera_places(tab) == [
      "A on the center line, 650 cm downstage, lens at 150 cm",
      "B 250 cm stage right, 600 cm downstage, lens at 170 cm",
      "C 300 cm stage left, 550 cm downstage, lens at 220 cm",
    ]
    expect cast(tab) == example().dancers.map(dancer => dancer.name)
  }
}

test "the cameras' places follow the stage's depth, and their letters follow a removal" {
  tab = open_tab("/")
  enter(tab, "Stage depth", "601")
  expect stage(tab) == ["Stage width × depth: 1000 × 601 cm"]
  expect camera_places(tab)[0] == "A on the center line, 650 cm downstage, lens at 150 cm"
  enter(tab, "Stage depth", "700")
  tab.click("Cameras")
  tab.click("Remove camera B")
  expect camera_places(tab) == [
    "A on the center line, 700 cm downstage, lens at 150 cm",
    "B 300 cm stage left, 600 cm downstage, lens at 220 cm",
  ]
}

test "a camera is listed where the floor draws it, on a stage of odd depth too" {
  camera = Camera { offset: -2000, distance: 3000, height: 1000 }
  tab = open_saved(Setup {
    ..example(),
    stage: Stage { width: 999, depth: 603 },
    cameras: [camera],
  })

  expect camera_places(tab) == ["A 2000 cm stage right, 3301 cm downstage, lens at 1000 cm"]
  expect tab.attribute(css(".floor .camera"), "transform") == "translate(-2000 3301)"
}

test "those who kneel are said to, however the tape marks are sorted" {
  set_time_limit(120s)
  tab = open_tab("/")
  kneel_front_row(tab)
  expect_clear_at(tab, 80, 70)

  by_mark: List<Text> = [
    "Yuna Kneels", "Mina Kneels", "Sora Kneels", "Haeun Kneels", "Jiwoo Kneels", "Nari", "Dain",
    "Seoyeon", "Chaewon", "Bora", "Eunji",
  ]

  expect cast(tab) == by_mark
  tab.set_printing(true)
  expect cast(tab) == by_mark
  tab.set_printing(false)
  tab.click(css(".tape th button", text: "Dancer"))
  expect cast(tab) == by_mark.sorted()
}

test "each pose has its word, which goes with its dancer to another mark" {
  tab = open_tab("/")
  tab.click("Dancers")
  enter(tab, "Head count", "4")
  for at, pose in ["Stands", "Bends", "Kneels", "Sits"] { tab.type("Pose on mark {at + 1}", pose) }
  expect cast(tab) == ["Yuna", "Mina Bends", "Sora Kneels", "Haeun Sits"]
  tab.click("Remove mark 2")
  expect cast(tab) == ["Yuna", "Sora Kneels", "Haeun Sits"]
  expect rows(tab, "tape")[1].starts_with("2 | Sora Kneels | ")
}

// Each measurement is one line high, and none of it is past the edge of the box that would cut it.
fn expect_whole_measurements(tab: BrowserTab) {
  sheet = tab.bounding_box(css(".tape .sheet"))
  for measure in tab.bounding_boxes(css(".tape .measure")) {
    expect measure.height < 24.0
    expect sheet.x <= measure.x and measure.x + measure.width <= sheet.x + sheet.width
  }
}

test "on a phone, the first visit's measurements each stay on one line" {
  tab = open_tab("/")
  tab.resize(360, 800)
  expect tab.texts(css(".tape .measure")).has("128 cm stage right")
  expect_whole_measurements(tab)
}

test "thirty dancers' measurements show whole, whether or not Yuna kneels" {
  set_time_limit(120s)
  (pose, yuna) = each((Pose.standing, "Yuna"), (Pose.kneeling, "Yuna Kneels"))

  // With Yuna kneeling, the search would choose other marks.
  var thirty = thirty_in_rows()
  thirty.dancers[0].pose = pose
  if pose is :kneeling { thirty.own_spacing = Spacing { across: 135, back: 150 } }
  tab = open_saved(thirty)
  if pose is :standing {
    wait(1s)
    expect headline(tab) == "Not clear: 12 dancers are blocked"
  }

  expect figures(tab)[..2] == ["135 cm", "150 cm"]
  for (width, is_printing) in [(1280, false), (390, false), (360, false), (700, true)] {
    tab.resize(width, 800)
    tab.set_printing(is_printing)
    expect rows(tab, "tape")[0] == "1 | {yuna} | on the center line | 225 cm downstage"
    expect_whole_measurements(tab)
  }
}

// A4 is 717 by 1045 inside Chromium's margins, and a panel has a margin of 10 above it.
test "the room, the room for error, the rounding and thirty marks fit one printed page" {
  set_time_limit(120s)
  rounding = each(1, 10)
  var thirty = Setup { ..thirty_in_rows(), room_for_error: 30, rounding }
  edits.add_camera(edit thirty)
  tab = open_saved(thirty)
  tab.resize(717, 1045)
  tab.set_printing(true)
  expect tab.is_visible("Stay within 30 cm of your mark.")
  expect tab.is_visible("Marks are rounded to 10 cm.") == (rounding == 10)
  expect tab.bounding_box(css(".tape")).height <= 1035.0
}

// A wedge that fills the largest stage has four figures in both directions.
fn longest_measurements(name: Str) -> Setup {
  Setup {
    ..example(),
    dancers: List.filled_by(19, id => Dancer { id, name, height: 170, pose: :kneeling }),
    shape: :wedge,
    stage: Stage { width: 3000, depth: 3000 },
    cameras: List.filled(4, Camera { offset: -2000, distance: 3000, height: 1000 }),
    own_spacing: Spacing { across: 160, back: 300 },
  }
}

// The layout changes after 417, 475, 544, 896, 1271 and 1501, so there is least room beside those.
test "the longest measurements show whole beside any name, in any window and in print" {
  set_time_limit(240s)

  // A touch screen gets larger type.
  (name, room_for_error) = each(("", 0), ("Chaewon", 0), ("W".repeat(24), 0), ("W".repeat(24), 30))
  tab = open_saved(
    Setup { ..longest_measurements(name), room_for_error },
    has_touch: each(false, true),
  )
  expect rows(tab, "tape")[17].ends_with("| 1440 cm stage right | 1350 cm upstage")
  expect rows(tab, "tape")[1].ends_with("| 1050 cm downstage")
  for is_printing in [false, true] {
    tab.set_printing(is_printing)
    for width in if is_printing {
      [480, 700][..]
    } else {
      [360, 417, 418, 475, 476, 544, 545, 897, 1272, 1502, 1920][..]
    } {
      tab.resize(width, 800)
      expect_whole_measurements(tab)
      expect not tab.overflows_horizontally(css("html, .verdict, .tape, .sheet"))
      for figure in tab.bounding_boxes(css(".verdict dd, .monitor h2, .slider .number")) {
        expect figure.height < 32.0
      }
    }
  }
}

test "thirty marks fit one printed page with full names, whatever the poses" {
  set_time_limit(120s)
  (name, pose) =
    (each("Park Chaeyoung", "Anastasia Wolfeschlegels"), each(Pose.kneeling, Pose.sitting))
  dancers = List.filled_by(30, id => Dancer {
    id,
    name,
    height: 168,
    pose: if id < 10 { pose } else { :standing },
  })

  stage = Stage { width: 2000, depth: 1000 }
  tab = open_saved(Setup { ..example(), dancers, shape: :rows, rows: 3, stage, rounding: 5 })
  tab.resize(717, 1045)
  tab.set_printing(true)
  expect tab.bounding_box(css(".tape")).height <= 1035.0
}
