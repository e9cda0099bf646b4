// What a crew needs in order to set up the room, on screen and in print.
import test_tabs { BrowserTab, css, open_tab }
import ./helpers {
  camera_places, cast, enter, expect_clear_at, figures, holds_up_to, in_the_way, kneel_front_row,
  open_at_step_across, open_diamond, open_saved, rows,
}
import ./rules/setup { Camera, Setup, Stage, example }

with test_tabs

test "the tape marks are measured from center stage, in the dancers' directions" {
  tab = open_diamond()
  expect figures(tab) == ["110 cm", "60 cm", "110 × 120 cm"]
  expect rows(tab, "tape") == [
    "1 | Yuna | on the center line | 60 cm downstage",
    "2 | Mina | 55 cm stage right | level with center",
    "3 | Sora | 55 cm stage left | level with center",
    "4 | Haeun | on the center line | 60 cm upstage",
  ]
}

test "sorting the tape marks keeps each dancer with their mark" {
  tab = open_diamond()
  tab.click(css(".tape th button", text: "Side to side"))
  expect rows(tab, "tape")[0] == "2 | Mina | 55 cm stage right | level with center"
}

test "a full stage of thirty has thirty tape marks" {
  tab = open_tab("/")
  enter(tab, "Number of rows", "4")
  tab.click("Dancers")
  enter(tab, "Head count", "30")
  expect rows(tab, "tape").size == 30 and rows(tab, "faces").size == 30
}

fn stage(tab: BrowserTab) -> List<Text> { tab.texts(css(".tape .stage-size")) }

test "the sheet gives the stage and each camera's place, and no pose for those who stand" {
  tab = open_tab("/")
  for is_printing in [false, true] {
    tab.set_printing(is_printing)
    expect stage(tab) == ["Stage width × depth: 1000 × 600 cm"]
    expect camera_places(tab) == [
      "A on the center line, 650 cm downstage, lens at 150 cm",
      "B 250 cm stage right, 600 cm downstage, lens at 170 cm",
      "C 300 cm stage left, 550 cm downstage, lens at 220 cm",
    ]
    expect cast(tab) == example().dancers.map(dancer => dancer.name)
  }
}

test "the cameras' places follow the stage's depth, and their letters follow a removal" {
  tab = open_tab("/")
  enter(tab, "Stage depth", "601")
  expect stage(tab) == ["Stage width × depth: 1000 × 601 cm"]
  expect camera_places(tab)[0] == "A on the center line, 650 cm downstage, lens at 150 cm"
  enter(tab, "Stage depth", "700")
  tab.click("Cameras")
  tab.click("Remove camera B")
  expect camera_places(tab) == [
    "A on the center line, 700 cm downstage, lens at 150 cm",
    "B 300 cm stage left, 600 cm downstage, lens at 220 cm",
  ]
}

test "a camera is listed where the floor draws it, on a stage of odd depth too" {
  camera = Camera { offset: -2000, distance: 3000, height: 1000 }
  tab = open_saved(Setup {
    ..example(),
    stage: Stage { width: 999, depth: 603 },
    cameras: [camera],
  })

  expect camera_places(tab) == ["A 2000 cm stage right, 3301 cm downstage, lens at 1000 cm"]
  expect tab.attribute(css(".floor .camera"), "transform") == "translate(-2000 3301)"
}

test "those who kneel are said to, however the tape marks are sorted" {
  set_time_limit(120s)
  tab = open_tab("/")
  kneel_front_row(tab)
  expect_clear_at(tab, 80, 70)

  by_mark: List<Text> = [
    "Yuna Kneels", "Mina Kneels", "Sora Kneels", "Haeun Kneels", "Jiwoo Kneels", "Nari", "Dain",
    "Seoyeon", "Chaewon", "Bora", "Eunji",
  ]

  expect cast(tab) == by_mark
  tab.set_printing(true)
  expect cast(tab) == by_mark
  tab.set_printing(false)
  tab.click(css(".tape th button", text: "Dancer"))
  expect cast(tab) == by_mark.sorted()
}

test "each pose has its word, which goes with its dancer to another mark" {
  tab = open_tab("/")
  tab.click("Dancers")
  enter(tab, "Head count", "4")
  for at, pose in ["Stands", "Bends", "Kneels", "Sits"] { tab.type("Pose on mark {at + 1}", pose) }
  expect cast(tab) == ["Yuna", "Mina Bends", "Sora Kneels", "Haeun Sits"]
  tab.click("Remove mark 2")
  expect cast(tab) == ["Yuna", "Sora Kneels", "Haeun Sits"]
  expect rows(tab, "tape")[1].starts_with("2 | Sora Kneels | ")
}

test "the screen and the sheet say how near to stay, and give the new figures and warnings" {
  expect open_tab("/").count(css(".tape .stay")) == 0
  tab = open_at_step_across(130)
  for is_printing in [false, true] {
    tab.set_printing(is_printing)
    expect tab.texts(css(".tape .stay")) == ["Stay within 5 cm of your mark."]
    expect holds_up_to(tab) == "0 cm" and in_the_way(tab).size == 2
    expect tab.texts(css(".faces .worst.over")) == ["6%", "22%"]
  }
}
