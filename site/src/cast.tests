// The fields under Dancers and Cameras.
import json
import test_tabs { BrowserTab, css, open_tab, wait }
import ./helpers {
  between_steps, cast, each_kind_of_answer, enter, expect_clear_at, figures, floor_names, headline,
  open_saved, rows,
}

with test_tabs

test "the head count adds and removes dancers at the end" {
  tab = open_tab("/")
  tab.click("Dancers")
  enter(tab, "Head count", "2")
  enter(tab, "Head count", "3")
  expect floor_names(tab) == ["Yuna", "Mina", "Dancer 3"]
  for mistake in ["0", "31"] {
    enter(tab, "Head count", mistake)
    expect floor_names(tab).size == 3
  }
}

test "a dancer can be renamed or removed, but the last one stays" {
  tab = open_tab("/")
  tab.click("Dancers")
  enter(tab, "Head count", "3")
  enter(tab, "Name on mark 3", " 하은 ")
  tab.click("Remove mark 2")
  expect floor_names(tab) == ["Yuna", "하은"] and tab.value("Height on mark 2") == "162"
  tab.click("Remove mark 1")
  expect floor_names(tab) == ["하은"] and tab.is_disabled("Remove mark 1")
  expect figures(tab) == ["0 × 0 cm"]
}

// The five shortest take the front arc, and each arc is filled from its ends.
test "the shortest dancers can be put in front" {
  tab = open_tab("/")
  tab.click("Dancers")
  enter(tab, "Height on mark 1", "180")
  tab.click("Shortest in front")
  expect floor_names(tab)[..5] == ["Dain", "Jiwoo", "Haeun", "Sora", "Mina"]
  expect floor_names(tab)[5..] == ["Bora", "Yuna", "Seoyeon", "Eunji", "Nari", "Chaewon"]

  tab.click("Formation")
  tab.click("Rows")
  tab.click("Dancers")
  tab.click("Shortest in front")
  expect floor_names(tab)[..4] == ["Sora", "Mina", "Jiwoo", "Haeun"]
    and floor_names(tab)[10] == "Yuna"
}

// Yuna is the shortest, and Bora is the tallest.
test "the front of an arc is its ends, so that's where the shortest go" {
  tab = open_tab("/")
  enter(tab, "Number of rows", "1")
  enter(tab, "Curve", "120")
  tab.click("Dancers")
  tab.click("Shortest in front")
  expect rows(tab, "tape")[0] == "1 | Bora | on the center line | 102 cm upstage"
  expect rows(tab, "tape")[9] == "10 | Yuna | 352 cm stage right | 102 cm downstage"
}

test "a dancer can be moved down the list by the keys" {
  tab = open_tab("/")
  tab.click("Dancers")
  tab.focus(css(".roster li:first-child > button"))
  for key in ["space", "down", "space"] { tab.press(key) }
  expect floor_names(tab)[..3] == ["Mina", "Yuna", "Sora"]
}

test "wider shoulders need a wider step" {
  tab = open_tab("/")
  tab.click("Rows")
  enter(tab, "Number of rows", "1")
  enter(tab, "Least distance apart", "30")
  tab.click("Dancers")
  enter(tab, "Shoulder width", "58")
  expect figures(tab) == ["60 cm", "600 × 0 cm"]
}

// Four dancers in three rows make a diamond, with Haeun right behind Yuna from camera A.
test "kneeling in front, or raising the camera, clears a face that no spacing does" {
  tab = open_tab("/")
  tab.click("Rows")
  enter(tab, "Number of rows", "3")
  tab.click("Dancers")
  enter(tab, "Head count", "4")
  expect headline(tab) == "Not clear: 1 dancer is blocked"
  tab.type("Pose on mark 1", "Kneels")
  expect headline(tab) == "Clear from every camera"
  tab.type("Pose on mark 1", "Stands")
  tab.click("Cameras")
  enter(tab, "Camera A height", "300")
  expect headline(tab) == "Clear from every camera"
}

test "there are from one to four cameras, each with its view" {
  tab = open_tab("/")
  tab.click("Cameras")
  tab.click("Add a camera")
  expect tab.count(css(".monitor")) == 4 and tab.is_disabled("Add a camera")
  for letter in ["D", "A", "A"] { tab.click("Remove camera {letter}") }
  expect tab.texts(css(".monitor h2")) == ["A lens at 220 cm"]
    and tab.is_disabled("Remove camera A")
  enter(tab, "Camera A sideways", "-120")
  enter(tab, "Camera A distance", "410")
  expect tab.attribute(css(".floor .camera"), "transform") == "translate(-120 710)"
}

test "correcting a name keeps the marks that were found between the map's steps" {
  tab = open_saved(between_steps())
  wait(1s)
  tab.click("Dancers")
  enter(tab, "Name on mark 1", "Yoona")
  expect_clear_at(tab, 127, 60)
  expect rows(tab, "tape")[0].starts_with("1 | Yoona | ")
  expect rows(tab, "tape")[10] == "11 | Eunji | 329 cm stage left | 65 cm downstage"
}

// All of the answer that has no name in it.
fn marks_and_verdict(tab: BrowserTab) -> List<Text> {
  tab.texts(css(".verdict, .tape .measure, .share, .worst, .monitor header"))
}

test "however a name changes, the marks and the verdict stay as they are at every moment" {
  set_time_limit(120s)
  var room = each_kind_of_answer()
  tab = open_saved(room)
  wait(1s)
  tab.click("Dancers")
  before = marks_and_verdict(tab)
  always(
    () => marks_and_verdict(tab) == before,
    () => {
      for (mark, typed, listed) in [
        (1, "Yoona", "Yoona"), (11, "", "Dancer 11"), (6, "나리", "나리"),
      ] {
        enter(tab, "Name on mark {mark}", typed)
        expect cast(tab)[mark - 1] == listed
      }

      tab.click("Undo")
      tab.click("Redo")
      room.dancers[3].name = "Hana"
      tab.store(:local, "setup", json.encode(room))
      wait(1s)
    },
  )

  expect cast(tab)[3] == "Hana"
}
