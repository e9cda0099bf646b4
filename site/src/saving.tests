// What's saved: through a reload, among several tabs, and from older versions of the page.
import json
import test_tabs { BrowserTab, css, open_tab, role }
import ./helpers {
  copy_link, enter, figures, floor_names, headline, json_before_room_for_error, open_json,
  open_rounded, open_with_room, round_to, rows,
}
import ./rules/setup { Setup, example }

with test_tabs

test "the setup and one's own spacing outlast a reload" {
  tab = open_tab("/")
  tab.click("Rows")
  tab.type(css("input[aria-label='Step across']"), "4")  // The notches start at 80.
  before = rows(tab, "tape")
  tab.reload()
  expect rows(tab, "tape") == before and figures(tab)[0] == "100 cm"
}

test "the room for error starts at 0, and is undone, saved and linked" {
  expect open_tab("/").value("Room for error") == "0"
  tab = open_with_room(5)
  enter(tab, "Room for error", "10")
  tab.click("Undo")
  expect tab.value("Room for error") == "5"
  tab.reload()
  expect tab.value("Room for error") == "5"

  other = open_tab(copy_link(tab), browser: "other")
  expect other.value("Room for error") == "5" and figures(other) == figures(tab)
}

test "the rounding is saved and linked" {
  tab = open_rounded(5)
  before = rows(tab, "tape")
  tab.reload()
  expect tab.value("Round marks to") == "5" and rows(tab, "tape") == before

  other = open_tab(copy_link(tab), browser: "other")
  expect other.value("Round marks to") == "5" and rows(other, "tape") == before
}

test "a name that's still being typed outlasts a reload" {
  tab = open_tab("/")
  tab.click("Dancers")
  tab.type("Name on mark 11", "은지")
  tab.reload()
  expect floor_names(tab)[10] == "은지"
}

test "however the page is left, a typed name is kept, and half a number changes nothing" {
  (label, typed, mark_names) = each(
    ("Name on mark 1", "Yuri", "Yuri, Mina"),
    ("Name on mark 2", "", "Yuna, Dancer 2"),
    ("Head count", "1", "Yuna, Mina"),
  )

  tab = open_tab("/")
  tab.click("Dancers")
  enter(tab, "Head count", "2")
  tab.type(label, typed)
  if each(true, false) { tab.close() } else { tab.reload() }
  expect floor_names(open_tab("/")).join(", ") == mark_names
}

test "two tabs build on each other's changes, and neither can undo the other's" {
  (first, second) = (open_tab("/"), open_tab("/"))
  enter(first, "Stage width", "800")
  enter(second, "Stage depth", "500")
  expect first.value("Stage depth") == "500" and second.value("Stage width") == "800"
  expect first.is_disabled("Undo")
}

// Another tab renames Yuna. A tab that's frozen, as a phone's may be, doesn't hear of that.
fn rename_elsewhere(tab: BrowserTab, is_heard: Bool) {
  renamed = tab.stored(:local, "setup")?.replace("Yuna", "Yuri")
  tab.store(:local, "setup", renamed, is_heard: is_heard)
}

test "a tab that has been asleep doesn't erase what another saved meanwhile" {
  tab = open_tab("/")
  enter(tab, "Stage width", "800")
  tab.hide()
  rename_elsewhere(tab, false)
  tab.show()
  enter(tab, "Stage depth", "500")
  expect tab.is_visible("Another tab has changed the formation. Here it is, so try that again.")
  enter(tab, "Stage depth", "500")
  tab.reload()
  expect floor_names(tab)[0] == "Yuri" and tab.value("Stage depth") == "500"
}

type Move = type_in | remove_camera | start_over | undo | redo | drag

test "nothing that's done in a tab erases a save that it hasn't shown" {
  set_time_limit(120s)
  tab = open_tab("/")
  tab.resize(1440, 900)
  for move in Move.all {
    for is_heard in if move is :drag { [true, false][..] } else { [false][..] } {
      tab.store(:local, "setup", none)
      enter(tab, "Stage width", "900")
      enter(tab, "Stage width", "800")
      tab.click("Undo")
      tab.click("Cameras")
      if move is :drag { tab.finger_down(role(:img, "Map of spacings"), 5.5, 40.5) }
      rename_elsewhere(tab, is_heard)
      match move {
        :type_in => enter(tab, "Camera A height", "200")
        :remove_camera => tab.click("Remove camera B")
        :start_over => tab.click("Start over")
        :undo => tab.click("Undo")
        :redo => tab.click("Redo")
        :drag => tab.finger_up()
      }

      expect tab.stored(:local, "setup")?.contains("Yuri") == true
      expect floor_names(tab)[0] == "Yuri" and tab.is_disabled("Undo")
      tab.click("Formation")
    }
  }
}

test "changes go on adding up while the browser can't save them" {
  tab = open_tab("/")
  enter(tab, "Stage width", "800")
  tab.set_storage_full(true)
  enter(tab, "Stage width", "1200")
  enter(tab, "Stage depth", "1500")
  expect tab.value("Stage width") == "1200" and tab.value("Stage depth") == "1500"
  tab.click("Undo")
  expect tab.value("Stage width") == "1200" and tab.value("Stage depth") == "600"
}

test "a save that breaks the limits isn't used" {
  tab = open_tab("/")
  enter(tab, "Stage width", "800")
  tab.store(:local, "setup", (tab.stored(:local, "setup") else "").replace("800", "8"))
  tab.reload()
  expect tab.is_visible("The saved formation couldn't be read, so this is the example.")
  expect tab.value("Stage width") == "1000"
}

test "an older save or link has no room for error, and the answer that it had" {
  tab = open_json(json_before_room_for_error, each(false, true))
  expect tab.value("Room for error") == "0" and tab.value("Stage width") == "800"
  expect headline(tab) == "Clear from every camera"
  expect figures(tab) == ["40 cm", "70 cm", "80 × 70 cm"]
}

// The page wrote this before it could round marks.
const json_before_rounding = `{"dancers":[{"id":0,"name":"Yuna","height":161,"pose":"standing"},`
  + `{"id":1,"name":"Mina","height":163,"pose":"standing"},`
  + `{"id":2,"name":"Sora","height":162,"pose":"standing"}],"shoulders":42,`
  + `"stage":{"width":800,"depth":600},"min_distance":80,"least_back":60,"shape":"arc","rows":1,`
  + `"curve":90,"cameras":[{"offset":300,"distance":250,"height":120}],"allowance":0,`
  + `"room_for_error":5}`

test "an older save or link has the answer that it had, and a lone dancer stays at center" {
  tab = open_json(json_before_rounding, each(false, true))
  expect tab.value("Round marks to") == "1" and headline(tab) == "Clear from every camera"
  expect figures(tab) == ["85 cm", "158 × 32 cm"]
  tab.click("Dancers")
  enter(tab, "Head count", "1")
  tab.click("Formation")
  round_to(tab, 10)
  expect rows(tab, "tape") == ["1 | Yuna | on the center line | level with center"]
}

test "a save or a link with any other rounding is refused" {
  (choice, is_linked) = (each("7", "0", "-5", "20", "5.5"), each(false, true))
  saved = json.encode(Setup { ..example(), shape: :rows, rounding: 10 })
  tab = open_json(saved.replace(`"rounding":10`, `"rounding":` + choice), is_linked)
  expect tab.is_visible(
    if is_linked {
      "That link is damaged, so nothing was opened."
    } else {
      "The saved formation couldn't be read, so this is the example."
    }
  )

  expect tab.value("Round marks to") == "1" and figures(tab)[..2] == ["130 cm", "60 cm"]
}
