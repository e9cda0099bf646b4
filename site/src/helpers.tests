// Steps and questions that the page's tests share.
import codec
import json
import test_tabs { BrowserTab, css, open_blank_tab, open_tab, role }
import ./rules/edits
import ./rules/setup { Setup, Stage, example }
import ./rules/shades { Shade }

// The first visit, with thirty dancers in four rows.
pub fn thirty_in_rows() -> Setup {
  var thirty = Setup { ..example(), shape: :rows, rows: 4 }
  edits.set_head_count(edit thirty, 30)
  thirty
}

// Nothing on the map is clear here, and 127 across is.
pub fn between_steps() -> Setup {
  var room = Setup { ..example(), stage: Stage { width: 700, depth: 600 } }
  room.cameras[2].offset = 290
  room
}

// Its answer is on the map, is clear between its steps, fits only between them, or isn't clear.
pub fn each_kind_of_answer() -> Setup {
  each(
    example(),
    between_steps(),
    Setup { ..example(), room_for_error: 5, stage: Stage { width: 800, depth: 600 } },
    Setup { ..example(), shape: :wedge, stage: Stage { width: 522, depth: 362 } },
    Setup { ..example(), stage: Stage { width: 600, depth: 600 } },
  )
}

// The page wrote this before it had a room for error.
pub const json_before_room_for_error =
  `{"dancers":[{"id":0,"name":"Yuna","height":161,"pose":"kneeling"},`
    + `{"id":1,"name":"Mina","height":163,"pose":"standing"},`
    + `{"id":2,"name":"Sora","height":162,"pose":"standing"}],"shoulders":42,`
    + `"stage":{"width":800,"depth":600},"min_distance":80,"least_back":60,"shape":"wedge","rows":2,`
    + `"curve":90,"cameras":[{"offset":300,"distance":250,"height":120}],"allowance":0}`

// The simulated browser has no undo of a field's own, and no real presses. Asking for a layout
// takes a test to Chromium.
pub fn open_in_chromium() -> BrowserTab {
  tab = open_tab("/")
  _ = tab.bounding_box(css("h1"))
  tab
}

pub fn open_saved(setup: Setup, has_touch: Bool = false) -> BrowserTab {
  open_saved_json(json.encode(setup), has_touch: has_touch)
}

pub fn open_saved_json(text: Str, has_touch: Bool = false) -> BrowserTab {
  tab = open_blank_tab()
  if has_touch { tab.add_touch_screen() }
  tab.store(:local, "setup", text)
  tab.visit("/")
  tab
}

// Opens a setup's JSON, from a link or from the browser's storage.
pub fn open_json(text: Str, is_linked: Bool) -> BrowserTab {
  if is_linked { open_tab("/#{codec.base64_url(text)}") } else { open_saved_json(text) }
}

pub fn open_with_room(centimeters: Int) -> BrowserTab {
  tab = open_tab("/")
  enter(tab, "Room for error", "{centimeters}")
  tab
}

// The first visit's map goes across from 85, and its bottom row is 60 back.
pub fn open_at_step_across(across: Int) -> BrowserTab {
  tab = open_with_room(5)
  tab.type(role(:field, "Step across"), "{(across - 85) / 5}")
  expect figures(tab)[..2] == ["{across} cm", "60 cm"]
  tab
}

pub fn open_rounded(centimeters: Int) -> BrowserTab {
  tab = open_tab("/")
  round_to(tab, centimeters)
  tab
}

// Four dancers in three rows, on a stage so small that they have little choice. The marks are
// (0, 60), (-55, 0), (55, 0) and (0, -60), and camera A is over (0, 450) with its lens at 150.
// The other two cameras are high enough to see over everyone.
pub fn open_diamond() -> BrowserTab {
  tab = open_tab("/")
  tab.click("Dancers")
  enter(tab, "Head count", "4")
  enter(tab, "Shoulder width", "80")
  tab.click("Formation")
  tab.click("Rows")
  enter(tab, "Number of rows", "3")
  enter(tab, "Least distance apart", "81")
  enter(tab, "Stage width", "200")
  enter(tab, "Stage depth", "200")
  tab.click("Cameras")
  enter(tab, "Camera B height", "400")
  enter(tab, "Camera C height", "400")
  tab
}

pub fn enter(tab: BrowserTab, label: Str, text: Str) {
  tab.type(label, text)
  tab.press_in(label, "enter")
}

pub fn round_to(tab: BrowserTab, centimeters: Int) {
  tab.type("Round marks to", "{centimeters} cm")
}

pub fn slide(tab: BrowserTab, label: Str, gap: Int) {
  slider = role(:field, label)
  for _ in 0..57 {
    now = tab.attribute(slider, "aria-valuetext")?.strip_suffix(" cm")?.to_int() else break
    if now == gap { return }
    tab.press_in(slider, if now < gap { "right" } else { "left" })
  }

  panic("the slider never reached {gap}")
}

// Chooses Rows, and has the five in front kneel. It ends under Dancers.
pub fn kneel_front_row(tab: BrowserTab) {
  tab.click("Rows")
  tab.click("Dancers")
  for mark in 1..=5 { tab.type("Pose on mark {mark}", "Kneels") }
}

// Clicks Copy link, and returns an address that another tab can open.
pub fn copy_link(tab: BrowserTab) -> Text {
  tab.click("Copy link")
  link = tab.copied() else panic("nothing was copied")
  "/#{link.cut('#').1 else ""}"
}

// Presses at one point of the floor and moves to another, without letting go.
pub fn pull(tab: BrowserTab, from: (F64, F64), to: (F64, F64)) {
  floor = role(:img, "Floor plan")
  tab.point_at(floor, from.0, from.1)
  tab.pointer_down()
  tab.point_at(floor, (from.0 + to.0) / 2.0, (from.1 + to.1) / 2.0)
  tab.point_at(floor, to.0, to.1)
}

pub fn saved_setup(tab: BrowserTab) -> Setup {
  json.decode<Setup>(tab.stored(:local, "setup") else "")
}

// Who is on each mark, with their pose if the sheet gives one.
pub fn cast(tab: BrowserTab) -> List<Text> { tab.texts(css(".tape .name")) }

pub fn stage_size(tab: BrowserTab) -> Text { tab.texts(css(".stage-size .measure")).join("") }

pub fn camera_places(tab: BrowserTab) -> List<Text> { tab.texts(css(".tape .camera-places li")) }

// The names that have room on the floor.
pub fn floor_names(tab: BrowserTab) -> List<Text> { tab.texts(css(".floor .dancer .name")) }

pub fn headline(tab: BrowserTab) -> Text { tab.texts(css(".verdict h2")).join("") }

pub fn explanation(tab: BrowserTab) -> Text { tab.texts(css(".verdict p")).join("") }

// The step across, the step back if there is one, and the width and depth.
pub fn figures(tab: BrowserTab) -> List<Text> { tab.texts(css(".verdict div:not(.holds) > dd")) }

pub fn expect_clear_at(tab: BrowserTab, across: Int, back: Int) {
  expect headline(tab) == "Clear from every camera"
  expect figures(tab)[..2] == ["{across} cm", "{back} cm"]
}

pub fn holds_up_to(tab: BrowserTab) -> Text? { tab.texts(css(".verdict .holds dd")).first() }

pub fn in_the_way(tab: BrowserTab) -> List<Text> { tab.texts(css(".in-the-way li")) }

// The shades of the map that have the cell under the pin.
pub fn shades_under_pin(tab: BrowserTab) -> List<Text> {
  (cell, _) = (tab.attribute(css(".pin.outer"), "d") else "").cut('m')
  Shade.all.map(shade => Text(shade.name)).filter(name => {
    path = css("path.shade-{name}")
    tab.count(path) == 1 and tab.attribute(path, "d")?.contains("{cell}h") == true
  })
}

// How many of the map's cells have this shade.
pub fn cells_shaded(tab: BrowserTab, shade: Str) -> Int {
  (tab.attribute(css("path.shade-{shade}"), "d") else "").split('z').list().size - 1
}

// The cells of the table in the section with this class, a row at a time.
pub fn rows(tab: BrowserTab, section: Str) -> List<Text> {
  columns = tab.count(css(".{section} thead th"))
  cells = tab.texts(css(".{section} tbody :is(td, th):not([colspan])"))
  List.filled_by(cells.size / columns, row => cells[row * columns..(row + 1) * columns].join(" | "))
}
