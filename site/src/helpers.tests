// Steps and questions that the page's tests share.
import codec
import json
import test_tabs { BrowserTab, css, open_blank_tab, open_tab, role }
import ./rules/edits
import ./rules/setup { Setup, Stage, example }
import ./rules/shades { Shade }

// The first visit, with thirty dancers in four rows.
pub fn thirty_in_rows() -> Setup {
  var thirty = Setup { ..example(), shape: :rows, rows: 4 }
  edits.set_head_count(edit thirty, 30)
  thirty
}

// Nothing on the map is clear here, and 127 across is.
pub fn between_steps() -> Setup {
  var room = Setup { ..example(), stage: Stage { width: 700, depth: 600 } }
  room.cameras[2].offset = 290
  room
}

// Its answer is on the map, is clear between its steps, fits only between them, or isn't clear.
pub fn each_kind_of_answer() -> Setup {
  each(
    example(),
    between_steps(),
    Setup { ..example(), room_for_error: 5, stage: Stage { width: 800, depth: 600 } },
    Setup { ..example(), shape: :wedge, stage: Stage { width: 522, depth: 362 } },
    Setup { ..example(), stage: Stage { width: 600, depth: 600 } },
  )
}

pub fn open_saved(setup: Setup, has_touch: Bool = false) -> BrowserTab {
  tab = open_blank_tab()
  if has_touch { tab.add_touch_screen() }
  tab.store(:local, "setup", json.encode(setup))
  tab.visit("/")
  tab
}

// Opens a setup's JSON, from a link or from the browser's storage.
pub fn open_text(saved: Str, is_linked: Bool) -> BrowserTab {
  if is_linked { return open_tab("/#{codec.base64_url(saved)}") }
  tab = open_blank_tab()
  tab.store(:local, "setup", saved)
  tab.visit("/")
  tab
}

pub fn enter(tab: BrowserTab, label: Str, text: Str) {
  tab.type(label, text)
  tab.press_in(label, "enter")
}

// Presses at one point of the floor and moves to another, without letting go.
pub fn pull(tab: BrowserTab, from: (F64, F64), to: (F64, F64)) {
  floor = role(:img, "Floor plan")
  tab.point_at(floor, from.0, from.1)
  tab.pointer_down()
  tab.point_at(floor, (from.0 + to.0) / 2.0, (from.1 + to.1) / 2.0)
  tab.point_at(floor, to.0, to.1)
}

// Who is on each mark.
pub fn cast(tab: BrowserTab) -> List<Text> { tab.texts(css(".tape .name")) }

pub fn headline(tab: BrowserTab) -> Text { tab.texts(css(".verdict h2")).join("") }

pub fn explanation(tab: BrowserTab) -> Text { tab.texts(css(".verdict p")).join("") }

// The step across, the step back if there is one, and the width and depth.
pub fn figures(tab: BrowserTab) -> List<Text> { tab.texts(css(".verdict div:not(.holds) > dd")) }

pub fn holds_up_to(tab: BrowserTab) -> Text? { tab.texts(css(".verdict .holds dd")).first() }

pub fn in_the_way(tab: BrowserTab) -> List<Text> { tab.texts(css(".in-the-way li")) }

// The shades of the map that have the cell under the pin.
pub fn shades_under_pin(tab: BrowserTab) -> List<Text> {
  (cell, _) = (tab.attribute(css(".pin.outer"), "d") else "").cut('m')
  Shade.all.map(shade => Text(shade.name)).filter(name => {
    path = css("path.shade-{name}")
    tab.count(path) == 1 and tab.attribute(path, "d")?.contains("{cell}h") == true
  })
}

// The cells of the table in the section with this class, a row at a time.
pub fn rows(tab: BrowserTab, section: Str) -> List<Text> {
  columns = tab.count(css(".{section} thead th"))
  cells = tab.texts(css(".{section} tbody :is(td, th):not([colspan])"))
  List.filled_by(cells.size / columns, row => cells[row * columns..(row + 1) * columns].join(" | "))
}
