import test_tabs { BrowserTab, css, open_blank_tab, open_tab, role }
import ./helpers { copy_link, enter, figures, floor_names, rows }

with test_tabs

test "the setup and one's own spacing outlast a reload" {
  tab = open_tab("/")
  tab.click("Rows")
  tab.type(css("input[aria-label='Step across']"), "4")  // The notches start at 80.
  before = rows(tab, "tape")
  tab.reload()
  expect rows(tab, "tape") == before and figures(tab)[0] == "100 cm"
}

test "a name that's still being typed outlasts a reload" {
  tab = open_tab("/")
  tab.click("Dancers")
  tab.type("Name on mark 11", "은지")
  tab.reload()
  expect floor_names(tab)[10] == "은지"
}

test "however the page is left, a typed name is kept, and half a number changes nothing" {
  (label, typed, mark_names) = each(
    ("Name on mark 1", "Yuri", "Yuri, Mina"),
    ("Name on mark 2", "", "Yuna, Dancer 2"),
    ("Head count", "1", "Yuna, Mina"),
  )

  tab = open_tab("/")
  tab.click("Dancers")
  enter(tab, "Head count", "2")
  tab.type(label, typed)
  if each(true, false) { tab.close() } else { tab.reload() }
  expect floor_names(open_tab("/")).join(", ") == mark_names
}

test "each change is one step to undo, and a change to nothing is none" {
  tab = open_tab("/")
  tab.click("Arc")
  expect tab.is_disabled("Undo")
  enter(tab, "Stage width", "800")
  enter(tab, "Stage width", "700")
  tab.click("Undo")
  expect tab.value("Stage width") == "800"
  tab.press_in("Rows", "ctrl+z")
  expect tab.value("Stage width") == "1000" and tab.is_disabled("Undo")
  tab.press("ctrl+shift+z")
  tab.click("Redo")
  expect tab.value("Stage width") == "700" and tab.is_disabled("Redo")
}

test "starting over can be undone" {
  tab = open_tab("/")
  enter(tab, "Stage width", "800")
  tab.click("Start over")
  expect tab.value("Stage width") == "1000" and tab.is_disabled("Start over")
  tab.click("Undo")
  expect tab.value("Stage width") == "800"
}

test "two tabs build on each other's changes, and neither can undo the other's" {
  (first, second) = (open_tab("/"), open_tab("/"))
  enter(first, "Stage width", "800")
  enter(second, "Stage depth", "500")
  expect first.value("Stage depth") == "500" and second.value("Stage width") == "800"
  expect first.is_disabled("Undo")
}

// Another tab renames Yuna. A tab that's frozen, as a phone's may be, doesn't hear of that.
fn rename_elsewhere(tab: BrowserTab, is_heard: Bool) {
  renamed = tab.stored(:local, "setup")?.replace("Yuna", "Yuri")
  tab.store(:local, "setup", renamed, is_heard: is_heard)
}

test "a tab that has been asleep doesn't erase what another saved meanwhile" {
  tab = open_tab("/")
  enter(tab, "Stage width", "800")
  tab.hide()
  rename_elsewhere(tab, false)
  tab.show()
  enter(tab, "Stage depth", "500")
  expect tab.is_visible("Another tab has changed the formation. Here it is, so try that again.")
  enter(tab, "Stage depth", "500")
  tab.reload()
  expect floor_names(tab)[0] == "Yuri" and tab.value("Stage depth") == "500"
}

type Move = type_in | remove_camera | start_over | undo | redo | drag

test "nothing that's done in a tab erases a save that it hasn't shown" {
  set_time_limit(120s)
  tab = open_tab("/")
  tab.resize(1440, 900)
  for move in Move.all {
    for is_heard in if move is :drag { [true, false][..] } else { [false][..] } {
      tab.store(:local, "setup", none)
      enter(tab, "Stage width", "900")
      enter(tab, "Stage width", "800")
      tab.click("Undo")
      tab.click("Cameras")
      if move is :drag { tab.finger_down(role(:img, "Map of spacings"), 5.5, 40.5) }
      rename_elsewhere(tab, is_heard)
      match move {
        :type_in => enter(tab, "Camera A height", "200")
        :remove_camera => tab.click("Remove camera B")
        :start_over => tab.click("Start over")
        :undo => tab.click("Undo")
        :redo => tab.click("Redo")
        :drag => tab.finger_up()
      }

      expect tab.stored(:local, "setup")?.contains("Yuri") == true
      expect floor_names(tab)[0] == "Yuri" and tab.is_disabled("Undo")
      tab.click("Formation")
    }
  }
}

test "changes go on adding up while the browser can't save them" {
  tab = open_tab("/")
  enter(tab, "Stage width", "800")
  tab.set_storage_full(true)
  enter(tab, "Stage width", "1200")
  enter(tab, "Stage depth", "1500")
  expect tab.value("Stage width") == "1200" and tab.value("Stage depth") == "1500"
  tab.click("Undo")
  expect tab.value("Stage width") == "1200" and tab.value("Stage depth") == "600"
}

test "a save that breaks the limits isn't used" {
  tab = open_tab("/")
  enter(tab, "Stage width", "800")
  tab.store(:local, "setup", (tab.stored(:local, "setup") else "").replace("800", "8"))
  tab.reload()
  expect tab.is_visible("The saved formation couldn't be read, so this is the example.")
  expect tab.value("Stage width") == "1000"
}

fn link_to_narrow_stage() -> Text {
  sender = open_tab("/", browser: "sender")
  enter(sender, "Stage width", "800")
  sender.click("Dancers")
  enter(sender, "Name on mark 1", "유나")
  copy_link(sender)
}

test "a link opens the same formation in another browser, and only once" {
  tab = open_tab(link_to_narrow_stage())
  expect tab.value("Stage width") == "800" and tab.address() == "/"
  expect floor_names(tab)[0] == "유나"
  enter(tab, "Stage width", "900")
  tab.reload()
  expect tab.value("Stage width") == "900"
}

test "a link asks before it replaces someone's own work" {
  link = link_to_narrow_stage()
  tab = open_tab("/")
  enter(tab, "Stage width", "900")
  tab.visit(link)
  tab.click("Keep mine")
  expect tab.value("Stage width") == "900"
  tab.visit(link)
  tab.click("Open it")
  expect tab.value("Stage width") == "800"
}

test "the undo keys work while a link is waiting for an answer" {
  link = link_to_narrow_stage()
  tab = open_tab("/")
  enter(tab, "Stage width", "900")
  tab.visit(link)
  tab.press_in("Keep mine", "ctrl+z")
  tab.click("Keep mine")
  expect tab.value("Stage width") == "1000"
}

test "a link that was cut short changes nothing" {
  tab = open_tab(link_to_narrow_stage()[..200])
  expect tab.is_visible("That link is damaged, so nothing was opened.")
  expect tab.value("Stage width") == "1000"
}
