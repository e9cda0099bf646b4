// Links: opening one, being asked first, and one that's damaged.
import test_tabs { open_tab }
import ./helpers { copy_link, enter, floor_names }

with test_tabs

fn link_to_narrow_stage() -> Text {
  sender = open_tab("/", browser: "sender")
  enter(sender, "Stage width", "800")
  sender.click("Dancers")
  enter(sender, "Name on mark 1", "유나")
  copy_link(sender)
}

test "a link opens the same formation in another browser, and only once" {
  tab = open_tab(link_to_narrow_stage())
  expect tab.value("Stage width") == "800" and tab.address() == "/"
  expect floor_names(tab)[0] == "유나"
  enter(tab, "Stage width", "900")
  tab.reload()
  expect tab.value("Stage width") == "900"
}

test "a link asks before it replaces someone's own work" {
  link = link_to_narrow_stage()
  tab = open_tab("/")
  enter(tab, "Stage width", "900")
  tab.visit(link)
  tab.click("Keep mine")
  expect tab.value("Stage width") == "900"
  tab.visit(link)
  tab.click("Open it")
  expect tab.value("Stage width") == "800"
}

test "the undo keys work while a link is waiting for an answer" {
  link = link_to_narrow_stage()
  tab = open_tab("/")
  enter(tab, "Stage width", "900")
  tab.visit(link)
  tab.press_in("Keep mine", "ctrl+z")
  tab.click("Keep mine")
  expect tab.value("Stage width") == "1000"
}

test "a link that was cut short changes nothing" {
  tab = open_tab(link_to_narrow_stage()[..200])
  expect tab.is_visible("That link is damaged, so nothing was opened.")
  expect tab.value("Stage width") == "1000"
}
