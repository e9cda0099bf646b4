// Steps and questions that the page's tests share.
import test_tabs { BrowserTab, css }

pub fn enter(tab: BrowserTab, label: Str, text: Str) {
  tab.type(label, text)
  tab.press_in(label, "enter")
}

pub fn headline(tab: BrowserTab) -> Text { tab.texts(css(".verdict h2")).join("") }

// The step across, the step back if there is one, and the width and depth.
pub fn figures(tab: BrowserTab) -> List<Text> { tab.texts(css(".verdict dd")) }
