import test_tabs { css, open_tab }

with test_tabs

test "the first visit shows eleven trainees in a clear formation" {
  tab = open_tab("/")
  expect tab.is_visible("Clear from every camera")
  expect tab.count(css(".floor .dancer")) == 11 and tab.count(css(".floor .camera")) == 3
  expect tab.count(css(".sight-line")) == 33 and tab.count(css(".floor .blocked")) == 0
}
