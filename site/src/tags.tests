// The outlines and the percent tags in the cameras' views.
import test_tabs { BrowserTab, css }
import ./helpers { open_saved, thirty_in_rows }

with test_tabs

// Returns how many tags there are in the view.
fn expect_readable_tags(tab: BrowserTab, camera: Size) -> Size {
  tags = tab.bounding_boxes(css(".monitor.camera-{camera} .tag"))
  for at, tag in tags { expect not tags[..at].any(other => other.overlaps(tag)) }
  tags.size
}

test "with thirty dancers, camera C outlines two faces and no tag covers another" {
  tab = open_saved(thirty_in_rows())
  expect tab.texts(css(".verdict dd"))[..2] == ["135 cm", "150 cm"]
  expect tab.count(css(".monitor.camera-2 .warning-ring > rect")) == 2
  for camera in 0..3 { expect expect_readable_tags(tab, camera) > 0 }
}
