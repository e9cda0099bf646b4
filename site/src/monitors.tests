// The cameras' views, with their outlines and percent tags.
import random
import test_tabs { BrowserTab, css, open_tab }
import ./helpers { enter, open_at_step_across, open_diamond, open_saved, thirty_in_rows }
import ./rules/plan { Plan }
import ./rules/report { Report }
import ./rules/setup { Camera, RoomForError, Setup, Shape, Spacing }

with test_tabs

// From camera B, marks 11 and 9 are 792 and 777 cm away, and marks 10 and 4 are 540 and 533.
test "each camera's view draws the dancers from far to near" {
  tab = open_tab("/")
  expect tab.texts(css(".monitor header p")) == List.filled(3, "11 of 11 in view")
  from_b = tab.texts(css(".monitor.camera-1 .person text"))
  expect from_b.size == 11 and from_b[..2] == ["11", "9"] and from_b[9..] == ["10", "4"]
}

// Yuna's head is 8 either side at 390, which is an angle of 0.02051, and its top slopes by 11
// / 390.
test "a head is drawn where the camera sees it" {
  tab = open_diamond()
  expect tab.attribute(css(".monitor.camera-0 [data-mark='1'] .head"), "transform")
    == "translate(-2051 -2821) scale(41.02 56.42)"
}

// The stage's far left corner is 100 aside and 550 away, and the floor is 150 below the lens.
test "a camera's view has the stage, and the outline is on the face that's blocked" {
  tab = open_diamond()
  outline = tab.attribute(css(".monitor.camera-0 polygon"), "points") else ""
  expect outline.starts_with("-17985,26833 ")
  expect tab.attribute(css(".warning-ring > rect"), "transform")
    == tab.attribute(css(".monitor.camera-0 .shirt-3[data-mark='4'] .head"), "transform")
}

test "the views draw everyone on their marks, whatever the room for error" {
  tab = open_at_step_across(120)
  head = css(".monitor.camera-1 [data-mark='8'] .head")
  before = tab.attribute(head, "transform")
  enter(tab, "Room for error", each("0", "30"))
  expect tab.attribute(head, "transform") == before
}

// Returns how many tags there are in the view.
fn expect_readable_tags(tab: BrowserTab, camera: Size) -> Size {
  tags = tab.bounding_boxes(css(".monitor.camera-{camera} .tag"))
  outlines = tab.bounding_boxes(css(".monitor.camera-{camera} .warning-ring > rect"))
  for at, tag in tags {
    expect not tags[..at].any(other => other.overlaps(tag))
    expect not outlines.any(outline => outline.overlaps(tag))
  }

  tags.size
}

test "with thirty dancers, camera C outlines two faces and no tag covers another" {
  tab = open_saved(thirty_in_rows())
  expect tab.texts(css(".verdict dd"))[..2] == ["135 cm", "150 cm"]
  expect tab.count(css(".monitor.camera-2 .warning-ring > rect")) == 2
  for camera in 0..3 { expect expect_readable_tags(tab, camera) > 0 }
}

// Twenty dancers at a spacing that was picked blindly, from cameras that may be anywhere.
fn any_crowd(edit rng: random.Rng, room_for_error: RoomForError) -> Plan {
  loop {
    spacing = Spacing { across: 5 * rng.between(8, 30), back: 5 * rng.between(12, 30) }
    var crowd = Setup { ..thirty_in_rows(), shape: Shape.all[rng.below(4)], own_spacing: spacing }
    crowd.dancers.truncate(20)
    crowd.room_for_error = room_for_error
    crowd.cameras = List.filled_by(rng.between(1, 4), _ => Camera {
      offset: rng.between(-1000, 1000),
      distance: rng.between(100, 1000),
      height: rng.between(20, 300),
    })

    if Plan.of(crowd, spacing) is some(plan) and not plan.is_clear() { return plan }
  }
}

test "in any crowd, each face that's listed has its outline, and a tag covers no tag or outline" {
  set_time_limit(120s)
  var rng = random.new(each(1, 2, 3, 4))
  plan = any_crowd(edit rng, each(0, 8))
  tab = open_saved(plan.setup)
  tab.resize(rng.between(360, 1920), 800)
  for camera in 0..plan.shots.size {
    shares = Report.of(plan)
      .warnings()
      .filter(it => it.camera == camera)
      .map(it => "{if it.outcome is :at_risk { "≤" } else { "" }}{it.sighting.hidden_percent}%")
    outlined = tab.texts(css(".monitor.camera-{camera} .warning-ring"))
    expect outlined.size == shares.size
    for at, tag in outlined { expect tag == "" or tag == shares[at] }
    if not shares.is_empty() { expect expect_readable_tags(tab, camera) > 0 }
  }
}
