// The map and the sliders, which choose a spacing of one's own.
import json
import random
import test_tabs { css, open_tab, role }
import ./helpers {
  cells_shaded, enter, explanation, figures, headline, open_at_step_across, open_saved, rows,
  saved_setup, shades_under_pin, slide, thirty_in_rows,
}
import ./rules/search { Survey, gap_step }
import ./rules/setup { Setup, Shape, Spacing, Stage, example }
import ./rules/shapes { lay_out }

with test_tabs

test "a spacing of one's own is judged too, and the search can be had back" {
  tab = open_tab("/")
  expect tab.is_disabled("Find the tightest")
  slide(tab, "Step across", 110)
  expect figures(tab)[..2] == ["110 cm", "60 cm"] and headline(tab).starts_with("Not clear")
  expect tab.is_visible("This is your own spacing.")
  tab.click("Find the tightest")
  expect figures(tab)[..2] == ["130 cm", "60 cm"] and headline(tab) == "Clear from every camera"
  expect explanation(tab) == "This is the tightest spacing on the map that passes for every face."
}

test "one's own spacing gives way when it stops fitting, and is dropped with the shape" {
  tab = open_tab("/")
  tab.click("Rows")
  enter(tab, "Number of rows", "1")
  slide(tab, "Step across", 95)
  enter(tab, "Stage width", "900")
  expect figures(tab) == ["85 cm", "850 × 0 cm"]
  expect tab.is_visible("Your spacing no longer fits, so this is the nearest on the map.")
  tab.click("Rows")
  expect not tab.is_disabled("Find the tightest")
  tab.click("Open wedge")
  expect tab.is_disabled("Find the tightest")
}

// Two rows fit from 80 to 190 across, which is 23 cells, and from 60 to 300 back, which is 49.
test "the map has the steps across from left to right, and the steps back from the bottom up" {
  tab = open_tab("/")
  tab.click("Rows")
  map = role(:img, "Map of spacings")
  expect tab.attribute(map, "viewBox") == "0 0 23 49"

  tab.point_at(map, 4.5, 40.5)
  tab.pointer_down()
  tab.pointer_up()
  tab.point_at(map, 1.0, 1.0)
  expect figures(tab) == ["100 cm", "100 cm", "500 × 100 cm"]
  expect tab.attribute(css(".pin.outer"), "d") == "M 4 40 m 0.5 0.5 h 0"
}

test "the map's shade under the pin agrees with the verdict" {
  tab = open_tab("/")
  for (gap, shade, blocked) in [
    (150, "clear", 0), (130, "clear", 0), (125, "near", 1), (110, "near", 2),
    (100, "far", 3),
  ] {
    slide(tab, "Step across", gap)
    expect shades_under_pin(tab) == [shade]
    expect tab.count(css(".floor .dancer.blocked")) == blocked
    expect (headline(tab) == "Clear from every camera") == (blocked == 0)
  }
}

test "the map has a shade for spacings that block nobody, but leave someone at risk" {
  tab = open_at_step_across(130)
  expect tab.texts(css(".legend span"))
    == ["Clear", "At risk", "1 or 2 blocked", "3 or more", "Doesn't fit"]
  for (notch, shade) in [(7, "near"), (13, "clear"), (9, "at_risk")] {
    tab.type(role(:field, "Step across"), "{notch}")
    expect shades_under_pin(tab) == [shade]
  }

  enter(tab, "Room for error", "0")
  expect shades_under_pin(tab) == ["clear"] and not tab.is_visible("At risk")
}

test "with thirty dancers in four rows, the spacings that block fewer stand out on the map" {
  tab = open_saved(thirty_in_rows())
  expect tab.texts(css(".legend span"))
    == ["Clear", "12 blocked", "13 to 17 blocked", "18 or more", "Doesn't fit"]
  expect headline(tab) == "Not clear: 12 dancers are blocked"
    and shades_under_pin(tab) == ["fewest"]
  expect ["fewest", "near", "far"].map(shade => cells_shaded(tab, shade)) == [2, 140, 161]
}

// The notches start at 85, so 130 is nine along.
test "a slider shows the spacing even when its range has just grown" {
  tab = open_tab("/")
  tab.click("Open wedge")
  tab.click("Arc")
  expect tab.value(role(:field, "Step across")) == "9"
}

test "a single row keeps one's own spacing, whatever the least step back is" {
  tab = open_tab("/")
  tab.click("Rows")
  slide(tab, "Step across", 90)
  enter(tab, "Least step back", "250")
  expect explanation(tab).starts_with("Your spacing no longer fits")
  enter(tab, "Number of rows", "1")
  expect figures(tab)[0] == "90 cm" and explanation(tab) == "This is your own spacing."
}

test "a saved spacing that's between the steps isn't said not to fit" {
  tab = open_tab("/")
  slide(tab, "Step across", 135)
  tab.store(:local, "setup", (tab.stored(:local, "setup") else "").replace("135", "141"))
  tab.reload()
  expect figures(tab)[0] == "140 cm"
  expect explanation(tab)
    == "Your spacing is between the map's steps, so this is the nearest on the map."
}

test "a touch on the map that's interrupted picks nothing" {
  tab = open_tab("/")
  tab.resize(1440, 900)
  tab.finger_down(role(:img, "Map of spacings"), 5.5, 40.5)
  expect figures(tab)[..2] == ["110 cm", "100 cm"]
  tab.cancel_touch()
  expect figures(tab)[..2] == ["130 cm", "60 cm"] and tab.is_disabled("Undo")
}

test "a touch on a slider that's interrupted picks nothing" {
  tab = open_tab("/")
  tab.resize(1440, 900)
  tab.finger_down(role(:field, "Step across"), 20.0, 8.0)
  expect figures(tab)[0] == "90 cm"
  tab.cancel_touch()
  expect figures(tab)[..2] == ["130 cm", "60 cm"] and tab.is_disabled("Undo")
}

test "scrolling a phone's page from a slider leaves the spacing alone" {
  tab = open_tab("/")
  tab.resize(390, 800)
  tab.focus(role(:field, "Step across"))
  tab.finger_down(role(:field, "Step across"), 20.0, 8.0)
  tab.finger_move(role(:field, "Step across"), 20.0, -150.0)
  tab.finger_up()
  expect figures(tab)[..2] == ["130 cm", "60 cm"] and tab.is_disabled("Undo")
}

// Rounding leaves this arc with room at 240 back, and none at 235.
test "the arrow keys step over a gap in the map" {
  tab = open_tab("/")
  enter(tab, "Curve", "130")
  enter(tab, "Stage width", "800")
  enter(tab, "Stage depth", "450")
  tab.click("Dancers")
  enter(tab, "Shoulder width", "37")
  tab.press_in(role(:field, "Step back"), "end")
  expect figures(tab)[1] == "240 cm"
  tab.press("left")
  expect figures(tab)[1] == "230 cm"
}

// The steps across and the steps back that are on the map, each in order.
fn steps_on_map(room: Setup) -> List<List<Int>> {
  spacings = Survey(room).trials.map(trial => trial.spacing)
  both: List<List<Int>> = [spacings.map(it => Int(it.across)), spacings.map(it => Int(it.back))]
  both.map(steps => List.filled_by(301, at => Int(at)).filter(step => steps.has(step)))
}

fn any_arcs_with_a_gap(edit rng: random.Rng) -> Setup {
  loop {
    room = Setup {
      ..example(),
      stage: Stage { width: rng.between(400, 800), depth: rng.between(200, 450) },
      min_distance: rng.between(50, 120),
      rows: rng.between(2, 4),
      curve: rng.between(20, 160),
    }

    for steps in steps_on_map(room) {
      if steps.size > 0 and steps[steps.size - 1] - steps[0] >= steps.size * gap_step {
        return room
      }
    }
  }
}

test "the arrow keys visit every step on the map, in both directions" {
  set_time_limit(120s)
  var rng = random.new(each(1, 2, 3))
  room = any_arcs_with_a_gap(edit rng)
  tab = open_saved(room)
  for at, steps in steps_on_map(room) {
    for (start, arrow, expected) in [("home", "right", steps), ("end", "left", steps.reversed())] {
      tab.press_in(role(:field, ["Step across", "Step back"][at]), start)
      for step in expected {
        expect figures(tab)[at] == "{step} cm"
        tab.press(arrow)
      }
    }
  }
}

test "a press on a single row's map doesn't choose a step back" {
  tab = open_tab("/")
  tab.click("Rows")
  enter(tab, "Number of rows", "1")
  enter(tab, "Least distance apart", "70")
  tab.click(role(:img, "Map of spacings"))
  expect figures(tab)[0] == "85 cm"
  enter(tab, "Number of rows", "2")
  expect figures(tab)[..2] == ["85 cm", "60 cm"]
}

test "however one's own spacing is picked, a step back that isn't shown stays at its least" {
  flat = each(
    Setup { ..example(), rows: 1 },
    Setup { ..example(), shape: :wedge, dancers: example().dancers[..2], least_back: 100 },
  )

  tab = open_saved(flat)
  for height in [5.0, 20.0, 35.0] {
    tab.point_at(role(:img, "Map of spacings"), 1.5, height)
    tab.pointer_down()
    tab.pointer_up()
    tab.press_in(role(:field, "Step across"), "left")
    expect saved_setup(tab).own_spacing?.back == flat.least_back
  }
}

test "a lone dancer has no step, map or slider, and a second brings them back" {
  tab = open_tab("/")
  tab.click("Dancers")
  enter(tab, "Head count", "1")
  expect headline(tab) == "Clear from every camera"
  expect rows(tab, "tape") == ["1 | Yuna | on the center line | level with center"]
  expect tab.texts(css(".verdict dt")) == ["Width × depth"]
  expect tab.count(css(".spacing")) == 0
  enter(tab, "Head count", "2")
  expect tab.texts(css(".verdict dt")).has("Step across")
  expect tab.is_visible(role(:img, "Map of spacings"))
    and tab.is_visible(role(:field, "Step across"))
}

test "a step is shown, and spoken of, only if changing it would move a mark" {
  set_time_limit(120s)
  spacing = Spacing { across: 100, back: 100 }
  own_spacing = each(none, some(spacing))
  tab = open_tab("/")
  for shape in Shape.all {
    for count in 1..=3 {
      few = Setup { ..example(), dancers: example().dancers[..count], shape, own_spacing }
      tab.store(:local, "setup", json.encode(few))
      var steps = List<Text>()
      for (label, other) in [
        ("Step across", Spacing { ..spacing, across: 200 }),
        ("Step back", Spacing { ..spacing, back: 200 }),
      ] {
        if lay_out(few, other) != lay_out(few, spacing) { steps.push(label) }
      }

      expect tab.texts(css(".verdict dt")).filter(it => it.starts_with("Step")) == steps
      expect tab.texts(css(".slider > span:first-child")) == steps
      expect tab.count(css(".map")) == min(steps.size, 1)
      expect (explanation(tab) == "A lone dancer stands at center stage.") == steps.is_empty()
    }
  }
}
