// What a camera sees. A picture is a panorama, so it doesn't matter where the camera is aimed.
// Across the picture is the bearing from the lens, and up it is the slope of the line of sight.
import ./marks { Mark, are_legal }
import ./numbers { whole }
import ./rects { Rect }
import ./setup { Camera, RoomForError, Setup, Stage }

const head_width = 16
const head_height = 22
const neck_width = 10
const neck_height = 6

// A dancer is cut into three of these, down from the top of their head. It's in centimeters, with
// its heights above the floor.
data Part { width: Int, bottom: Int, top: Int }

fn head(top: Int) -> Part { Part { width: head_width, bottom: top - head_height, top } }

fn neck(top: Int) -> Part {
  chin = head(top).bottom
  Part { width: neck_width, bottom: chin - neck_height, top: chin }
}

fn body(top: Int, shoulders: Int) -> Part {
  Part { width: shoulders, bottom: 0, top: neck(top).bottom }
}

// At this scale, one unit of a picture is a tenth of a millimeter on a face ten meters away.
const units_per_radian = 100_000.0

// A dancer in a picture. The head, neck and body are upright rectangles that face the camera, since
// a dancer who turns can show their full width from any side.
pub data Figure { squared_distance: Int, face: Rect, neck: Rect, body: Rect }
  where not face.is_empty()

pub fn Figure.parts(self) -> List<Rect> { [@face, @neck, @body] }

pub fn Figure.hides(self, other: Figure) -> Bool {
  claim result
    == (@squared_distance < other.squared_distance
      and @parts().any(part => other.face.overlaps(part)))

  @squared_distance < other.squared_distance and @overlaps(other.face)
}

pub fn Figure.overlaps(self, rect: Rect) -> Bool {
  rect.overlaps(@face) or rect.overlaps(@neck) or rect.overlaps(@body)
}

// The spot on the floor that's under the lens.
pub fn spot_of(camera: Camera, stage: Stage) -> Mark {
  Mark { x: camera.offset, y: stage.depth / 2 + camera.distance }
}

// The figures are in the same order as the dancers.
pub fn shoot(setup: Setup, marks: [Mark], camera: Camera) -> List<Figure> {
  require marks.size == setup.dancers.size
  claim result.size == marks.size

  // So whoever counts as being in front really is nearer to the lens.
  claim every at, mark in marks {
    result[at].squared_distance == squared_range(mark, setup.stage, camera)
  }

  // The sheet lists this spot as the camera's place.
  claim every at, mark in marks {
    result[at].squared_distance == spot_of(camera, setup.stage).squared_distance(mark)
  }

  claim if are_legal(setup, marks) {
    every at, shown in result {
      stands_at(shown, setup.dancers[at].top(), setup.shoulders, camera.height)
    }
  }

  List.filled_by(marks.size, at => {
    figure(line_to(marks[at], setup.stage, camera), setup.dancers[at].top(), setup.shoulders)
  })
}

spec fn squared_range(mark: Mark, stage: Stage, camera: Camera) -> Int {
  claim if 2 * mark.x.abs() <= stage.width and 2 * mark.y.abs() <= stage.depth {
    is_in_range(result)
  }

  (aside, ahead) = (mark.x - camera.offset, camera.distance + stage.depth / 2 - mark.y)
  prove if aside.abs() <= 3500 { 0 <= aside * aside <= 3500 * 3500 }
  prove if 100 <= ahead <= 6000 { 100 * 100 <= ahead * ahead <= 6000 * 6000 }
  aside * aside + ahead * ahead
}

// From 1 to 100 meters.
spec fn is_in_range(squared_distance: Int) -> Bool { 10_000 <= squared_distance <= 100_000_000 }

// The head, the neck and the body are at the right heights in the picture. Where they are from side
// to side is only tested, since the prover can't follow an arctangent.
spec fn stands_at(shown: Figure, crown: Int, shoulders: Int, lens: Int) -> Bool {
  Figure { squared_distance, face, neck, body } = shown
  spans(face.bottom, face.top, squared_distance, 16, crown - 22 - lens, crown - lens)
    and spans(neck.bottom, neck.top, squared_distance, 10, crown - 28 - lens, crown - 22 - lens)
    and spans(body.bottom, body.top, squared_distance, shoulders, -lens, crown - 28 - lens)
}

// `bottom` and `top` take in the middle and the corners of a rectangle that runs from `low` to
// `high` above the lens, and at most one unit more. The thousandth of a unit is for the floats' own
// rounding.
spec fn spans(
  bottom: Int,
  top: Int,
  squared_distance: Int,
  width: Int,
  low: Int,
  high: Int,
) -> Bool {
  if not is_room_sized(squared_distance, width, low, high) { return false }
  to_middle = F64(squared_distance).sqrt()
  to_corner = (F64(squared_distance) + (F64(width) / 2.0) * (F64(width) / 2.0)).sqrt()
  lowest = min(F64(low) / to_middle, F64(low) / to_corner)
  highest = max(F64(high) / to_middle, F64(high) / to_corner)
  -1.001 <= F64(bottom) - lowest * 100_000.0 <= 0.001
    and -0.001 <= F64(top) - highest * 100_000.0 <= 1.001
}

// A proof about floats needs limits, and every dancer on a legal mark is within these.
spec fn is_room_sized(squared_distance: Int, width: Int, low: Int, high: Int) -> Bool {
  is_in_range(squared_distance) and 0 <= width <= 80 and low.abs() <= 1000 and high.abs() <= 1000
}

// All that a dancer could take up in a picture, if they stand anywhere in a circle round their
// mark. Each part of `figure` holds that part at every distance and bearing, and its distance is
// the mark's. `furthest_face` is the face's own box at the far side of the circle.
pub data Reach { figure: Figure, furthest_face: Rect } where not furthest_face.is_empty()

// The reaches are in the same order as the dancers.
pub fn reaches(setup: Setup, marks: [Mark], camera: Camera, radius: RoomForError) -> List<Reach> {
  require marks.size == setup.dancers.size
  claim result.size == marks.size
  claim every at, mark in marks {
    result[at].figure.squared_distance == squared_range(mark, setup.stage, camera)
  }

  List.filled_by(marks.size, at => {
    line = line_to(marks[at], setup.stage, camera)
    reach(line, setup.dancers[at].top(), setup.shoulders, F64(radius))
  })
}

// Some distances from the lens, and the bearings within `sway` of a line's.
data Range { nearest: F64, furthest: F64, sway: F64 }

// A mark is at least a meter from the lens, so the lens is never inside the circle.
fn reach(line: Line, top: Int, shoulders: Int, radius: F64) -> Reach {
  furthest = line.distance + radius
  circle = Range {
    nearest: line.distance - radius,
    furthest,
    sway: (radius / line.distance).asin(),
  }

  far_side = Range { nearest: furthest, furthest, sway: 0.0 }
  Reach {
    figure: Figure {
      squared_distance: line.squared_distance,
      face: line.rect_over(circle, head(top)),
      neck: line.rect_over(circle, neck(top)),
      body: line.rect_over(circle, body(top, shoulders)),
    },
    furthest_face: line.rect_over(far_side, head(top)),
  }
}

// A rectangle is widest at its nearest. Its top and bottom are furthest from the lens's level at
// its nearest middle, and closest to that level at its furthest corner.
fn Line.rect_over(self, range: Range, part: Part) -> Rect {
  Part { width, bottom, top } = part
  half_width = F64(width) / 2.0
  half_angle = range.sway + (half_width / range.nearest).atan()
  to_corner = (range.furthest * range.furthest + half_width * half_width).sqrt()
  (low, high) = (F64(bottom - @lens_height), F64(top - @lens_height))
  Rect {
    left: units_below(@bearing - half_angle),
    right: units_above(@bearing + half_angle),
    bottom: units_below(min(low / range.nearest, low / to_corner)),
    top: units_above(max(high / range.nearest, high / to_corner)),
  }
}

// Where a point of the floor is in the picture, across and then up.
pub fn floor_point(point: Mark, stage: Stage, camera: Camera) -> (Int, Int) {
  line = line_to(point, stage, camera)
  (units(line.bearing), units(F64(-camera.height) / line.distance))
}

// The way from a lens to a place on the stage. A camera is always in front of the stage, so the
// bearing is less than a right angle and the distance is never zero.
data Line { squared_distance: Int, distance: F64, bearing: F64, lens_height: Int }

fn line_to(place: Mark, stage: Stage, camera: Camera) -> Line {
  spot = spot_of(camera, stage)
  squared_distance = spot.squared_distance(place)
  Line {
    squared_distance,
    distance: F64(squared_distance).sqrt(),
    bearing: F64(place.x - spot.x).atan2(F64(spot.y - place.y)),
    lens_height: camera.height,
  }
}

// `reach` has the same three parts. One function for both, given a closure to place each part, made
// a browser's search take a fifth longer.
fn figure(line: Line, top: Int, shoulders: Int) -> Figure {
  Figure {
    squared_distance: line.squared_distance,
    face: line.rect(head(top)),
    neck: line.rect(neck(top)),
    body: line.rect(body(top, shoulders)),
  }
}

fn Line.rect(self, part: Part) -> Rect {
  Part { width, bottom, top } = part
  half_angle = (F64(width) / 2.0 / @distance).atan()
  (lowest, highest) = levels(@squared_distance, width, bottom - @lens_height, top - @lens_height)
  Rect {
    left: units_below(@bearing - half_angle),
    right: units_above(@bearing + half_angle),
    bottom: lowest,
    top: highest,
  }
}

// A rectangle's corners are further from the lens than its middle is, so its top and bottom bow in
// a panorama. These levels hold all of it, so that no sliver of a face is hidden but not counted.
fn levels(squared_distance: Int, width: Int, low: Int, high: Int) -> (Int, Int) {
  spec is_usual = is_room_sized(squared_distance, width, low, high)
  claim if is_usual {
    spans(result.0, result.1, squared_distance, width, low, high)
  }

  half_width = F64(width) / 2.0
  to_middle = F64(squared_distance).sqrt()
  to_corner = (F64(squared_distance) + half_width * half_width).sqrt()
  lowest = min(F64(low) / to_middle, F64(low) / to_corner)
  highest = max(F64(high) / to_middle, F64(high) / to_corner)
  prove if is_usual {
    -1000.0 <= F64(low) <= 1000.0 and -1000.0 <= F64(high) <= 1000.0
  }

  (units_below(lowest), units_above(highest))
}

fn units(radians: F64) -> Int { whole((radians * units_per_radian).round()) }

fn units_below(radians: F64) -> Int {
  claim if radians.abs() <= 11.0 { -1.001 <= F64(result) - radians * 100_000.0 <= 0.001 }

  whole((radians * units_per_radian).floor())
}

fn units_above(radians: F64) -> Int {
  claim if radians.abs() <= 11.0 { -0.001 <= F64(result) - radians * 100_000.0 <= 1.001 }

  whole((radians * units_per_radian).ceil())
}
