// What a camera sees. A picture is a panorama, so it doesn't matter where the camera is aimed.
// Across the picture is the bearing from the lens, and up it is the slope of the line of sight.
import ./marks { Mark }
import ./rects { Rect }
import ./setup { Camera, Setup, Stage }

const head_width = 16
const head_height = 22
const neck_width = 10
const neck_height = 6

// At this scale, one unit of a picture is a tenth of a millimeter on a face ten meters away.
const units_per_radian = 100_000.0

// A dancer in a picture. The head, neck and body are upright rectangles that face the camera, since
// a dancer who turns can show their full width from any side.
pub data Figure { squared_distance: Int, face: Rect, neck: Rect, body: Rect }
  where not face.is_empty()

pub fn Figure.parts(self) -> List<Rect> { [@face, @neck, @body] }

pub fn Figure.hides(self, other: Figure) -> Bool {
  claim result
    == (@squared_distance < other.squared_distance
      and @parts().any(part => other.face.overlaps(part)))

  @squared_distance < other.squared_distance
    and (other.face.overlaps(@face) or other.face.overlaps(@neck) or other.face.overlaps(@body))
}

// The spot on the floor that's under the lens.
pub fn spot_of(camera: Camera, stage: Stage) -> Mark {
  Mark { x: camera.offset, y: stage.depth / 2 + camera.distance }
}

// The figures are in the same order as the dancers.
pub fn shoot(setup: Setup, marks: [Mark], camera: Camera) -> List<Figure> {
  require marks.size == setup.dancers.size
  claim result.size == marks.size

  List.filled_by(marks.size, at => {
    figure(line_to(marks[at], setup.stage, camera), setup.dancers[at].top(), setup.shoulders)
  })
}

// Where a point of the floor is in the picture, across and then up.
pub fn floor_point(point: Mark, stage: Stage, camera: Camera) -> (Int, Int) {
  line = line_to(point, stage, camera)
  (units(line.bearing), units(F64(-camera.height) / line.distance))
}

// The way from a lens to a place on the stage. A camera is always in front of the stage, so the
// bearing is less than a right angle and the distance is never zero.
data Line { squared_distance: Int, distance: F64, bearing: F64, lens_height: Int }

fn line_to(place: Mark, stage: Stage, camera: Camera) -> Line {
  spot = spot_of(camera, stage)
  squared_distance = spot.squared_distance(place)
  Line {
    squared_distance,
    distance: F64(squared_distance).sqrt(),
    bearing: F64(place.x - spot.x).atan2(F64(spot.y - place.y)),
    lens_height: camera.height,
  }
}

fn figure(line: Line, top: Int, shoulders: Int) -> Figure {
  chin = top - head_height
  collar = chin - neck_height
  Figure {
    squared_distance: line.squared_distance,
    face: line.rect(head_width, chin, top),
    neck: line.rect(neck_width, collar, chin),
    body: line.rect(shoulders, 0, collar),
  }
}

// A rectangle's corners are further from the lens than its middle is, so its top and bottom bow in
// a panorama. This box holds all of it, so that no sliver of a face is hidden without being
// counted.
fn Line.rect(self, width: Int, bottom: Int, top: Int) -> Rect {
  half_width = F64(width) / 2.0
  half_angle = (half_width / @distance).atan()
  to_corner = (F64(@squared_distance) + half_width * half_width).sqrt()
  (low, high) = (F64(bottom - @lens_height), F64(top - @lens_height))
  Rect {
    left: units_below(@bearing - half_angle),
    right: units_above(@bearing + half_angle),
    bottom: units_below(min(low / @distance, low / to_corner)),
    top: units_above(max(high / @distance, high / to_corner)),
  }
}

fn units(radians: F64) -> Int { whole((radians * units_per_radian).round()) }

fn units_below(radians: F64) -> Int { whole((radians * units_per_radian).floor()) }

fn units_above(radians: F64) -> Int { whole((radians * units_per_radian).ceil()) }

fn whole(rounded: F64) -> Int { rounded.to_int() else panic("an angle isn't a number") }
