// How much of each face could be hidden in a picture, and by whom, if the dancers miss their marks.
import ./picture { Reach }
import ./rects { Rect, covered_area, covered_squares }
import ./setup { RoomForError }
import ./sight { Sighting }

// Whether a dancer could be nearer to the lens than another, if each may stray by the radius. The
// distances are squared, so √a - radius < √b + radius is squared twice, to stay in whole numbers.
fn could_be_nearer(a: Int, b: Int, radius: RoomForError) -> Bool {
  excess = a - b - 4 * radius * radius
  excess < 0 or excess * excess < 16 * radius * radius * b
}

// Marks that are 300 and 290 from the lens are level if each dancer strays by 5.
expect not could_be_nearer(300 * 300, 290 * 290, 5) and could_be_nearer(300 * 300 - 1, 290 * 290, 5)

pub fn could_hide(reaches: [Reach], other: Size, dancer: Size, radius: RoomForError) -> Bool {
  (front, behind) = (reaches[other].figure, reaches[dancer].figure)
  other != dancer
    and front.overlaps(behind.face)
    and could_be_nearer(front.squared_distance, behind.squared_distance, radius)
}

// The face's worst share, with everyone whose reach counts toward it.
pub fn worst_sighting(reaches: [Reach], dancer: Size, radius: RoomForError) -> Sighting {
  require dancer < reaches.size
  claim describes(result, reaches, dancer, radius)

  var blockers = List<Size>(), covers = List<Rect>()
  for other in 0..reaches.size {
    invariant covers == reaches_in_the_way(reaches, other, dancer, radius)

    if could_hide(reaches, other, dancer, radius) {
      blockers.push(other)
      covers.append(reaches[other].figure.parts())
    }
  }

  Reach { figure, furthest_face } = reaches[dancer]
  percent = (100 * covered_area(figure.face, covers)).ceil_div(furthest_face.area())
  Sighting { hidden_percent: min(percent, 100), blockers }
}

// The percentage is rounded up, and stops at 100. The blockers are everyone who could hide some of
// the face, once each and in order, and nobody else.
pub spec fn describes(
  worst: Sighting,
  reaches: [Reach],
  dancer: Size,
  radius: RoomForError,
) -> Bool {
  0 <= worst.hidden_percent <= 100
    and (worst.hidden_percent == 100
      or risks_at_most(worst.hidden_percent, reaches, dancer, radius))
    and not risks_at_most(worst.hidden_percent - 1, reaches, dancer, radius)
    and (every other in worst.blockers { other < reaches.size })
    and (every at in 1..worst.blockers.size { worst.blockers[at - 1] < worst.blockers[at] })
    and (every other in 0..reaches.size {
      worst.blockers.has(other) == could_hide(reaches, other, dancer, radius)
    })
}

pub spec fn risks_at_most(
  percent: Int,
  reaches: [Reach],
  dancer: Size,
  radius: RoomForError,
) -> Bool {
  if dancer >= reaches.size { return true }
  Reach { figure, furthest_face: own } = reaches[dancer]
  100 * covered_squares(figure.face, reaches_in_the_way(reaches, reaches.size, dancer, radius))
    <= percent * ((own.right - own.left) * (own.top - own.bottom))
}

// The parts of those among the first `count` dancers who could hide some of this one's face.
spec fn reaches_in_the_way(
  reaches: [Reach],
  count: Size,
  dancer: Size,
  radius: RoomForError,
) -> [Rect] {
  range_list(0, count)
    .filter(other => could_hide(reaches, other, dancer, radius))
    .flat_map(other => reaches[other].figure.parts())
}
