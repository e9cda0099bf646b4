// How much of each face could be hidden in a picture, and by whom, if the dancers miss their marks.
import ./picture { Figure, Reach }
import ./rects { Rect, covered_area, covered_grows, covered_squares, is_covered }
import ./setup { Allowance, RoomForError }
import ./sight { Sighting, hides_at_most, parts_in_the_way }

// Whether a dancer could be nearer to the lens than another, if each may stray by the radius. The
// distances are squared, so √a - radius < √b + radius is squared twice, to stay in whole numbers.
spec fn could_be_nearer(a: Int, b: Int, radius: Int) -> Bool {
  excess = a - b - 4 * radius * radius
  excess < 0 or excess * excess < 16 * radius * radius * b
}

pub proof fn squaring_changes_nothing(a: Size, b: Size, radius: RoomForError) {
  claim could_be_nearer(a * a, b * b, radius) == (a - radius < b + radius)

  excess = a * a - b * b - 4 * radius * radius
  if excess >= 0 { squares_keep_order(excess, 4 * radius * b) }
}

proof fn squares_keep_order(a: Int, b: Int) {
  require a >= 0 and b >= 0
  claim (a * a < b * b) == (a < b)
}

// The other dancer could be nearer, and some of their reach is over the reach of this one's face.
pub spec fn could_hide(reaches: [Reach], other: Size, dancer: Size, radius: RoomForError) -> Bool {
  if other == dancer or max(other, dancer) >= reaches.size { return false }
  (front, behind) = (reaches[other].figure, reaches[dancer].figure)
  could_be_nearer(front.squared_distance, behind.squared_distance, radius)
    and (behind.face.overlaps(front.face)
      or behind.face.overlaps(front.neck)
      or behind.face.overlaps(front.body))
}

fn is_in_the_way(reaches: [Reach], other: Size, dancer: Size, radius: RoomForError) -> Bool {
  require other < reaches.size and dancer < reaches.size
  claim result == could_hide(reaches, other, dancer, radius)

  (front, behind) = (reaches[other].figure, reaches[dancer].figure)
  if other == dancer or not front.overlaps(behind.face) { return false }
  excess = front.squared_distance - behind.squared_distance - 4 * radius * radius
  excess < 0 or excess * excess < 16 * radius * radius * behind.squared_distance
}

// The face's worst share, with everyone whose reach counts toward it.
pub fn worst_sighting(reaches: [Reach], dancer: Size, radius: RoomForError) -> Sighting {
  require dancer < reaches.size
  claim describes(result, reaches, dancer, radius)

  var blockers = List<Size>(), covers = List<Rect>()
  for other in 0..reaches.size {
    invariant covers == reaches_in_the_way(reaches, other, dancer, radius)

    if is_in_the_way(reaches, other, dancer, radius) {
      blockers.push(other)
      covers.append(reaches[other].figure.parts())
    }
  }

  Reach { figure, furthest_face } = reaches[dancer]
  percent = (100 * covered_area(figure.face, covers)).ceil_div(furthest_face.area())
  Sighting { hidden_percent: min(percent, 100), blockers }
}

// The percentage is rounded up, and stops at 100. The blockers are everyone who could hide some of
// the face, once each and in order, and nobody else.
pub spec fn describes(
  worst: Sighting,
  reaches: [Reach],
  dancer: Size,
  radius: RoomForError,
) -> Bool {
  0 <= worst.hidden_percent <= 100
    and (worst.hidden_percent == 100
      or risks_at_most(worst.hidden_percent, reaches, dancer, radius))
    and not risks_at_most(worst.hidden_percent - 1, reaches, dancer, radius)
    and (every other in worst.blockers { other < reaches.size })
    and (every at in 1..worst.blockers.size { worst.blockers[at - 1] < worst.blockers[at] })
    and (every other in 0..reaches.size {
      worst.blockers.has(other) == could_hide(reaches, other, dancer, radius)
    })
}

pub spec fn risks_at_most(
  percent: Int,
  reaches: [Reach],
  dancer: Size,
  radius: RoomForError,
) -> Bool {
  if dancer >= reaches.size { return true }
  Reach { figure, furthest_face: own } = reaches[dancer]
  100 * covered_squares(figure.face, reaches_in_the_way(reaches, reaches.size, dancer, radius))
    <= percent * ((own.right - own.left) * (own.top - own.bottom))
}

// The parts of those among the first `count` dancers who could hide some of this one's face.
spec fn reaches_in_the_way(
  reaches: [Reach],
  count: Size,
  dancer: Size,
  radius: RoomForError,
) -> [Rect] {
  range_list(0, count)
    .filter(other => could_hide(reaches, other, dancer, radius))
    .flat_map(other => reaches[other].figure.parts())
}

// The rest shows that a worst share is enough. `actual` is a picture of the dancers as they really
// stood. Each is inside their reach, and nobody is nearer than another unless they could be.
pub spec fn is_within(actual: [Figure], reaches: [Reach], radius: RoomForError) -> Bool {
  actual.size == reaches.size
    and (every at, figure in actual {
      reaches[at].figure.face.holds(figure.face)
        and reaches[at].figure.neck.holds(figure.neck)
        and reaches[at].figure.body.holds(figure.body)
    })
    and every a in 0..actual.size {
      every b in 0..actual.size {
        if actual[a].squared_distance < actual[b].squared_distance {
          could_be_nearer(
            reaches[a].figure.squared_distance,
            reaches[b].figure.squared_distance,
            radius,
          )
        }
      }
    }
}

// Wherever they stood, anyone who hides some of a face was named, and no more of it is hidden than
// was counted.
pub proof fn nothing_is_missed(
  actual: [Figure],
  reaches: [Reach],
  dancer: Size,
  radius: RoomForError,
) {
  require is_within(actual, reaches, radius) and dancer < actual.size
  claim every other in 0..actual.size {
    if actual[other].hides(actual[dancer]) { could_hide(reaches, other, dancer, radius) }
  }

  claim covered_squares(actual[dancer].face, parts_in_the_way(actual[dancer], actual))
    <= covered_squares(
      reaches[dancer].figure.face,
      reaches_in_the_way(reaches, reaches.size, dancer, radius),
    )

  (face, reach) = (actual[dancer].face, reaches[dancer].figure.face)
  covers = parts_in_the_way(actual[dancer], actual)
  more = reaches_in_the_way(reaches, reaches.size, dancer, radius)

  counts_each_part(reaches, reaches.size, dancer, radius)
  prove every cover in covers {
    any other in 0..actual.size {
      actual[other].hides(actual[dancer])
        and (cover == actual[other].face
          or cover == actual[other].neck
          or cover == actual[other].body)
    }
  }

  covered_grows(face, covers, reach, more)
}

proof fn counts_each_part(reaches: [Reach], count: Size, dancer: Size, radius: RoomForError) {
  require count <= reaches.size and dancer < reaches.size

  spec counted = reaches_in_the_way(reaches, count, dancer, radius)
  claim every other in 0..count {
    if could_hide(reaches, other, dancer, radius) {
      counted.has(reaches[other].figure.face)
        and counted.has(reaches[other].figure.neck)
        and counted.has(reaches[other].figure.body)
    }
  }

  if count > 0 { counts_each_part(reaches, count - 1, dancer, radius) }
}

// So a face whose worst share is within the allowance passes wherever they stood. With no
// allowance, nobody is in front of it at all.
pub proof fn passes_anywhere(
  actual: [Figure],
  reaches: [Reach],
  dancer: Size,
  radius: RoomForError,
  allowance: Allowance,
) {
  require is_within(actual, reaches, radius) and dancer < actual.size
  require risks_at_most(allowance, reaches, dancer, radius)

  claim if allowance == 0 or is_no_smaller(actual[dancer].face, reaches[dancer].furthest_face) {
    hides_at_most(allowance, actual[dancer], actual)
  }

  nothing_is_missed(actual, reaches, dancer, radius)
}

pub spec fn is_no_smaller(a: Rect, b: Rect) -> Bool {
  (a.right - a.left) * (a.top - a.bottom) >= (b.right - b.left) * (b.top - b.bottom)
}
