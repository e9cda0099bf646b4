// How much of each face is hidden in a picture, and by whom.
import ./picture { Figure }
import ./rects { Rect, covered_area, covered_squares }

// `blockers` are positions in the list of dancers.
pub data Sighting { hidden_percent: Int, blockers: List<Size> }
  where (hidden_percent > 0) == not blockers.is_empty()

// One camera's picture, with a figure and a sighting for each dancer.
pub type Shot { pub readonly figures: List<Figure>, pub readonly sightings: List<Sighting> }
  claim @sightings.size == @figures.size
  claim every at in 0..@figures.size { describes(@sightings[at], @figures[at], @figures) }

pub fn Shot.new(take figures: List<Figure>) -> Shot {
  claim result.figures == figures

  sightings = figures.map(figure => look_at(figure, figures))
  Shot { figures, sightings }
}

pub fn Shot.passes(self, allowance: Int) -> Bool {
  claim result == all_show(@figures, allowance)
  claim result == every at in 0..@figures.size { @sightings[at].hidden_percent <= allowance }

  // With no allowance, no part of anyone is in front of any face.
  claim if result and allowance == 0 {
    every figure in @figures { not @figures.any(other => other.hides(figure)) }
  }

  @sightings.all(seen => seen.hidden_percent <= allowance)
}

fn look_at(figure: Figure, figures: [Figure]) -> Sighting {
  claim describes(result, figure, figures)

  var blockers = List<Size>(), covers = List<Rect>()
  for at, other in figures {
    invariant covers == parts_in_the_way(figure, figures[..at])

    if other.hides(figure) {
      blockers.push(at)
      covers.append(other.parts())
    }
  }

  hidden_percent = (100 * covered_area(figure.face, covers)).ceil_div(figure.face.area())
  Sighting { hidden_percent, blockers }
}

// The percentage is rounded up, so that even a sliver counts. The blockers are everyone who hides
// some of the face, once each and in order, and nobody else.
pub spec fn describes(sighting: Sighting, figure: Figure, figures: [Figure]) -> Bool {
  hides_at_most(sighting.hidden_percent, figure, figures)
    and not hides_at_most(sighting.hidden_percent - 1, figure, figures)
    and 0 <= sighting.hidden_percent <= 100
    and (every at in sighting.blockers { at < figures.size })
    and (every at in 1..sighting.blockers.size {
      sighting.blockers[at - 1] < sighting.blockers[at]
    })
    and (every at in 0..figures.size { sighting.blockers.has(at) == figures[at].hides(figure) })
}

pub spec fn all_show(figures: [Figure], allowance: Int) -> Bool {
  every at in 0..figures.size { hides_at_most(allowance, figures[at], figures) }
}

pub spec fn hides_at_most(percent: Int, figure: Figure, figures: [Figure]) -> Bool {
  face = figure.face
  100 * covered_squares(face, parts_in_the_way(figure, figures))
    <= percent * ((face.right - face.left) * (face.top - face.bottom))
}

pub spec fn parts_in_the_way(figure: Figure, figures: [Figure]) -> [Rect] {
  figures.filter(other => other.hides(figure)).flat_map(other => other.parts())
}
