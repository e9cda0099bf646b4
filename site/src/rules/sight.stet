// How much of a face is hidden in a picture, and by whom.
import ./picture { Figure }
import ./rects { Rect, covered_area, covered_squares }

// `blockers` are positions in the list of dancers.
pub data Sighting { hidden_percent: Int, blockers: List<Size> }

// The parts of everyone who is in the way of this figure's face.
pub fn covers_of(figure: Figure, figures: [Figure]) -> List<Rect> {
  claim result == figures.filter(other => other.hides(figure)).flat_map(other => other.parts())

  var covers = List<Rect>()
  for other in figures {
    if other.hides(figure) { covers.append(other.parts()) }
  }

  covers
}

// This rounds up, so that even a sliver counts as 1%.
pub fn hidden_percent(figure: Figure, figures: [Figure]) -> Int {
  spec hidden = covered_squares(figure.face, covers_of(figure, figures))
  claim (result - 1) * figure.face.area() < 100 * hidden <= result * figure.face.area()
  claim 0 <= result <= 100
  claim (result > 0) == figures.any(other => other.hides(figure))

  (100 * covered_area(figure.face, covers_of(figure, figures))).ceil_div(figure.face.area())
}

pub fn look_at(figure: Figure, figures: [Figure]) -> Sighting {
  claim result.hidden_percent == hidden_percent(figure, figures)
  claim every at in 0..figures.size { result.blockers.has(at) == figures[at].hides(figure) }
  claim every at in result.blockers { at < figures.size }
  claim (result.hidden_percent > 0) == not result.blockers.is_empty()

  var blockers = List<Size>()
  for at, other in figures {
    if other.hides(figure) { blockers.push(at) }
  }

  Sighting { hidden_percent: hidden_percent(figure, figures), blockers }
}
