// The part of a drawing's plane that an <svg> shows.

pub data Frame { left: F64, top: F64, width: F64, height: F64 }

// The smallest frame of this shape that holds the points, with a margin that's a share of its
// width.
pub fn Frame.around(points: [(Int, Int)], aspect: F64, margin: F64) -> Frame {
  (left, right) = ends(points.map(point => point.0))
  (top, bottom) = ends(points.map(point => point.1))
  width = max((right - left) / (1.0 - 2.0 * margin), (bottom - top) / (1.0 / aspect - 2.0 * margin))
  height = width / aspect
  Frame { left: (left + right - width) / 2.0, top: (top + bottom - height) / 2.0, width, height }
}

fn ends(numbers: [Int]) -> (F64, F64) { (F64(numbers.min() else 0), F64(numbers.max() else 0)) }

pub fn Frame.view_box(self) -> Text {
  [@left, @top, @width, @height].map(number => number.to_fixed(1)).join(" ")
}

// About one pixel on a laptop's screen, for labels that shouldn't grow with the drawing.
pub fn Frame.pixel(self) -> F64 { @width / 560.0 }

expect Frame.around([(0, 0), (80, 10)], 2.0, 0.1).view_box() == "-10.0 -20.0 100.0 50.0"
expect Frame.around([(0, 0), (10, 30)], 2.0, 0.1).view_box() == "-45.0 -10.0 100.0 50.0"
