// Which of the outlined faces in a picture have room for a tag that gives their share.
import ./rects { Rect }

// The box that a tag takes up, margin included. `pixel` is how many of the picture's units it's
// drawn with for each of its own.
pub fn box_above(face: Rect, pixel: Int) -> Rect {
  middle = (face.left + face.right) / 2
  Rect {
    left: middle - 19 * pixel,
    right: middle + 19 * pixel,
    bottom: face.top + 2 * pixel,
    top: face.top + 19 * pixel,
  }
}

// Whether each box is kept. An earlier one has the first call on the room.
pub fn with_room(boxes: [Rect], faces: [Rect]) -> List<Bool> {
  claim result.size == boxes.size

  // A tag is left out if, and only if, it would cover a face or a tag that's kept.
  claim every at in 0..boxes.size {
    result[at]
      == not (faces.any(face => face.overlaps(boxes[at]))
        or any earlier in 0..at { result[earlier] and boxes[earlier].overlaps(boxes[at]) })
  }

  // Every tag that's kept can be read.
  claim every at in 0..boxes.size {
    every other in 0..boxes.size {
      if at != other and result[at] and result[other] { not boxes[at].overlaps(boxes[other]) }
    }
  }

  var is_kept = List<Bool>()
  for box in boxes {
    covers_tag = any earlier in 0..is_kept.size {
      is_kept[earlier] and boxes[earlier].overlaps(box)
    }

    is_kept.push(not covers_tag and not faces.any(face => face.overlaps(box)))
  }

  is_kept
}

test "a tag that's left out takes no room from the next" {
  faces = [0, 30, 60].map(left => Rect { left, right: left + 8, bottom: 0, top: 10 })
  expect with_room(faces.map(face => box_above(face, 1)), faces) == [true, false, true]
}

test "a tag gives way to the face above it" {
  faces = [0, 15].map(bottom => Rect { left: 0, right: 8, bottom, top: bottom + 10 })
  expect with_room(faces.map(face => box_above(face, 1)), faces) == [false, true]
}
