// Everything that the choreographer enters. All lengths are whole centimeters.
import json { Json }

pub const max_dancers = 30
pub const max_cameras = 4

pub type Height = Int where 100 <= it <= 220, "A height is from 100 to 220 cm."
pub type Shoulders = Int where 25 <= it <= 80, "Shoulders are from 25 to 80 cm."
pub type StageSide = Int where 200 <= it <= 3000, "A side is from 200 to 3000 cm."
pub type MinDistance = Int where 30 <= it <= 250, "The distance is from 30 to 250 cm."
pub type Allowance = Int where 0 <= it <= 50, "Allow from 0 to 50%."
pub type RowCount = Int where 1 <= it <= 4, "There can be 1 to 4 rows."
pub type Curve = Int where 20 <= it <= 160, "A curve is from 20 to 160 degrees."
pub type Gap = Int where 20 <= it <= 300, "A step is from 20 to 300 cm."
pub type CameraOffset = Int where -2000 <= it <= 2000, "A camera is up to 2000 cm to a side."
pub type CameraDistance = Int where 100 <= it <= 3000, "A camera is 100 to 3000 cm out."
pub type LensHeight = Int where 20 <= it <= 1000, "A lens is from 20 to 1000 cm high."

// `percent` is how much of a dancer's height is left in that pose.
pub table Pose | label: Str | percent: Int {
  standing     | "Stands"   | 100
  bent         | "Bends"    | 86
  kneeling     | "Kneels"   | 74
  sitting      | "Sits"     | 52
}

pub table Shape | label: Str   | has_rows: Bool {
  rows          | "Rows"       | true
  wedge         | "Wedge"      | false
  open_wedge    | "Open wedge" | false
  arc           | "Arc"        | true
}

pub data Dancer { key id: Size, name: Text, height: Height, pose: Pose = :standing }
pub data Stage { width: StageSide, depth: StageSide }

// `offset` is to the right of the center line as the audience sees it, `distance` is from the
// stage's front edge, and `height` is above the stage's floor.
pub data Camera { offset: CameraOffset, distance: CameraDistance, height: LensHeight }

// The step from one dancer to the next in a row, and from one row to the next.
pub data Spacing { across: Gap, back: Gap }

pub type Cast = List<Dancer> where 1 <= it.size <= max_dancers and have_own_ids(it)
pub type Cameras = List<Camera> where 1 <= it.size <= max_cameras

pub data Setup {
  // The first dancer takes mark 1, and so on.
  dancers: Cast,
  shoulders: Shoulders,
  stage: Stage,
  min_distance: MinDistance,
  // Without a least step back, the tightest wedge or pair of rows is often almost a straight line.
  least_back: Gap,
  shape: Shape,
  rows: RowCount,
  // How many degrees of a circle an arc takes up.
  curve: Curve,
  cameras: Cameras,
  // A face passes if no more than this percentage of it is hidden.
  allowance: Allowance,
  // This is none while the page chooses the spacing.
  own_spacing: Spacing? = none,
}

pub Setup is Json

fn have_own_ids(dancers: [Dancer]) -> Bool {
  dancers.all(dancer => dancers.count(other => other.id == dancer.id) == 1)
}

// How far the top of the dancer's head is above the floor.
pub fn Dancer.top(self) -> Int { @height * @pose.percent / 100 }

// The eleven trainees of the first visit.
pub fn example() -> Setup {
  trainees = [
    ("Yuna", 161), ("Mina", 163), ("Sora", 162), ("Haeun", 165), ("Jiwoo", 164), ("Nari", 168),
    ("Dain", 167), ("Seoyeon", 171), ("Chaewon", 170), ("Bora", 174), ("Eunji", 173),
  ]

  Setup {
    dancers: List.filled_by(trainees.size, id => Dancer {
      id,
      name: trainees[id].0,
      height: trainees[id].1,
    }),
    shoulders: 42,
    stage: Stage { width: 1000, depth: 600 },
    min_distance: 80,
    least_back: 60,
    shape: :arc,
    rows: 2,
    curve: 90,
    cameras: [
      Camera { offset: 0, distance: 350, height: 150 },
      Camera { offset: -250, distance: 300, height: 170 },
      Camera { offset: 300, distance: 250, height: 220 },
    ],
    allowance: 0,
  }
}

expect Dancer { id: 0, name: "Yuna", height: 150, pose: :kneeling }.top() == 111
expect json.try_decode<Setup>(json.encode(example())) == example()
expect json.try_decode<Setup>(json.encode(example()).replace("161", "16")) is none
