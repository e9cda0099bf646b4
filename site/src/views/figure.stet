// A dancer in a camera's picture. Each part is drawn inside the very rectangle that was measured.
import ../rules/picture { Figure }
import ../rules/rects { Rect }
import ../rules/setup { Dancer, Pose }
import ./shirts { shirt_of }

// Stretches a drawing that's 100 by 100 over a rectangle. In an <svg>, y grows downward.
pub fn stretched_over(rect: Rect) -> Text {
  "translate({rect.left} {-rect.top}) "
    + "scale({F64(rect.right - rect.left) / 100.0} {F64(rect.top - rect.bottom) / 100.0})"
}

table legs(pose: Pose) -> Str {
  :standing => "M 17 38 H 83 L 78 100 H 57 L 50 52 L 43 100 H 22 Z"
  :bent     => "M 17 44 H 83 L 98 70 L 86 100 H 66 L 72 72 L 50 58 L 28 72 L 34 100 H 14 L 2 70 Z"
  :kneeling => "M 17 56 H 83 L 90 100 H 56 L 50 76 L 44 100 H 10 Z"
  :sitting  => "M 17 70 H 83 Q 100 80 100 100 H 0 Q 0 80 17 70 Z"
}

pub view Person(figure: Figure, dancer: Dancer, number: Int) {
  // The lower the pose, the more of the body's rectangle the shirt takes up.
  live hem = 4200.0 / F64(dancer.pose.percent)
  live width = F64(figure.body.right - figure.body.left)

  <g class="person {shirt_of(dancer)} hair-{dancer.id % 3}" data-mark={number}>
    <rect
      class="skin neck"
      width="100"
      y="-40"
      height="160"
      transform={stretched_over(figure.neck)}
    />
    <g transform={stretched_over(figure.body)}>
      <path class="legs" d={legs(dancer.pose)}/>
      <path class="skin" d="M 1 12 H 14 V {@hem + 4.0} Q 7 {@hem + 9.0} 2 {@hem + 4.0} Z"/>
      <path class="skin" d="M 99 12 H 86 V {@hem + 4.0} Q 93 {@hem + 9.0} 98 {@hem + 4.0} Z"/>
      <path
        class="shirt"
        d="M 0 18 V 7 Q 0 0 24 0 H 76 Q 100 0 100 7 V 18 H 83 V {@hem} H 17 V 18 Z"
      />
    </g>
    <text
      transform="translate({F64(figure.body.left) + @width / 2.0} {-figure.body.top}) scale({@width / 100.0})"
      y="72"
    >
      "{number}"
    </text>
    <g class="head" transform={stretched_over(figure.face)}><Face/></g>
  </g>
}

// A head that fills 100 by 100.
pub view Face() {
  <rect class="hair" width="100" height="94" rx="46" ry="36"/>
  <path class="skin" d="M 9 44 Q 44 40 62 20 Q 74 38 91 44 V 62 Q 88 100 50 100 Q 12 100 9 62 Z"/>
  <path class="features" d="M 32 55 v 5 M 68 55 v 5 M 39 78 Q 50 86 61 78"/>
}
