// What each camera sees.
import extra/zoomable { Zoomable }
import ../rules/marks { Mark }
import ../rules/numbers { whole }
import ../rules/picture { Figure }
import ../rules/report { Report, Warning }
import ../rules/setup { Camera, Stage }
import ../rules/tags
import ../rules/wording { camera_letter }
import ./figure { Person, stretched_over }
import ./frame { Frame }

pub view Monitors(report: Report) {
  <div class="monitors">
    for camera in 0..report.plan.shots.size { <Monitor report={report} camera={camera}/> }
  </div>
}

view Monitor(report: Report, camera: Size) {
  live letter = camera_letter(camera)
  live shot = report.plan.shots[camera]
  live frame = frame_for(@shot.figures, report.plan.shots.size)
  live showing = report.plan.in_view_count(camera)
  live warnings = report.warnings().filter(it => it.camera == camera)
  live at_risk = @warnings.count(it => it.outcome is :at_risk)
  plan = report.plan

  <section class="monitor camera-{camera}" aria-label="View from camera {@letter}">
    <header>
      <h2>
        <span class="lens">{@letter}</span>" lens at {plan.setup.cameras[camera].height} cm"
      </h2>
      <p class.short={@showing < plan.marks.size}>
        "{@showing} of {plan.marks.size} in view"
        if @at_risk > 0 { <span class="at-risk">", {@at_risk} at risk"</span> }
      </p>
    </header>
    <Zoomable label="Camera {@letter}'s picture">
      <svg viewBox={@frame.view_box()} role="img" aria-label="The dancers from camera {@letter}">
        <polygon class="stage" points={outline(plan.setup.stage, plan.setup.cameras[camera])}/>
        for at in far_to_near(@shot.figures) {
          <Person figure={@shot.figures[at]} dancer={plan.setup.dancers[at]} number={at + 1}/>
        }
        <Warnings warnings={@warnings} figures={@shot.figures} pixel={@frame.pixel()}/>
      </svg>
    </Zoomable>
  </section>
}

// Outlines each face that's blocked or at risk, on top of whoever is in front of it, and tags it if
// there's room. The blocked ones come first, so they have the first call on that.
view Warnings(warnings: [Warning], figures: [Figure], pixel: F64) {
  unit = whole(pixel.ceil())
  faces = warnings.map(it => figures[it.dancer].face)
  boxes = faces.map(face => tags.box_above(face, unit))
  has_tag = tags.with_room(boxes, faces)

  for at, it in warnings key it.dancer {
    is_at_risk = it.outcome is :at_risk
    <g class="warning-ring" class.at-risk={is_at_risk}>
      <rect width="100" height="100" rx="30" ry="22" transform={stretched_over(faces[at])}/>
      if has_tag[at] {
        <g transform="translate({boxes[at].left} {-boxes[at].top}) scale({unit})">
          <rect class="tag" x="1" y="1" width="36" height="15" rx="4"/>
          <text x="19" y="13">
            if is_at_risk { "≤" } "{it.sighting.hidden_percent}%"
          </text>
        </g>
      }
    </g>
  }
}

// The camera takes in every dancer. Where there are few cameras, there's room for taller pictures.
fn frame_for(figures: [Figure], camera_count: Size) -> Frame {
  var corners = List<(Int, Int)>()
  for figure in figures {
    corners.push((figure.body.left, -figure.face.top))
    corners.push((figure.body.right, -figure.body.bottom))
  }

  Frame.around(corners, if camera_count < 3 { 2.1 } else { 3.1 }, 0.03)
}

fn far_to_near(figures: [Figure]) -> List<Size> {
  List.filled_by(figures.size, at => Size(at)).sorted_by(at => -figures[at].squared_distance)
}

// A straight edge is a curve in a panorama, so each is drawn in short pieces.
fn outline(stage: Stage, camera: Camera) -> Text {
  pieces = 16
  (x, y) = (stage.width / 2, stage.depth / 2)
  corners = [(-x, -y), (x, -y), (x, y), (-x, y), (-x, -y)]
  points = List.filled_by(4 * pieces, at => {
    (from, to, along) = (corners[at / pieces], corners[at / pieces + 1], at % pieces)
    point = Mark {
      x: from.0 + (to.0 - from.0) * along / pieces,
      y: from.1 + (to.1 - from.1) * along / pieces,
    }

    (across, up) = picture.floor_point(point, stage, camera)
    "{across},{-up}"
  })

  points.join(" ")
}
