// The tape marks with the rest of the room, and how much of each face is hidden.
import fields
import extra/data_table { column }
import ../rules/picture { spot_of }
import ../rules/plan { Plan }
import ../rules/report { Report }
import ../rules/setup { Setup, max_cameras, max_dancers }
import ../rules/wording { camera_letter, dancer_name }
import ./figure { Face, stretched_over }
import ./shirts { shirt_of }

// The tables sort by these fields.
data Row { mark: Size, name: Text, x: Int, y: Int, most_hidden: Int, worst: Int }
Row is fields.Fields

fn rows_of(report: Report) -> List<Row> {
  plan = report.plan
  List.filled_by(plan.marks.size, at => Row {
    mark: at + 1,
    name: dancer_name(plan.setup, at),
    x: plan.marks[at].x,
    y: plan.marks[at].y,
    most_hidden: plan.most_hidden(at),
    worst: report.highest_worst_share(at),
  })
}

const who_columns: List<data_table.Column> = [
  column("mark", "Mark"),
  column("name", "Dancer"),
]

const tape_columns = who_columns + [column("x", "Side to side"), column("y", "Front to back")]

// A table has no pages, since the first one holds everyone.
const everyone = data_table.Query { page_size: max_dancers }

pub view TapeTable(report: Report, is_final: Bool) {
  var query = everyone
  live table = data_table.table(
    rows_of(report),
    row => "{row.mark}",
    tape_columns,
    @query,
    on.query: @query = value,
  )
  plan = report.plan

  <section class="panel tape" class.unfinished={not is_final} aria-label="Tape marks">
    <header>
      <h2>"Tape marks"</h2>
      if not is_final { <p class="not-final">"These marks aren't final."</p> }
      if plan.setup.rounding > 1 {
        <p class="rounding">"Marks are rounded to {plan.setup.rounding} cm."</p>
      }
      if plan.setup.room_for_error > 0 {
        <p class="stay">"Stay within {plan.setup.room_for_error} cm of your mark."</p>
      }
    </header>
    <p class="note">
      "From center stage. Left and right are the dancers' own, and downstage is toward the cameras. "
      "Lens heights are above the stage's floor."
    </p>
    <Room setup={plan.setup}/>
    <data_table.Table table={@table} class="sheet" label="Tape marks" cards={false}>
      view cell(row, field) {
        match field {
          "x" => <span class="measure">{wording.side_to_side(plan.marks[row.mark - 1])}</span>
          "y" => <span class="measure">{wording.front_to_back(plan.marks[row.mark - 1])}</span>
          "mark" => <MarkNumber plan={plan} mark={row.mark}/>
          else => <span class="name">
            {row.name}
            pose = plan.setup.dancers[row.mark - 1].pose
            if pose is not :standing { " " <b class="pose">{pose.label}</b> }
          </span>
        }
      }
    </data_table.Table>
  </section>
}

// The stage, and each camera on the very spot that its picture is taken from.
view Room(setup: Setup) {
  <p class="stage-size">
    "Stage width × depth: "
    <span class="measure">"{setup.stage.width} × {setup.stage.depth} cm"</span>
  </p>
  <ul class="camera-places" aria-label="Camera places">
    for at, camera in setup.cameras key at {
      spot = spot_of(camera, setup.stage)
      <li>
        <span class="lens camera-{at}">{camera_letter(at)}</span>
        <span>
          " " <span class="measure">"{wording.side_to_side(spot)},"</span>
          " " <span class="measure">"{wording.front_to_back(spot)},"</span>
          " " <span class="measure">"lens at {camera.height} cm"</span>
        </span>
      </li>
    }
  </ul>
}

pub view FaceTable(report: Report) {
  var query = everyone
  live has_worst = report.plan.setup.room_for_error > 0
  live letters = List.filled_by(report.plan.shots.size, camera => camera_letter(camera))
  live columns = who_columns
    + @letters.map(letter => column(letter, "From {letter}", has_data: false))
    + [column("most_hidden", "Most"), column("worst", "Worst", hidden: not @has_worst)]
  live table = data_table.table(
    rows_of(report),
    row => "{row.mark}",
    @columns,
    @query,
    on.query: @query = value,
  )
  plan = report.plan

  <section
    class="panel faces"
    class.has-worst={@has_worst}
    class.has-most-cameras={plan.shots.size == max_cameras}
    aria-label="Hidden faces"
  >
    <h2>"How much of each face is hidden"</h2>
    <p class="note">
      "Shares are rounded up. {wording.what_passes(plan.setup.allowance)}"
      if @has_worst {
        " Worst is an upper limit, with everyone within {plan.setup.room_for_error} cm of their mark."
      }
    </p>
    <data_table.Table table={@table} class="sheet" label="Hidden faces" cards={false}>
      view cell(row, field) {
        if @letters.find(field) is some(camera) {
          <Share report={report} dancer={row.mark - 1} camera={camera}/>
        } else {
          match field {
            "most_hidden" => "{row.most_hidden}%"
            "worst" => <span class="worst" class.over={row.worst > plan.setup.allowance}>
              "{row.worst}%"
            </span>
            "mark" => <MarkNumber plan={plan} mark={row.mark}/>
            else => <span class="name">{row.name}</span>
          }
        }
      }
    </data_table.Table>
  </section>
}

view MarkNumber(plan: Plan, mark: Size) {
  <span class="chip-number {shirt_of(plan.setup.dancers[mark - 1])}">"{mark}"</span>
}

// A close-up of the face, shaded where it's covered. It has no live values, since comparing a whole
// shot in each cell would slow a drag.
view Share(report: Report, dancer: Size, camera: Size) {
  shot = report.plan.shots[camera]
  face = shot.figures[dancer].face
  sighting = shot.sightings[dancer]

  <span class="share" class.blocked={report.face_outcome(dancer, camera) is :blocked}>
    <svg
      viewBox="{face.left} {-face.top} {face.right - face.left} {face.top - face.bottom}"
      preserveAspectRatio="none"
      aria-hidden="true"
    >
      <g transform={stretched_over(face)}><Face/></g>
      <g class="covers">
        for blocker in sighting.blockers {
          for at, part in shot.figures[blocker].parts() key at {
            <rect width="100" height="100" transform={stretched_over(part)}/>
          }
        }
      </g>
    </svg>
    <span class="percent">"{sighting.hidden_percent}%"</span>
  </span>
}
