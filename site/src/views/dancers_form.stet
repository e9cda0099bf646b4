// Who is dancing, in the order of their marks.
import icons { Icon }
import page
import extra/sortable { Sortable }
import ../rules/edits
import ../rules/setup { Dancer, Pose, Setup, head_counts, heights, shoulder_widths }
import ../rules/wording { dancer_name }
import ../saving { change }
import ../session
import ./entry { Entry }
import ./field { Field, NumberInput }
import ./shirts { shirt_of }

pub view DancersForm() {
  live setup = session.shown_setup

  <div class="fields">
    <Field
      label="Head count"
      number={@setup.dancers.size}
      limits={head_counts}
      on.set={change(it => edits.set_head_count(edit it, value))}
    />
    <Field
      label="Shoulder width"
      unit="cm"
      number={@setup.shoulders}
      limits={shoulder_widths}
      on.set={change(it => it.shoulders = value)}
    />
  </div>
  <div class="order">
    <p class="note">
      "Marks count from the "
      if @setup.shape is :arc { "middle of the front arc" } else { "front" }
      ". Heights are in cm."
    </p>
    <button class="small" on.click={change(it => edits.put_shortest_first(edit it))}>
      "Shortest in front"
    </button>
  </div>
  <Sortable
    class="roster"
    items={@setup.dancers}
    id={dancer => dancer.id}
    name={dancer => name_of(dancer)}
    label="Dancers"
    by_handle_only
    on.move={change(it => it.dancers = moved(it.dancers, value))}
  >
    view row(dancer) { <DancerRow dancer={dancer}/> }
  </Sortable>
}

fn moved(take dancers: List<Dancer>, move: sortable.Move<Size>) -> List<Dancer> {
  move.apply(edit dancers, dancer => dancer.id)
  dancers
}

// A row that's being removed may ask once more, and its answer is never drawn.
fn place_of(dancer: Dancer) -> Size {
  session.shown_setup.dancers.find_where(other => other.id == dancer.id) else 0
}

fn name_of(dancer: Dancer) -> Text { dancer_name(session.shown_setup, place_of(dancer)) }

view DancerRow(dancer: Dancer) {
  live at = place_of(dancer)
  live number = @at + 1

  // A row outlasts its dancer while the page is held still.
  fn change_dancer(make_change: fn(edit Dancer)) {
    change(it => {
      place = it.dancers.find_where(other => other.id == dancer.id) else return
      make_change(edit it.dancers[place])
    })
  }

  // A field reports at Enter or when it loses the focus, and leaving the page does neither. A
  // number isn't kept like this, since half of a head count would remove dancers for good.
  task keep_name_on_leaving {
    loop {
      await Window.wait_for(["pagehide"])
      if page.exists("#name-{dancer.id}:focus") { Window.report_change("name-{dancer.id}") }
    }
  }

  <div class="dancer-row">
    <span class="chip-number {shirt_of(dancer)}">"{@number}"</span>
    <Entry
      id="name-{dancer.id}"
      aria-label="Name on mark {@number}"
      placeholder="Dancer {@number}"
      maxlength="24"
      text={dancer.name}
      on.enter={change_dancer(it => it.name = copy value)}
    />
    <NumberInput
      name="Height on mark {@number}"
      number={dancer.height}
      limits={heights}
      on.set={change_dancer(it => it.height = value)}
    />
    <select
      aria-label="Pose on mark {@number}"
      value={dancer.pose}
      on.change={change_dancer(it => it.pose = value)}
    >
      for pose in Pose.all { <option value={pose.name}>{pose.label}</option> }
    </select>
    <button
      class="ghost icon small"
      aria-label="Remove mark {@number}"
      disabled={session.shown_setup.dancers.size == 1}
      on.click={change(it => edits.remove_dancer(edit it, dancer.id))}
    >
      <Icon name={icons.x}/>
    </button>
  </div>
}
