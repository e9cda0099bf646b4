import icons { Icon }
import widgets/toasts
import ../printing
import ../rules/setup { example }
import ../saving
import ../session
import ../sharing

fn start_over() {
  saving.change(it => it = example())
  if session.shown_setup == example() {
    toasts.show("This is the example again. Undo brings your formation back.")
  }
}

pub view Toolbar() {
  <div class="toolbar">
    <button
      class="ghost icon"
      aria-label="Undo"
      title="Undo"
      disabled={not saving.can_undo}
      on.click={saving.retrace(:undo)}
    >
      <Icon name={icons.undo_2}/>
    </button>
    <button
      class="ghost icon"
      aria-label="Redo"
      title="Redo"
      disabled={not saving.can_redo}
      on.click={saving.retrace(:redo)}
    >
      <Icon name={icons.redo_2}/>
    </button>
    <button class="ghost" disabled={session.shown_setup == example()} on.click={start_over()}>
      "Start over"
    </button>
    <button class="ghost" on.click={sharing.copy_link()}>
      <Icon name={icons.link}/>"Copy link"
    </button>
    <button
      disabled={session.result is none and session.are_marks_final}
      on.click={printing.print_sheet()}
    >
      <Icon name={icons.printer}/>"Print"
    </button>
  </div>
}
