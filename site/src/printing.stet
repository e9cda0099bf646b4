// Print gives only marks that are final, so it may have to wait for the search.
import widgets/toasts
import ./session

pub action print_sheet() {
  skip if running

  await until session.are_marks_final
  await next_draw()
  if session.result is none {
    toasts.show("Nothing was printed, since this formation doesn't fit.", kind: :warning)
  } else {
    Window.print()
  }
}

// The notice goes when this is stopped.
task say_that_print_waits {
  run while print_sheet.running and not session.are_marks_final

  notice = "Print is waiting for the search to end."
  if await toasts.show_with_button(notice, "Cancel", duration: 0s) { print_sheet.stop() }
}
