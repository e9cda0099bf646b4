// A link holds the whole setup after its #, which a browser never sends to a server.
import codec
import json
import router
import widgets/dialog
import widgets/toasts
import ./rules/setup { Setup, example }
import ./saving
import ./session
import ./undo_keys

pub action copy_link() {
  skip if running

  (page, _) = Window.address().cut('#')
  if await Clipboard.write("{page}#{codec.base64_url(json.encode(session.shown_setup))}") {
    toasts.show("Link copied.", kind: :success)
  } else {
    toasts.show("This browser wouldn't copy the link.", kind: :error)
  }
}

fn read_link(fragment: Str) -> Setup? {
  bytes = try codec.from_base64_exact(fragment, codec.base64_url_safe)
  json.try_decode<Setup>(try bytes.utf8())
}

// A shared setup that's waiting for an answer. dialog.confirm can't ask this, since it takes a link
// that's pasted into an open tab for a press of Back, and declines.
var offer: Setup? = none

task open_link {
  restart on router.fragment()

  if router.fragment().is_empty() { return }
  @offer = read_link(router.fragment())
  if @offer is none {
    toasts.show("That link is damaged, so nothing was opened.", kind: :error)
  }

  if session.shown_setup == example() or session.shown_setup == @offer { accept_offer() }

  // Otherwise a reload would open the link again, over any later changes.
  router.replace("/")
}

fn accept_offer() {
  shared = @offer.take() else return
  saving.change(it => it = copy shared)
}

pub view OfferDialog() {
  if @offer is not none {
    <dialog.AlertDialog
      class="confirm"
      aria-label="Open the shared formation?"
      on.close={@offer = none}
      on.keydown={undo_keys.obey(event)}
    >
      <h2>"Open the shared formation?"</h2>
      <p>"It takes the place of the one that's saved in this browser."</p>
      <div class="confirm-buttons">
        <button on.click={@offer = none}>"Keep mine"</button>
        <button class="primary" on.click={accept_offer()}>"Open it"</button>
      </div>
    </dialog.AlertDialog>
  }
}
