// An editor's buttons. Each sends the proposal as they read it, so if it has changed since, nothing
// is saved and they're told.
import calls { Seen }
import icons { Icon }
import widgets/dialog
import widgets/toasts
import ../../src/proposals { Details }
import ../../src/state { ProposalVersion }

pub view ReviewButtons(details: Details, seen: Seen<ProposalVersion>) {
  var is_returning = false

  if details.return_note is not none {
    <p class="muted">"It's back with {details.writer}, to edit and send again."</p>
  } else if details.why_not_review is some(reason) {
    <p class="muted">{reason}</p>
  } else {
    <button
      class="primary"
      disabled={details.standing is not :ready}
      on.click={
        // allow(unchecked-edit): `ProposalAsRead` draws this only with the reading that they made.
        await Server.proposals.accept(Seen.of(details.reading))
        toasts.show("“{seen.value.wording.headword}” is published.", kind: :success)
      }
    >
      <Icon name={icons.check}/>
      "Accept"
    </button>
    <button on.click={@is_returning = true}><Icon name={icons.undo_2}/>"Return"</button>
  }
  if @is_returning {
    <dialog.AlertDialog aria-label="Return this proposal" on.close={@is_returning = false}>
      <form
        on.submit={
          await Server.proposals.send_back(seen, form)
          @is_returning = false
        }
      >
        <h2>"Return “{seen.value.wording.headword}” to {details.writer}"</h2>
        <div>
          <label>"What should change?" <textarea name="note" required autofocus></textarea></label>
        </div>
        <footer>
          <button type="button" on.click={@is_returning = false}>"Cancel"</button>
          <button class="primary">"Return it"</button>
        </footer>
      </form>
    </dialog.AlertDialog>
  }
}
