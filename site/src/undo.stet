// An editor's way to undo an entry's last revision.
import calls { Seen }
import icons { Icon }
import widgets/dialog
import widgets/toasts
import ../../src/state { Undo }
import ../../src/words
import ./articles

pub view UndoButton(word: Str, on.press: Undo) {
  live offered = Server.words.offered_undo(word)

  if @offered is some(some(offer)) {
    <button class="offer" on.click={on.press(offer)}>
      <Icon name={icons.undo_2}/>"Undo last revision"
    </button>
  }
}

pub view UndoDialog(offer: Undo, on.cancel, on.undone) {
  <dialog.AlertDialog aria-label="Undo the last revision" on.close={on.cancel()}>
    <form
      on.submit={
        // allow(unchecked-edit): The offer is a copy from when its button was pressed.
        await Server.words.undo(Seen.of(offer))
        toasts.show("The revision of “{offer.wording.headword}” is undone.", kind: :success)
        await on.undone()
      }
    >
      <h2>"Undo the last revision?"</h2>
      <p>
        "This wording will be published again at once, with the credits and the date that it had."
      </p>
      <article class="card stack">
        <h3 class="headword">{offer.wording.headword}</h3>
        <articles.Forms forms={offer.wording.forms}/>
        <p class="definition">{offer.wording.definition}</p>
        <p class="example">{offer.wording.example}</p>
      </article>
      <footer>
        <button type="button" autofocus on.click={on.cancel()}>"Cancel"</button>
        <button class="primary">"Undo it"</button>
      </footer>
    </form>
  </dialog.AlertDialog>
}
