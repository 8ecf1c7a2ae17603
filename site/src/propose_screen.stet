// Writing an entry, with its words marked as they're typed.
import calls
import drafts
import editing { Draft }
import router
import ../../src/checking { Preview }
import ../../src/proposals { Typed }
import ../../src/rows { Headword }
import ./checks { Findings, Legend, MarkedText }
import ./layout { Field, Shell }

// A draft belongs to its screen's path, so each word needs its own, whatever its capitals. Those
// may be given in `written`.
view ProposeScreen(word: Text, written: Text? = none) at "/propose/{word}" in Shell {
  live published = await Server.proposals.starting_point(word)

  <NewProposal word={word} written={written else word} published={@published}/>
}

// Earlier releases had every word's form at "/propose?word=". That now leads to the word's own
// path, unless one of them left a draft of it here.
view BlankProposeScreen(word: Text = "") at "/propose" in Shell {
  live published = await Server.proposals.starting_point(word)
  var has_moved = not word.is_empty() and not drafts.exists(draft_name(word))

  task forward {
    if @has_moved { router.replace("/propose/{word}") }
  }

  if not @has_moved {
    <NewProposal word={word} written={word} published={@published}/>
  }
}

fn draft_name(word: Str) -> Text { "proposal {word}" }

// If `word` has an entry, the form starts from its wording.
view NewProposal(word: Str, written: Str, published: Typed?) {
  live heading: Text = if published is none { "Propose a word" } else { "Propose a revision" }

  <title>{@heading}</title>
  <h1>{@heading}</h1>
  <NewProposalForm key={word} word={word} written={written} published={published}/>
}

view NewProposalForm(word: Str, written: Str, published: Typed?) {
  var draft = Draft<Typed>.blank().preset((edit new) => {
    if published is some(wording) {
      new.set(wording)
    } else if Headword.of(written) is some(headword) {
      new.headword.set(headword)
    }
  })

  <form
    class="wording"
    edits={edit @draft}
    key={word}
    on.submit={
      filed_under = await Server.proposals.propose(form)
      form.reset()
      router.push("/workshop/{filed_under}")
    }
  >
    <WordingFields draft={edit @draft} is_new={true}>
      <button class="primary">"Send to the editors"</button>
    </WordingFields>
    <drafts.Autosave name={draft_name(word)}/>
  </form>
}

// `children` are the form's buttons.
pub view WordingFields(edit draft: Draft<Typed>, is_new: Bool, children: view()) {
  live latest = Server.checking.preview(
    @draft.headword.text(),
    @draft.forms.text(),
    @draft.definition.text(),
    @draft.example.text(),
  )
  live preview = calls.keep_previous(@latest)

  <div class="desk">
    <div class="stack">
      <Field
        label="Word"
        value={edit @draft.headword}
        required
        autocapitalize="none"
        autocomplete="off"
      />
      if is_new and @preview.value is some(checked) { <Availability preview={checked}/> }
      <Field
        label="Forms"
        value={edit @draft.forms}
        placeholder="Up to 12, with commas between them"
        autocapitalize="none"
        autocomplete="off"
      />
      if @preview.value?.why_cant_have_forms is some(reason) {
        <p class="alert warning">{reason}</p>
      }
      <div>
        <label>
          "Definition"
          <textarea value={edit @draft.definition} required autocapitalize="none"></textarea>
        </label>
      </div>
      <div><label>"Example" <textarea value={edit @draft.example} required></textarea></label></div>
      if @preview.value?.example_lacks_word == true {
        <small class="muted">"The example doesn't have the word itself yet."</small>
      }
      <div class="row">children()</div>
    </div>
    <div class="card stack">
      <h2>"Word check"</h2>
      if @preview.value is some(checked)
          and checked.check.pieces.any(piece => piece.mark is not none) {
        <MarkedText pieces={checked.check.pieces}/>
        <Findings check={checked.check}/>
      } else {
        <p class="muted">
          "As you write the definition, each word is marked here. Spellings have to match exactly, so “dogs” only counts if “dog” lists it as a form."
        </p>
      }
      <Legend/>
    </div>
  </div>
}

view Availability(preview: Preview) {
  if preview.why_cant_propose is some(reason) {
    <p class="alert warning">{reason}</p>
  } else if preview.is_revision {
    <p class="alert">
      "This word has an entry, which stays published until your revision is accepted."
    </p>
  }
}
