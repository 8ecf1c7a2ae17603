// One published word, which is either basic or has an entry.
import calls
import editing { Draft }
import icons { Icon }
import locale
import router
import widgets/dialog
import ../../src/account
import ../../src/rows { Headword }
import ../../src/state { Undo }
import ../../src/vocabulary
import ../../src/words { Ladder, PublishedEntry, PublishedWord }
import ./articles
import ./layout { Field, Shell }
import ./undo { UndoButton, UndoDialog }

view WordScreen(word: Text) at "/words/{word}" in Shell {
  live found = await Server.words.look_up(word)
  live viewer = await Server.account.viewer()

  // The undo as it was when its button was pressed. It's kept here so that it doesn't follow the
  // entry's changes, and outlasts the button.
  var confirming: Undo? = none

  <title>"{@found?.headword else word} · Plain Words"</title>
  if @found is some(published) {
    <div class="with-margin">
      <div class="stack">
        <h1 class="headword">{published.headword}</h1>
        <articles.Forms forms={published.forms}/>
        if published.entry is some(entry) {
          <FullEntry entry={entry}/>
        } else {
          <p class="muted">
            "This is a basic word. Learners know it already, so any definition may use it."
          </p>
        }
      </div>
      <aside class="stack">
        <NeededBy published={published}/>
        if @viewer.is_on_team and published.entry is not none {
          <WorkshopButton word={published.sighting.word}/>
        }
        if published.may_edit_basic {
          <CapitalsForm word={published.sighting.word} headword={published.headword}/>
          if not published.forms.is_empty() { <FormRemoval published={published}/> }
        }
        if published.may_undo {
          <UndoButton word={published.sighting.word} on.press={@confirming = value}/>
        }
        if published.may_withdraw { <Withdrawal published={published}/> }
      </aside>
    </div>
  } else {
    <h1 class="headword">{word}</h1>
    <p class="muted">
      "This word isn't in the dictionary. " <a href="/?search={word}">"Search for similar words"</a>
    </p>
    if @viewer.is_on_team { <p><WorkshopButton word={word}/></p> }
  }
  if @confirming is some(offer) {
    <UndoDialog
      offer={offer}
      on.cancel={@confirming = none}
      on.undone={
        @confirming = none

        // This address may be a form that only the revision had.
        if word != offer.word { router.replace("/words/{offer.word}") }
      }
    />
  }
}

view WorkshopButton(word: Str) {
  <a class="button" href="/workshop/{word}"><Icon name={icons.pen_line}/>"Open in the workshop"</a>
}

view FullEntry(entry: PublishedEntry) {
  <div class="stack full-entry">
    <articles.Definition article={entry.article}/>
    <articles.Example article={entry.article}/>
    <small class="muted credits">
      "Written by {entry.writer}"
      if entry.reviser is some(reviser) { " and revised by {reviser}" }
      ". Accepted by {entry.editor} on {locale.date_time(entry.accepted)}."
    </small>
  </div>
  <section>
    <h2>"The way back to basic words"</h2>
    <LadderSteps ladder={entry.ladder}/>
  </section>
}

view LadderSteps(ladder: Ladder) {
  <ol class="ladder">
    for rung in ladder.rungs {
      <li>
        <h3>"{rung.depth.with_noun("step", "steps")} away"</h3>
        <div class="stack">
          for article in rung.articles {
            <div>
              <a class="headword" href="/words/{article.headword}">{article.headword}</a>
              <articles.Definition article={article}/>
            </div>
          }
        </div>
      </li>
    }
    <li class="ground">
      <h3>"Basic words"</h3>
      <WordLinks headwords={ladder.basic_words}/>
    </li>
  </ol>
}

view NeededBy(published: PublishedWord) {
  <div class="card stack">
    <h2>"Helps to define"</h2>
    if published.needed_by.is_empty() {
      <p class="muted">"No entry uses this word yet."</p>
    } else {
      <WordLinks headwords={published.needed_by}/>
    }
  </div>
}

view CapitalsForm(word: Str, headword: Headword) {
  var draft = Draft.of(headword)

  <form
    class="card"
    edits={edit @draft}
    key={word}
    on.submit={await Server.vocabulary.correct_capitals(word, form)}
  >
    <h2>"Capitals"</h2>
    <Field label="Word" value={edit @draft} required autocapitalize="none" autocomplete="off"/>
    <button>"Correct its capitals"</button>
  </form>
}

view FormRemoval(published: PublishedWord) {
  <div class="card stack">
    <h2>"Forms"</h2>
    for listed in published.forms key listed.spelled {
      <div class="row">
        {listed.text}
        <button
          class="small ghost end"
          aria-label="Remove {listed.text}"
          on.click={
            if await dialog.confirm(
              "Remove the form “{listed.text}”?",
              detail: "Proposals that use it won't be ready.",
              accept: "Remove it",
              is_destructive: true,
            ) {
              await Server.vocabulary.remove_form(published.sighting.word, listed.spelled)
            }
          }
        >
          "Remove"
        </button>
      </div>
    }
  </div>
}

view Withdrawal(published: PublishedWord) {
  live decision = calls.deciding_on(published.sighting)

  if published.needed_by.is_empty() {
    <button
      on.click={
        detail = "Readers will no longer see it, and proposals that use it won't be ready."
        if await dialog.confirm(
          "Withdraw “{published.headword}”?",
          detail: detail,
          accept: "Withdraw",
          is_destructive: true,
        ) {
          await Server.words.withdraw(@decision.seen)
        }
      }
    >
      <Icon name={icons.trash}/>
      "Withdraw this word"
    </button>
  } else {
    <small class="muted">"It can't be withdrawn while an accepted definition needs it."</small>
  }
}

view WordLinks(headwords: [Text]) {
  <ul class="word-links">
    for headword in headwords { <li><a href="/words/{headword}">{headword}</a></li> }
  </ul>
}
