// A word's place in the workshop, with its open proposal if it has one.
import calls { Seen }
import drafts
import editing { Draft }
import icons { Icon }
import widgets/dialog
import widgets/relative_time { RelativeTime }
import ../../src/history
import ../../src/proposals { Details, Typed }
import ../../src/state { ProposalVersion, Reading }
import ../../src/words { PublishedWord }
import ./articles
import ./badges { StandingBadge }
import ./changes { Changes }
import ./checks { Findings, Legend, MarkedText }
import ./history_panel { HistoryPanel }
import ./layout { Shell }
import ./propose_screen { WordingFields }
import ./review { ReviewButtons }

view ProposalScreen(word: Text) at "/workshop/{word}" in Shell {
  live open = await Server.proposals.open(word)
  live published = await Server.words.look_up(word)
  live form_of = await Server.proposals.form_of(word)
  live lines = await Server.history.of_word(word)
  live last_open = calls.keep_previous(@open)

  <title>"{word} · Workshop"</title>
  <div class="with-margin">
    <div class="stack">
      <p><a href="/workshop">"← All proposals"</a></p>
      if @last_open.value is some(details) {
        <LatestProposal details={details} is_open={@open is not none}/>
      }
      if @form_of is some(owner) {
        <FormOf form={word} owner={owner}/>
      } else if @open is none {
        <NoProposal word={word} published={@published}/>
      }
    </div>
    if not @lines.is_empty() {
      <aside class="stack"><HistoryPanel word={word} lines={@lines}/></aside>
    }
  </div>
}

view FormOf(form: Str, owner: Str) {
  <h1 class="headword">{form}</h1>
  <p>"This is a form of " <a href="/workshop/{owner}">{owner}</a> "."</p>
}

view NoProposal(word: Str, published: PublishedWord?) {
  <h1 class="headword">{published?.headword else word}</h1>
  if published?.entry is some(entry) {
    <article class="card stack full-entry">
      <articles.Forms forms={entry.article.forms}/>
      <articles.Definition article={entry.article}/>
      <articles.Example article={entry.article}/>
    </article>
    <div class="row">
      <p>"This word is in the dictionary."</p>
      <a class="button end" href="/words/{word}">"Read its entry"</a>
      <a class="button" href="/propose/{word}">"Propose a revision"</a>
    </div>
  } else if published is not none {
    <p>"This is a basic word, so it needs no entry."</p>
  } else {
    <div class="row">
      <p>"This word has no entry and no open proposal."</p>
      <a class="button primary" href="/propose/{word}">"Propose an entry"</a>
    </div>
  }
}

// A writer's own proposal follows changes, so their Discard is stopped once after one. This view
// stays after a proposal has gone, so that another that takes its place counts as a change too.
view LatestProposal(details: Details, is_open: Bool) {
  live decision = calls.deciding_on(details.reading.proposal)

  if is_open {
    <ProposalAsRead details={details} seen_by_writer={@decision.seen}/>
  }
}

// What has been read in this tab, by word. It outlasts the screen, since an editor may go to accept
// a pending word and come back.
var readings = Map<Text, Reading>()

fn change_since(read: Reading, now: Reading) -> Text? {
  if read.proposal.wording != now.proposal.wording {
    return "This proposal has changed since you read it."
  }

  if read.edition == now.edition { return none }
  "This word's entry has changed since you read the proposal."
}

// An editor is only shown new wording, or a changed entry, when they ask for it, so their buttons
// always send what they've read. `calls.deciding_on` won't do, as it lets through a change that
// comes with a save.
view ProposalAsRead(details: Details, seen_by_writer: Seen<ProposalVersion>) {
  live word = details.reading.proposal.word
  live last_read = @readings.get(@word) else details.reading

  fn note_as_read() { @readings[@word] = details.reading }

  task note_first_sight {
    if not @readings.has(@word) { note_as_read() }
  }

  if details.may_reword {
    <OpenProposal details={details} seen={seen_by_writer}/>
  } else if details.may_discard and change_since(@last_read, details.reading) is some(change) {
    <h1 class="headword">{@last_read.proposal.wording.headword}</h1>
    <p class="alert warning" role="alert">{change}</p>
    <p><button on.click={note_as_read()}>"Read it again"</button></p>
  } else {
    // allow(unchecked-edit): An editor only gets here with the wording that they've read.
    <OpenProposal details={details} seen={Seen.of(details.reading.proposal)}/>
  }
}

view OpenProposal(details: Details, seen: Seen<ProposalVersion>) {
  live wording = details.reading.proposal.wording
  var is_editing = false

  <header class="row">
    <hgroup>
      <h1 class="headword">{@wording.headword}</h1>
      <p>
        if details.published is none { "A new entry" } else { "A revision" }
        " by {details.writer}, updated "
        <RelativeTime at={details.changed} is_past={true}/>
      </p>
    </hgroup>
    <span class="end"></span>
    <StandingBadge standing={details.standing}/>
  </header>
  if details.return_note is some(note) {
    <p class="alert warning">"Returned with this note: “{note}”"</p>
  }
  if @is_editing {
    <RewordForm
      word={details.reading.proposal.word}
      typed={details.typed}
      on.close={@is_editing = false}
    />
  } else {
    <article class="card stack full-entry">
      <articles.Forms forms={@wording.forms}/>
      <MarkedText pieces={details.check.pieces}/>
      <p class="example">{@wording.example}</p>
      <Legend/>
      if details.published is some(published) { <Changes before={published} after={@wording}/> }
      <hr/>
      <Findings check={details.check}/>
    </article>
    <div class="row">
      <ReviewButtons details={details} seen={seen}/>
      <span class="end"></span>
      if details.may_reword {
        <button on.click={@is_editing = true}><Icon name={icons.pencil}/>"Edit"</button>
      }
      if details.may_discard { <DiscardButton seen={seen}/> }
    </div>
  }
}

view RewordForm(word: Str, typed: Typed, on.close) {
  var draft = Draft.of(typed)

  <form
    class="wording"
    edits={edit @draft}
    key={word}
    on.submit={
      await Server.proposals.reword(word, form)
      on.close()
    }
  >
    <WordingFields draft={edit @draft} is_new={false}>
      <button class="primary">"Send to the editors"</button>
      <button
        type="button"
        on.click={
          form.reset()
          on.close()
        }
      >
        "Cancel"
      </button>
    </WordingFields>
    <drafts.Autosave name="rewording"/>
  </form>
}

view DiscardButton(seen: Seen<ProposalVersion>) {
  <button
    class="ghost"
    on.click={
      question: Text = "Discard the proposal for “{seen.value.word}”?"
      if await dialog.confirm(question, accept: "Discard it", is_destructive: true) {
        await Server.proposals.discard(seen)
      }
    }
  >
    <Icon name={icons.trash}/>
    "Discard"
  </button>
}
