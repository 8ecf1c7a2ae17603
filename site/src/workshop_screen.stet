// The team's list of open proposals.
import icons { Icon }
import extra/data_table { FilterOption }
import widgets/dialog
import widgets/tabs
import ../../src/account
import ../../src/marks { Marked }
import ../../src/standings { Standing }
import ../../src/vocabulary
import ../../src/workshop { Summary, Wanted }
import ./badges { StandingBadge }
import ./checks { Legend, MarkedText, WorkshopLinks }
import ./layout { Field, Shell }

table Pile | label: Str          | when_empty: Str {
  everyone | "All"               | "There are no open proposals."
  review   | "For you to review" | "Nothing is ready for you to review."
  mine     | "Yours"             | "You have no open proposals."
}

table is_in(pile: Pile, summary: Summary) -> Bool {
  :everyone | _ => true
  :review   | _ => summary.may_accept
  :mine     | _ => summary.is_mine
}

// A badge's label is about one proposal's words, which would mislead beside a count of proposals.
table count_label(standing: Standing) -> Str {
  :waiting       => "Proposals with pending words"
  :unknown_words => "Proposals with unknown words"
  else           => badges.label_of(standing)
}

type Place = counts | filter

// Whether a standing is listed there while no proposal has it. These few are too rare for that.
table keeps_its_place(standing: Standing, place: Place) -> Bool {
  :letterless or :wordless | _       => false
  :unchanged               | :counts => false
  _                        | _       => true
}

fn standings_in(place: Place, summaries: [Summary]) -> List<Standing> {
  Standing.all.filter(
    standing => keeps_its_place(standing, place) or summaries.any(it => it.standing == standing)
  )
}

view WorkshopScreen(edit pile: Pile = :everyone) at "/workshop" in Shell {
  live overview = await Server.workshop.overview()
  live viewer = await Server.account.viewer()
  live piles = Pile.all.filter(it => @viewer.is_editor or it is not :review)

  <title>"Workshop"</title>
  <header>
    <hgroup>
      <h1>"Workshop"</h1><p>"An entry is ready when each of its words is basic or accepted."</p>
    </hgroup>
    <a class="button primary" href="/propose"><Icon name={icons.plus}/>"Propose a word"</a>
  </header>
  if not @overview.has_vocabulary {
    <p class="alert warning">
      <span>
        "Nothing can be accepted until the chief editor has listed some "
        <a href="/basic">"basic words"</a> "."
      </span>
    </p>
  }
  <dl class="stats wide-only">
    for standing in standings_in(:counts, @overview.summaries) key standing {
      <div>
        <dt>{count_label(standing)}</dt>
        <dd>{@overview.summaries.count(it => it.standing == standing)}</dd>
      </div>
    }
  </dl>
  <div class="stack">
    <tabs.Tabs
      id="piles"
      aria-label="Proposals"
      items={@piles}
      selected={@pile}
      on.select={@pile = value}
    >
      view label(tab) {
        "{tab.label} ({@overview.summaries.count(it => is_in(tab, it))})"
      }
    </tabs.Tabs>
    <tabs.Panel id="piles" class="stack">
      <ProposalTable
        summaries={@overview.summaries.filter(it => is_in(@pile, it))}
        definitions={@overview.definitions}
        empty={@pile.when_empty}
      />
    </tabs.Panel>
  </div>
  if not @overview.wanted.is_empty() {
    <WantedWords wanted={@overview.wanted} is_chief={@viewer.is_chief}/>
  }
}

view ProposalTable(summaries: List<Summary>, definitions: Map<Text, List<Marked>>, empty: Str) {
  live standings = standings_in(:filter, summaries)
    .map(it => FilterOption { value: it.name, label: count_label(it) })
  live columns = [
    data_table.column("headword", "Word"),
    data_table.column("definition", "Definition", sortable: false, cell_class: "wrap"),
    data_table.column("writer", "Writer", cell_class: "wide-only"),
    data_table.column("standing", "Status", options: @standings, cell_class: "card-top"),
  ]
  live table =
    data_table.table(summaries, it => it.word, @columns, default_sort: "standing,headword")

  <div class="row">
    <data_table.Search table={@table} label="Search proposals"/>
    <data_table.Filter table={@table} field="standing"/>
    <div class="end"><Legend/></div>
  </div>
  <data_table.Table table={@table} label="Proposals" empty={empty}>
    view cell(summary, field) {
      match field {
        "headword" => {
          <a class="row-link headword" href="/workshop/{summary.word}">{summary.headword}</a>
          if summary.is_revision { <small class="muted">" revision"</small> }
        }
        "definition" => <MarkedText pieces={definitions.get(summary.word) else []}/>
        "standing" => <StandingBadge standing={summary.standing}/>
        else => "{@table.cell_text(summary, field)}"
      }
    }
  </data_table.Table>
  <data_table.Footer table={@table}/>
}

const most_wanted_shown = 12

view WantedWords(wanted: [Wanted], is_chief: Bool) {
  // It's kept here so that the dialog doesn't follow the list's changes.
  var making_basic: Wanted? = none

  <section>
    <hgroup><h2>"Wanted words"</h2><p>"These unknown words hold up the most proposals."</p></hgroup>
    <ul class="wanted">
      for missing in wanted[..min(wanted.size, most_wanted_shown)] {
        <li class="card">
          <div>
            <h3>{missing.written}</h3>
            <small class="muted">"for " <WorkshopLinks words={missing.wanted_by}/></small>
          </div>
          <a
            class="button small"
            aria-label="Define {missing.written}"
            href="/propose/{missing.word}?written={missing.written}"
          >
            "Define"
          </a>
          if is_chief {
            <button
              class="small ghost"
              aria-label="Make {missing.written} basic"
              on.click={@making_basic = missing}
            >
              "Make basic"
            </button>
          }
        </li>
      }
    </ul>
  </section>
  if @making_basic is some(missing) {
    <MakeBasicDialog missing={missing} on.close={@making_basic = none}/>
  }
}

view MakeBasicDialog(missing: Wanted, on.close) {
  <dialog.AlertDialog aria-label="Make this word basic" on.close={on.close()}>
    <form
      on.submit={
        // allow(unchecked-edit): This adds a word, and leaves alone one that's been listed since.
        await Server.vocabulary.make_basic(missing.word, form)
        await on.close()
      }
    >
      <h2>"Do learners already know “{missing.written}”?"</h2>
      <p>"Once an accepted definition uses it, it can't be withdrawn."</p>
      <Field
        label="Word"
        name="headword"
        value={missing.written}
        required
        autocapitalize="none"
        autocomplete="off"
      />
      <small class="muted">
        "Learners will read it like this. If a capital only starts a sentence, correct it."
      </small>
      <footer>
        <button type="button" on.click={on.close()}>"Cancel"</button>
        <button class="primary">"Make it basic"</button>
      </footer>
    </form>
  </dialog.AlertDialog>
}
