// The basic vocabulary, which anyone can read and the chief editor can add to.
import text_search
import ../../share/usage
import ../../src/account
import ../../src/state { Addition }
import ../../src/vocabulary { Letter }
import ./articles
import ./layout { Shell }

view VocabularyScreen(edit search: Text = "") at "/basic" in Shell {
  live letters = await Server.vocabulary.list()
  live viewer = await Server.account.viewer()
  live count = @letters.sum(group => group.words.size)
  live found = matching(@letters, @search.trim())

  <title>"Basic words"</title>
  <header>
    <hgroup>
      <h1>"Basic words"</h1>
      <p>"Every definition leads back to this list of {@count.with_noun("word", "words")}."</p>
    </hgroup>
    <input
      type="search"
      aria-label="Find a basic word"
      placeholder="Find a basic word"
      value={edit @search}
    />
  </header>
  if @viewer.is_chief { <AddWordsForm/> }
  if @count == 0 {
    <p class="empty">"The chief editor hasn't listed any basic words yet."</p>
  } else if @found.is_empty() {
    <p class="empty">"No basic word has “{@search.trim()}” in it."</p>
  }
  <dl class="letters">
    for group in @found {
      <div>
        <dt>{group.letter}</dt>
        <dd>
          for word in group.words {
            <div>
              <a href="/words/{word.headword}">{word.headword}</a>
              if not word.forms.is_empty() {
                <small class="forms">{articles.listed(word.forms)}</small>
              }
            </div>
          }
        </dd>
      </div>
    }
  </dl>
}

fn matching(letters: [Letter], search: Str) -> List<Letter> {
  letters
    .map(group => Letter {
      ..group,
      words: group.words.filter(
        word => text_search.contains(word.headword, search)
          or word.forms.any(listed => text_search.contains(listed.text, search))
      ),
    })
    .filter(group => not group.words.is_empty())
}

view AddWordsForm() {
  var report = ""

  <form
    class="card"
    on.submit={
      @report = ""
      addition = await Server.vocabulary.add(form)
      form.reset()
      @report = describe(addition)
    }
  >
    <div>
      <label>
        "Words to add"
        <textarea
          name="words"
          required
          autocapitalize="none"
          placeholder="a, an, the\nbe = am, is, are"
        ></textarea>
      </label>
    </div>
    <div class="row">
      <button class="primary">"Add words"</button>
      <p class="muted">
        "Spellings must match exactly, so give a word its forms on a line of its own, as in “go = goes, went”. To withdraw a word or remove a form, open the word below."
      </p>
    </div>
    if not @report.is_empty() { <p role="status" class="alert">{@report}</p> }
  </form>
}

fn describe(addition: Addition) -> Text {
  var report: Text = "Added {addition.added.with_noun("word", "words")}"
  if addition.forms_added > 0 {
    report += " and {addition.forms_added.with_noun("form", "forms")}"
  }

  report += "."
  if addition.already_basic > 0 {
    report += " {addition.already_basic.with_noun("was", "were")} basic already."
  }

  if not addition.made_forms.is_empty() {
    report += " No longer words of their own: {usage.labels(addition.made_forms)}."
  }

  if not addition.skipped.is_empty() {
    report += " Skipped those with an entry or a proposal: {addition.skipped.join(", ")}."
  }

  if not addition.taken.is_empty() {
    report += " Skipped those that belong to another word: {usage.labels(addition.taken)}."
  }

  if not addition.skipped_lines.is_empty() {
    lines = usage.labels(addition.skipped_lines)
    report += " Skipped the whole line for those that are an entry, a proposal or a form: {lines}."
  }

  report
}
