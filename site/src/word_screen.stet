// One published word, which is either basic or has an entry.
import locale
import ../../src/words { Ladder, PublishedEntry, PublishedWord }
import ./articles
import ./layout { Shell }

view WordScreen(word: Text) at "/words/{word}" in Shell {
  live found = await Server.words.look_up(word)

  <title>"{word} · Plain Words"</title>
  if @found is some(published) {
    <div class="with-margin">
      <div class="flow">
        <h1 class="headword">{published.headword}</h1>
        if published.entry is some(entry) {
          <FullEntry entry={entry}/>
        } else {
          <p class="muted">
            "This is a basic word. Learners know it already, so any definition may use it."
          </p>
        }
      </div>
      <aside class="stack"><NeededBy published={published}/></aside>
    </div>
  } else {
    <h1 class="headword">{word}</h1>
    <p class="muted">
      "This word isn't in the dictionary. " <a href="/?search={word}">"Search for similar words"</a>
    </p>
  }
}

view FullEntry(entry: PublishedEntry) {
  <div class="stack full-entry">
    <articles.Definition article={entry.article}/>
    <articles.Example article={entry.article}/>
    <small class="muted credits">
      "Written by {entry.writer}"
      if entry.reviser is some(reviser) { " and revised by {reviser}" }
      ". Accepted by {entry.editor} on {locale.date_time(entry.accepted)}."
    </small>
  </div>
  <section>
    <h2>"The way back to basic words"</h2>
    <LadderSteps ladder={entry.ladder}/>
  </section>
}

view LadderSteps(ladder: Ladder) {
  <ol class="ladder">
    for rung in ladder.rungs {
      <li>
        <h3>"{rung.depth.with_noun("step", "steps")} away"</h3>
        <div class="stack">
          for article in rung.articles {
            <div>
              <a class="headword" href="/words/{article.headword}">{article.headword}</a>
              <articles.Definition article={article}/>
            </div>
          }
        </div>
      </li>
    }
    <li class="ground">
      <h3>"Basic words"</h3>
      <WordLinks headwords={ladder.basic_words}/>
    </li>
  </ol>
}

view NeededBy(published: PublishedWord) {
  <div class="card stack">
    <h2>"Helps to define"</h2>
    if published.needed_by.is_empty() {
      <p class="muted">"No entry uses this word yet."</p>
    } else {
      <WordLinks headwords={published.needed_by}/>
    }
  </div>
}

view WordLinks(headwords: [Text]) {
  <ul class="word-links">
    for headword in headwords { <li><a href="/words/{headword}">{headword}</a></li> }
  </ul>
}
