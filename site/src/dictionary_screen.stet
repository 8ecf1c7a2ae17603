// The first screen, where anyone can browse and search the finished entries.
import router
import extra/data_table/pagination { Pagination }
import ../../src/dictionary
import ./articles
import ./layout { Shell }

view DictionaryScreen(
  edit search: Text = "",
  edit letter: Text = "",
  edit page: Int = 1,
) at "/" in Shell {
  live listing = await Server.dictionary.browse(@search, @letter, @page)

  <div class="masthead">
    <h1>"New words, in words you know"</h1>
    <p class="muted">
      "Every definition here leads back to the " <a href="/basic">"basic words"</a> ". There "
      if @listing.entry_count == 1 {
        "is 1 entry so far."
      } else {
        "are {@listing.entry_count.with_commas()} entries so far."
      }
    </p>
    <input
      type="search"
      aria-label="Look up a word"
      placeholder="Look up a word"
      autocapitalize="none"
      value={edit @search}
      on.input={(@letter, @page) = ("", 1)}
    />
    if @listing.entry_count > 0 {
      <Letters
        letters={@listing.letters}
        chosen={@letter}
        on.choose={(@search, @letter, @page) = ("", value, 1)}
      />
    }
  </div>
  if @listing.basic_match is some(basic) {
    <p class="alert">
      if not basic.is_form {
        "“{@search.trim()}” is a basic word, so it has no entry."
      } else {
        <span>
          "“{@search.trim()}” is a form of the basic word "
          <a href="/words/{basic.headword}">{basic.headword}</a> "."
        </span>
      }
    </p>
  } else if @listing.entry_count == 0 {
    <p class="empty">"Entries will appear here as the editors accept them."</p>
  } else if @listing.articles.is_empty() {
    <p class="empty">"No entry matches that. Try just the first few letters."</p>
  }
  <div class="entries">
    for article in @listing.articles {
      <article>
        <h2><a class="headword" href="/words/{article.headword}">{article.headword}</a></h2>
        <articles.Forms forms={article.forms}/>
        <articles.Definition article={article}/>
        <articles.Example article={article}/>
      </article>
    }
  </div>
  if @listing.page_count > 1 {
    <Pagination
      page={@listing.page}
      page_count={@listing.page_count}
      on.change={router.push("/?search={@search}&letter={@letter}&page={value}")}
    />
  }
}

view Letters(letters: [Text], chosen: Str, on.choose: Text) {
  <div class="alphabet" role="group" aria-label="First letter">
    <button class="ghost small" aria-pressed={chosen.is_empty()} on.click={on.choose("")}>
      "All"
    </button>
    for letter in letters {
      <button class="ghost small" aria-pressed={chosen == letter} on.click={on.choose(letter)}>
        {letter}
      </button>
    }
  </div>
}
