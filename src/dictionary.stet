// The finished entries, which anyone can read.
import text_search
import extra/text_order
import server/backend { User }
import ./alphabet
import ./marks { Marked }
import ./rows { Form, Wording, lists }
import ./spelling
import ./state { State }

// An entry as a reader sees it.
pub data Article {
  key headword: Text,
  forms: List<Form>,
  definition: List<Marked>,
  example: List<ExamplePiece>,
}

pub data ExamplePiece { text: Text, is_the_word: Bool }

pub fn Article.new(db: State, wording: Wording) -> Article {
  word = spelling.key(wording.headword)
  Article {
    headword: wording.headword,
    forms: wording.forms,
    definition: marks.apply(wording.definition, used => marks.public_sense(db, used)),
    example: spelling.pieces(wording.example).map(piece => {
      spelled = spelling.key(piece.text)
      ExamplePiece {
        text: piece.text,
        is_the_word: spelled == word or lists(wording.forms, spelled),
      }
    }),
  }
}

// One page of the entries that match. `entry_count` and `letters` are for the whole dictionary.
pub data Listing {
  articles: List<Article>,
  page: Size,
  page_count: Size,
  entry_count: Int,
  letters: List<Text>,
  basic_match: BasicMatch?,
}

// The basic word that has what was sought as its headword or a form.
pub data BasicMatch { headword: Text, is_form: Bool }

const page_size = 30

// An empty `search` or `letter` matches every entry.
export query browse(
  _: User?,
  db: State,
  search: Text,
  letter: Text,
  page: Int,
) -> Listing by anyone {
  all = db.terms.all()
    .values()
    .filter_map(term => if term is :accepted(entry) { some(copy entry.wording) } else { none })
  sought = spelling.key(search)
  found = best_first(all, sought)
    .filter(wording => letter.is_empty() or alphabet.initial(wording.headword) == letter)
  page_count = max(1, found.size.ceil_div(page_size))
  shown_page = page.clamp(1, page_count)
  start = (shown_page - 1) * page_size
  Listing {
    articles: found[start..min(start + page_size, found.size)].map(wording => Article(db, wording)),
    page: shown_page,
    page_count,
    entry_count: all.size,
    letters: alphabet.initials(all.map(wording => Text(wording.headword))),
    basic_match: if db.term_for(sought) is some(:basic(listed)) {
      BasicMatch { headword: listed.headword, is_form: lists(listed.forms, sought) }
    } else {
      none
    },
  }
}

// Returns the entry that has `sought` as a form, then those whose words begin with it, and then
// those that have it further on or in a form. A learner may not know a word's accents, so this
// ignores them.
fn best_first(wordings: [Wording], sought: Str) -> List<Wording> {
  folded = text_search.fold(sought)
  var listing = List<Wording>(), starting = List<Wording>(), containing = List<Wording>()
  for wording in wordings {
    word = text_search.fold(spelling.key(wording.headword))
    if lists(wording.forms, sought) {
      listing.push(wording)
    } else if word.starts_with(folded) {
      starting.push(wording)
    } else if word.contains(folded)
        or wording.forms.any(form => text_search.fold(form.spelled).contains(folded)) {
      containing.push(wording)
    }
  }

  text_order.sort_by(edit starting, wording => wording.headword)
  text_order.sort_by(edit containing, wording => wording.headword)
  listing + starting + containing
}
