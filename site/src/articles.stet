// How a finished entry is set, wherever it's shown.
import ../../src/dictionary { Article }
import ../../src/rows { Form }

pub fn listed(forms: [Form]) -> Text { forms.map(form => form.text[..]).join(", ") }

pub view Forms(forms: [Form]) {
  if not forms.is_empty() { <p class="forms">"Forms: {listed(forms)}"</p> }
}

// A reader already knows the basic words, so only the others are links.
pub view Definition(article: Article) {
  <p class="definition">
    for at, piece in article.definition key at {
      if piece.mark is some(:accepted) {
        <a href="/words/{piece.word}">{piece.text}</a>
      } else {
        {piece.text}
      }
    }
  </p>
}

pub view Example(article: Article) {
  <p class="example">
    for at, piece in article.example key at {
      if piece.is_the_word { <b>{piece.text}</b> } else { {piece.text} }
    }
  </p>
}
