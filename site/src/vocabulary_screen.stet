// The basic vocabulary, which anyone can read.
import ../../src/vocabulary
import ./layout { Shell }

view VocabularyScreen() at "/" in Shell {
  live headwords = await Server.vocabulary.list()

  <title>"Basic words"</title>
  <h1>"Basic words"</h1>
  if @headwords.is_empty() {
    <p class="empty">"The chief editor hasn't listed any basic words yet."</p>
  }
  <ul>
    for headword in @headwords { <li>{headword}</li> }
  </ul>
}
