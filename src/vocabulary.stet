// The basic vocabulary: the words that learners already know.
import extra/text_order
import server/backend { User }
import ./state { State }

export query list(_: User?, db: State) -> List<Text> by anyone {
  var headwords = db.terms.all().values().map(term => term.headword())
  text_order.sort_by(edit headwords, headword => headword)
  headwords
}
