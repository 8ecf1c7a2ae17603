// What the team has done to a word, and said about it.
import server/backend { Tx, User }
import ./rows { Happening, Note }
import ./spelling
import ./state { State }

pub data Line { key id: Text, person: Text, at: Moment, happening: Happening }

// The newest line comes first.
export query of_word(user: User, db: State, word: Text) -> List<Line> {
  events = db.history_of(state.teammate(user.id, user.role), spelling.key(word))
  events.map((key, event) => Line {
    id: key.1,
    person: db.name_of(event.person_id),
    at: event.at,
    happening: event.happening,
  })
}

export mutation comment(edit db: State, edit tx: Tx, word: Text, note: Note) {
  db.comment(edit tx, spelling.key(word), note)
}
