// All the open proposals, and the words that they're missing.
import fields
import server/backend { User }
import ./checking
import ./graph { Graph }
import ./marks { Marked }
import ./rows { Proposal }
import ./spelling
import ./standings { Standing, standing_of }
import ./state { State, Teammate }

pub data Summary {
  key word: Text,
  headword: Text,
  definition: Text,
  writer: Text,
  standing: Standing,
  is_revision: Bool,
  is_mine: Bool,
  may_accept: Bool,
}

pub Summary is fields.Fields

// An unknown word, and the proposals that use it. `written` is how the first of them first has it.
pub data Wanted { key word: Text, written: Text, wanted_by: List<Text> }

// `definitions` has each proposal's marked definition, by word.
pub data Overview {
  summaries: List<Summary> = [],
  definitions: Map<Text, List<Marked>> = Map(),
  wanted: List<Wanted>,
  has_vocabulary: Bool,
}

export query overview(user: User, db: State) -> Overview {
  viewer = state.teammate(user.id, user.role)
  proposals = db.all_proposals(viewer)
  circular = find_circular(db, viewer, proposals)
  var found = Overview {
    wanted: most_wanted(db, viewer, proposals),
    has_vocabulary: db.terms.size() > 0,
  }

  for word, proposal in proposals {
    pieces =
      marks.apply(proposal.wording.definition, used => checking.saved_sense(db, viewer, used))
    faults = checking.faults_of(
      pieces.filter_map(piece => piece.mark),
      is_circular: circular.has(word),
      drops_form: not db.needed_forms_dropped(word, proposal.wording.forms).is_empty(),
    )

    standing = standing_of(db, word, proposal, faults)
    found.definitions[word] = pieces
    found.summaries.push(Summary {
      word,
      headword: proposal.wording.headword,
      definition: proposal.wording.definition,
      writer: db.name_of(proposal.writer_id),
      standing,
      is_revision: db.terms.has(word),
      is_mine: proposal.writer_id == viewer.id,
      may_accept: standing is :ready and viewer.refusal(:review, proposal, db.entry(word)) is none,
    })
  }

  found
}

// Returns the words whose proposals lead into a circle. `checking.circles_from` would say the same,
// but it builds a graph for each definition, which takes seconds for a long list. This builds one
// for them all, and spells nothing out. walk.tests holds both to the same model.
//
// The graph has an entry's published wording, so a revision of it also makes a circle if it leads
// back to that.
fn find_circular(db: State, viewer: Teammate, proposals: Map<Text, Proposal>) -> Set<Text> {
  var proposed = Graph(), starts = proposals.keys()
  for word, proposal in proposals {
    proposed[word] = destinations(db, viewer, spelling.words_in(proposal.wording.definition))
    starts.extend(proposed[word])
  }

  definitions = graph.reachable(
    starts,
    place => destinations(db, viewer, try checking.uses_at(db, viewer, place)),
  )
  clear = graph.depths(definitions)
  var circular = Set<Text>()
  for word, uses in proposed {
    is_circular = uses.any(used => definitions.has(used) and not clear.has(used))
      or (db.terms.has(word) and graph.reaches(definitions, clear, uses, word))
    if is_circular { circular.add(word) }
  }

  circular
}

fn destinations(db: State, viewer: Teammate, uses: [Text]) -> List<Text> {
  uses.filter_map(used => checking.destination(db, used, checking.saved_sense(db, viewer, used)))
}

// The words that hold up the most proposals come first.
fn most_wanted(db: State, viewer: Teammate, proposals: Map<Text, Proposal>) -> List<Wanted> {
  var found = Map<Text, Wanted>()
  for word, proposal in proposals {
    for piece in spelling.pieces(proposal.wording.definition) {
      if not piece.is_word { continue }
      used = spelling.key(piece.text)
      if db.owner(viewer, used) is not none { continue }
      edit wanted =
        found.get_or_insert(used, Wanted { word: used, written: piece.text, wanted_by: [] })
      if wanted.wanted_by.last() != word { wanted.wanted_by.push(word) }
    }
  }

  found.values().sorted_by(it => (-it.wanted_by.size, it.word[..]))
}
