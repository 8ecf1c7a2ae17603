// All the open proposals, and the words that they're missing.
import fields
import server/backend { User }
import ./checking { Standing }
import ./graph
import ./marks { Marked }
import ./rows { Proposal }
import ./spelling
import ./state { State, Teammate }

pub data Summary {
  key word: Text,
  headword: Text,
  definition: Text,
  writer: Text,
  standing: Standing,
  is_revision: Bool,
  is_mine: Bool,
  may_accept: Bool,
}

pub Summary is fields.Fields

// An unknown word, and the proposals that use it.
pub data Wanted { key word: Text, wanted_by: List<Text> }

// `definitions` has each proposal's marked definition, by word.
pub data Overview {
  summaries: List<Summary> = [],
  definitions: Map<Text, List<Marked>> = Map(),
  wanted: List<Wanted>,
  has_vocabulary: Bool,
}

export query overview(user: User, db: State) -> Overview {
  viewer = state.teammate(user.id, user.role)
  proposals = db.all_proposals(viewer)
  circular = find_circular(db, viewer, proposals)
  var found = Overview {
    wanted: most_wanted(db, viewer, proposals),
    has_vocabulary: db.terms.size() > 0,
  }

  for word, proposal in proposals {
    pieces =
      marks.apply(proposal.wording.definition, used => checking.mark_in(db, viewer, word, used))
    standing = if proposal.return_note is none {
      checking.standing_of(pieces.filter_map(piece => piece.mark), circular.has(word))
    } else {
      Standing.returned
    }

    found.definitions[word] = pieces
    found.summaries.push(Summary {
      word,
      headword: proposal.wording.headword,
      definition: proposal.wording.definition,
      writer: db.name_of(proposal.writer_id),
      standing,
      is_revision: db.terms.has(word),
      is_mine: proposal.writer_id == viewer.id,
      may_accept: standing is :ready and viewer.refusal(:review, proposal, db.entry(word)) is none,
    })
  }

  found
}

// Returns the words whose proposals lead into a circle. One search does for all the new entries,
// but a revision needs its own, since the others lead to its published wording.
fn find_circular(db: State, viewer: Teammate, proposals: Map<Text, Proposal>) -> Set<Text> {
  clear =
    graph.depths(graph.reachable(proposals.keys(), word => checking.uses_of(db, viewer, word)))
  var circular = Set<Text>()
  for word, proposal in proposals {
    is_circular = if db.terms.has(word) {
      checking.check_definition(db, viewer, word, proposal.wording.definition).standing is :circular
    } else {
      not clear.has(word)
    }

    if is_circular { circular.add(word) }
  }

  circular
}

// The words that hold up the most proposals come first.
fn most_wanted(db: State, viewer: Teammate, proposals: Map<Text, Proposal>) -> List<Wanted> {
  var users = Map<Text, List<Text>>()
  for word, proposal in proposals {
    for used in spelling.words_in(proposal.wording.definition) {
      if checking.mark_in(db, viewer, word, used) is :unknown {
        users.get_or_insert(used, []).push(word)
      }
    }
  }

  wanted = users.map((word, wanted_by) => Wanted { word, wanted_by })
  wanted.sorted_by(it => (-it.wanted_by.size, it.word[..]))
}
