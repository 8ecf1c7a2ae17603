// What the word check finds wrong with a definition. Several of these may be true at once.
pub data Faults {
  drops_form: Bool = false,
  has_no_words: Bool = false,
  is_circular: Bool = false,
  has_unknown_words: Bool = false,
  has_pending_words: Bool = false,
}

pub fn Faults.is_empty(self) -> Bool { self == Faults {} }
