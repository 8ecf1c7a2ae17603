// How each standing of a proposal is shown.
import ../../src/standings { Standing }

pub table label_of(standing: Standing) -> Str {
  :ready         => "Ready"
  :waiting       => "Pending words"
  :unknown_words => "Unknown words"
  :circular      => "Circular"
  :drops_form    => "Drops a needed form"
  :unchanged     => "Changes nothing"
  :returned      => "Returned"
  :letterless    => "A spelling has no letter"
  :wordless      => "Has no words"
}

table tone_of(standing: Standing) -> Literal {
  :ready                 => "success"
  :waiting or :unchanged => "warning"
  :returned              => "primary"
  :unknown_words or :circular or :drops_form or :letterless or :wordless => "danger"
}

pub view StandingBadge(standing: Standing) {
  <span class="badge {tone_of(standing)}">{label_of(standing)}</span>
}
