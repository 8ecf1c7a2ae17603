// How the check of a definition is shown to the team.
import icons { Icon }
import ../../src/checking { Check, Standing }
import ../../src/graph { Circle }
import ../../src/marks { Mark, Marked }

pub table label_of(standing: Standing) -> Str {
  :ready         => "Ready"
  :waiting       => "Pending words"
  :unknown_words => "Unknown words"
  :circular      => "Circular"
  :returned      => "Returned"
}

table tone_of(standing: Standing) -> Literal {
  :ready                      => "success"
  :waiting                    => "warning"
  :unknown_words or :circular => "danger"
  :returned                   => "primary"
}

pub view StandingBadge(standing: Standing) {
  <span class="badge {tone_of(standing)}">{label_of(standing)}</span>
}

pub view MarkedText(pieces: [Marked]) {
  <p class="definition marked">
    for at, piece in pieces key at {
      if piece.mark is some(mark) {
        <span class="mark mark-{mark.name}" data-tip={mark.name}>{piece.text}</span>
      } else {
        {piece.text}
      }
    }
  </p>
}

pub view Legend() {
  <p class="legend">
    for mark in Mark.all key mark { <span class="mark mark-{mark.name}">{mark.name}</span> }
  </p>
}

// Says in words what the marks show, and what to do about it.
pub view Findings(check: Check) {
  <ul class="findings">
    if not check.circles.is_empty() {
      <li>
        <Icon name={icons.refresh_cw} class="danger"/>
        <div>
          <strong>"It goes in a circle."</strong>
          for at, circle in check.circles key at { <CircleTrail circle={circle}/> }
        </div>
      </li>
    }
    if not check.unknown.is_empty() {
      <li>
        <Icon name={icons.circle_question_mark} class="danger"/>
        <p>
          <strong>"Unknown: "</strong> <WorkshopLinks words={check.unknown}/>
          ". Use other words, or propose entries for these."
        </p>
      </li>
    }
    if not check.pending.is_empty() {
      <li>
        <Icon name={icons.hourglass} class="warning"/>
        <p>
          <strong>"Pending: "</strong> <WorkshopLinks words={check.pending}/>
          ". This entry has to wait for theirs."
        </p>
      </li>
    }
    if check.standing is :ready {
      <li>
        <Icon name={icons.circle_check} class="success"/>
        <p>"Every word leads back to the basic vocabulary."</p>
      </li>
    }
  </ul>
}

view CircleTrail(circle: Circle) {
  <p class="circle">
    for at, word in circle.words key at {
      if at > 0 { " → " }
      <a href="/workshop/{word}" class.repeated={circle.words.last() == word}>{word}</a>
    }
  </p>
}

pub view WorkshopLinks(words: [Text]) {
  for at, word in words key at {
    if at > 0 { ", " }
    <a href="/workshop/{word}">{word}</a>
  }
}
