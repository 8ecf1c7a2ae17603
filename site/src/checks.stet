// How the check of a definition is shown to the team.
import icons { Icon }
import ../../share/usage { Usage }
import ../../src/checking { Check }
import ../../src/marks { Mark, Marked }

pub view MarkedText(pieces: [Marked]) {
  <p class="definition marked">
    for at, piece in pieces key at {
      if piece.mark is some(mark) {
        tip: Text = if piece.is_form { "{mark.name}, a form of {piece.word}" } else { mark.name }
        <span class="mark mark-{mark.name}" data-tip={tip}>{piece.text}</span>
      } else {
        {piece.text}
      }
    }
  </p>
}

pub view Legend() {
  <p class="legend">
    for mark in Mark.all key mark { <span class="mark mark-{mark.name}">{mark.name}</span> }
  </p>
}

// Says in words what the marks show, and what to do about it.
pub view Findings(check: Check) {
  <ul class="findings">
    for dropped in check.dropped {
      <li>
        <Icon name={icons.unlink} class="danger"/>
        <p>
          <strong>"It drops “{dropped.form}”, "</strong> "which is needed to define "
          <WorkshopLinks words={dropped.needed_by}/> "."
        </p>
      </li>
    }
    if not check.circles.is_empty() {
      <li>
        <Icon name={icons.refresh_cw} class="danger"/>
        <div>
          <strong>"It goes in a circle."</strong>
          for at, circle in check.circles key at { <CircleTrail circle={circle}/> }
        </div>
      </li>
    }
    if not check.unknown.is_empty() {
      <li>
        <Icon name={icons.circle_question_mark} class="danger"/>
        <p>
          <strong>"Unknown: "</strong> <WorkshopLinks words={check.unknown}/>
          ". Use other words, or propose entries for these."
        </p>
      </li>
    }
    if not check.pending.is_empty() {
      <li>
        <Icon name={icons.hourglass} class="warning"/>
        <p>
          <strong>"Pending: "</strong>
          for at, used in check.pending key at {
            if at > 0 { ", " }
            <a href="/workshop/{used.word}">{used.label()}</a>
          }
          ". This entry has to wait for theirs."
        </p>
      </li>
    }
    if not check.forms.is_empty() {
      <li>
        <Icon name={icons.link} class="muted"/>
        <p>
          for at, used in check.forms key at {
            if at > 0 { " " }
            "“{used.spelled}” is a form of " <a href="/workshop/{used.word}">{used.word}</a> "."
          }
        </p>
      </li>
    }
    if check.faults.is_empty() {
      <li>
        <Icon name={icons.circle_check} class="success"/>
        <p>"Every word leads back to the basic vocabulary."</p>
      </li>
    }
  </ul>
}

view CircleTrail(circle: [Usage]) {
  <p class="circle">
    for at, used in circle key at {
      if at > 0 { " → " }
      <a href="/workshop/{used.word}" class.repeated={circle.last()?.word == used.word}>
        {used.label()}
      </a>
    }
  </p>
}

pub view WorkshopLinks(words: [Text]) {
  for at, word in words key at {
    if at > 0 { ", " }
    <a href="/workshop/{word}">{word}</a>
  }
}
