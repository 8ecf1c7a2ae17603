// What a revision changes in the published entry, part by part.
import extra/prose_diff
import ../../src/rows { Wording }
import ./articles { listed }

pub view Changes(before: Wording, after: Wording) {
  <hr/>
  <h3>"Changes from the published entry"</h3>
  if before == after {
    <p>"There are none, since a revision has been undone. So this can't be accepted as it is."</p>
  }
  <dl class="changes">
    <ChangedPart label="Word" before={before.headword} after={after.headword}/>
    <ChangedPart label="Forms" before={listed(before.forms)} after={listed(after.forms)}/>
    <ChangedPart label="Definition" before={before.definition} after={after.definition}/>
    <ChangedPart label="Example" before={before.example} after={after.example}/>
  </dl>
}

view ChangedPart(label: Str, before: Str, after: Str) {
  live rows = prose_diff.compare(prose_diff.from_text(before), prose_diff.from_text(after))

  if before == after { return }
  <dt>{label}</dt>
  <dd>
    for row_number, row in @rows key row_number {
      <p>
        for at, piece in row.pieces key at {
          match piece.change {
            :added => <ins>{piece.text}</ins>
            :removed => <del>{piece.text}</del>
            else => "{piece.text}"
          }
        }
      </p>
    }
  </dd>
}
