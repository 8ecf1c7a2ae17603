// A word's history, with the team's comments in it.
import widgets/relative_time { RelativeTime }
import ../../src/history { Line }
import ../../src/rows { Happening }
import ./articles

table verb_for(happening: Happening) -> Str {
  :proposed(_)  => "proposed"
  :reworded(_)  => "sent it again as"
  :commented(_) => "commented"
  :returned(_)  => "returned it"
  :accepted     => "accepted it"
  :discarded    => "discarded the proposal"
  :withdrawn    => "withdrew the word"
  :undone       => "undid the last revision"
}

pub view HistoryPanel(word: Str, lines: [Line]) {
  <h2>"History"</h2>
  <form
    on.submit={
      await Server.history.comment(word, form)
      form.reset()
    }
  >
    <div>
      <textarea
        name="note"
        aria-label="Your comment"
        placeholder="Write to the team"
        required
      ></textarea>
    </div>
    <button class="small">"Comment"</button>
  </form>
  <ol class="history">
    for line in lines {
      <li>
        <p class="deed"><strong>{line.person}</strong> " {verb_for(line.happening)}"</p>
        match line.happening {
          :proposed(wording) | :reworded(wording) => <blockquote>
            {wording.definition} " " <i>{wording.example}</i>
            <articles.Forms forms={wording.forms}/>
          </blockquote>
          :commented(note) | :returned(note) => <blockquote>{note}</blockquote>
          else => {}
        }
        <small class="muted"><RelativeTime at={line.at} is_past={true}/></small>
      </li>
    }
  </ol>
}
