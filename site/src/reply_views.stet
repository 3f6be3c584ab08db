// A seeker's reply to a tip, which tells the others whether it's worth building on.
import editing { Draft }
import ../../share/lead { Reply, Verdict }
import ../../src/tips
import ./layout { Field }

pub view ReplyText(seeker: Str, reply: Reply) {
  <p class="reply typed">
    <span class="badge" class.warning={reply.verdict is :warm}>{reply.verdict.label}</span>
    if reply.note.is_blank() { " says {seeker}" } else { " {seeker}: {reply.note}" }
  </p>
}

pub view ReplyForm(poster_id: Str, number: Int, saved: Reply?, on.close) {
  var draft = Draft.of(saved else Reply {})

  <form
    class="tip-form"
    edits={edit @draft}
    key={number}
    on.submit={
      await Server.tips.reply(poster_id, number, form)
      await on.close()
    }
  >
    <div class="row" role="radiogroup" aria-label="How close is it?">
      for verdict in Verdict.all {
        <label>
          <input type="radio" value={verdict.name} checked={edit @draft.verdict}/>{verdict.label}
        </label>
      }
    </div>
    <Field label="Anything to add?" value={edit @draft.note} autofocus/>
    <footer>
      <button class="primary">"Send reply"</button>
      <button type="button" on.click={on.close()}>"Cancel"</button>
    </footer>
  </form>
}
