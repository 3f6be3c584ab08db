// A seeker's reply to a tip, which tells the others whether it's worth building on.
import editing { Draft }
import ../../share/lead { Reply, Verdict }
import ../../src/poster_page { ShownTip }
import ../../src/tips
import ./layout { Field }
import ./seen_tips { held_tips }
import ./typed_text { Typed }

pub view ReplyText(seeker: Str, reply: Reply, is_outdated: Bool) {
  <p class="reply keeps-lines">
    if is_outdated { <strong>"Replied before this tip was edited"</strong> }
    <span class="badge" class.warning={reply.verdict is :warm and not is_outdated}>
      {reply.verdict.label}
    </span>
    if reply.note.is_blank() {
      " says " <Typed text={seeker}/>
    } else {
      " " <Typed text={seeker}/>": " <Typed text={reply.note}/>
    }
  </p>
}

pub view ReplyForm(poster_id: Str, tip: ShownTip, on.close) {
  var draft = Draft.of(tip.reply else Reply {})
  live seen = held_tips(poster_id, [tip])

  <form
    class="tip-form"
    edits={edit @draft}
    key={tip.number}
    on.submit={
      _ = await Server.tips.reply(poster_id, @seen.revisions[0], form) catch refusal {
        await @seen.catch_up_after(refusal)
        fail refusal
      }
      await on.close()
    }
  >
    <div class="row" role="radiogroup" aria-label="How close is it?">
      for verdict in Verdict.all {
        <label>
          <input type="radio" value={verdict.name} checked={edit @draft.verdict}/>{verdict.label}
        </label>
      }
    </div>
    <Field label="Anything to add?" value={edit @draft.note} autofocus/>
    <footer>
      <button class="primary">"Send reply"</button>
      <button type="button" on.click={on.close()}>"Cancel"</button>
    </footer>
  </form>
}
