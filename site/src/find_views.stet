// Marking the tip that worked, and what a poster shows afterwards.
import calls
import widgets/dialog
import widgets/relative_time { RelativeTime }
import ../../share/credit { max_credits }
import ../../src/finds { Choice }
import ../../src/poster_page { PosterPage, ShownFind, ShownTip }
import ./layout { Field }
import ./seen_tips { held_tips, quote_of }
import ./threads
import ./tip_choices { TipPicker }
import ./trail_views { ShareList, TrailSteps }
import ./typed_text { Typed }
import ./wording { dollars }

pub view MarkDialog(poster: PosterPage, tip: ShownTip, on.close) {
  live decision = calls.deciding_on(Choice { tip: quote_of(tip), reward: poster.details.reward })
  live credited = held_tips(poster.id, [])
  live credits = @credited.numbers

  // The picker is outside the form, so that Enter in it can never close the poster.
  <dialog.Dialog class="mark-dialog" aria-label="Mark the tip that worked" on.close={on.close()}>
    <div class="stack">
      <h2 tabindex="-1" autofocus>"Did tip {tip.number} lead you to it?"</h2>
      <TrailSteps trail={threads.trail(poster.tips, tip.number, @credits)} credits={@credits}/>
      <TipPicker
        label="Credit other leads (optional)"
        hint="Credit up to {max_credits} tips that helped too. Their trails share the reward."
        tips={poster.tips}
        offered={threads.creditable(poster.tips, tip.number)}
        limit={max_credits}
        chosen={@credited}
      />
    </div>
    <form
      on.submit={
        _ = await Server.finds.mark(
          poster.id, @decision.seen, @credited.revisions, form,
        ) catch refusal {
          await @credited.catch_up_after(refusal)
          fail refusal
        }
        await on.close()
        Window.scroll_to("winning-trail")
      }
    >
      <h3>"You'll owe {dollars(poster.details.reward)}"</h3>
      <ShareList shares={threads.shares_if_marked(poster, tip.number, @credits)}/>
      <Field label="A word of thanks (optional)" name="thanks"/>
      <p class="muted">"This closes the poster, and can't be undone."</p>
      <footer>
        <button class="primary">"Yes, I found it"</button>
        <button type="button" on.click={on.close()}>"Not yet"</button>
      </footer>
    </form>
  </dialog.Dialog>
}

pub view WinningTrail(poster: PosterPage, find: ShownFind) {
  <section id="winning-trail" class="card stack">
    <div class="row">
      <h2>"The winning trail"</h2>
      <span class="small-print end">"Found " <RelativeTime at={find.found_at} is_past/></span>
    </div>
    <TrailSteps trail={threads.trail(poster.tips, find.tip, find.credits)} credits={find.credits}/>
    if not find.thanks.is_blank() {
      <p class="thanks keeps-lines">
        "“" <Typed text={find.thanks}/>"” — " <Typed text={poster.seeker}/>
      </p>
    }
    <h3>
      if find.shares.all(share => share.payment is some(:received)) {
        "Paid in full"
      } else if poster.is_mine {
        "What you owe"
      } else {
        "What " <Typed text={poster.seeker}/>" owes"
      }
    </h3>
    <ShareList shares={find.shares}/>
    if poster.is_mine and find.shares.any(share => share.payment is some(:owed)) {
      <div><a class="button primary" href="/rewards">"Settle up"</a></div>
    }
  </section>
}
