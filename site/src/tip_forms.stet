// The forms for writing a tip.
import editing { Draft }
import ../../share/lead { Lead }
import ../../share/trail { max_parents }
import ../../src/poster_page { PosterPage, ShownTip }
import ../../src/tips
import ./layout { Field }
import ./seen_tips { held_tips }
import ./threads
import ./tip_body { TipBody }
import ./tip_choices { TipPicker }
import ./trail_views { ShareList }

// `under` is the tip whose card this is in, which it starts out building on.
pub view NewTipForm(poster: PosterPage, under: Int? = none, on.close) {
  var draft = Draft<Lead>.blank()
  live chosen =
    held_tips(poster.id, if under is some(number) { [poster.tips[number - 1]] } else { [] })

  // This follows a raise but not a cut, which someone who is typing may not notice.
  // The server refuses their tip once, and they can then send it again.
  var offered = poster.details.reward

  task follow_raises {
    restart on poster.details.reward

    if poster.details.reward > @offered { @offered = poster.details.reward }
  }

  // The picker is outside the form, so that Enter in it can never send the tip.
  <div class="tip-form stack">
    <TipPicker
      label="Builds on"
      hint="Choose up to {max_parents} tips that helped you. Their trails share the reward."
      tips={poster.tips}
      offered={poster.tips.filter(tip => tip.actions.has(:build_on)).map(tip => tip.number)}
      limit={max_parents}
      chosen={@chosen}
    />
    for number in @chosen.numbers if number != under { <ChosenTip tip={poster.tips[number - 1]}/> }
    <form
      class="tip-form"
      edits={edit @draft}
      key={poster.id}
      on.submit={
        _ = await Server.tips.add(poster.id, @offered, @chosen.revisions, form) catch refusal {
          if refusal.code == "reward_lowered" {
            @offered = (await Server.poster_page.get(poster.id)).details.reward
          }

          await @chosen.catch_up_after(refusal)
          fail refusal
        }
        form.reset()
        await on.close()
      }
    >
      <LeadFields draft={edit @draft}/>
      <div class="stack">
        <h3>"If your tip is the one that works"</h3>
        <ShareList shares={threads.shares_if_added(poster, @chosen.numbers)}/>
      </div>
      <footer>
        <button class="primary">"Send tip"</button>
        <button type="button" on.click={on.close()}>"Cancel"</button>
      </footer>
    </form>
  </div>
}

view ChosenTip(tip: ShownTip) {
  <div class="chosen-tip">
    <span class="pin">{tip.number}</span>
    <div><TipBody tip={tip}/></div>
  </div>
}

pub view TipEditor(poster_id: Str, number: Int, lead: Lead, on.close) {
  var draft = Draft.of(lead)

  <form
    class="tip-form"
    edits={edit @draft}
    key={number}
    on.submit={
      await Server.tips.update(poster_id, number, form)
      await on.close()
    }
  >
    <LeadFields draft={edit @draft}/>
    <footer>
      <button class="primary">"Save"</button>
      <button type="button" on.click={on.close()}>"Cancel"</button>
    </footer>
  </form>
}

view LeadFields(edit draft: Draft<Lead>) {
  <div>
    <label>
      "What do you know?"
      <textarea
        value={edit @draft.text}
        placeholder="A hunch is enough. The rest is optional."
        required
        autofocus
      ></textarea>
    </label>
  </div>
  <div class="pair">
    <Field label="Shop or seller" value={edit @draft.shop}/>
    <Field label="Price ($)" inputmode="decimal" value={edit @draft.price}/>
    <Field label="Link" inputmode="url" value={edit @draft.link}/>
  </div>
}
