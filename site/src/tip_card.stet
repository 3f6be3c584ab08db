// One tip, and what can be done with it.
import calls
import icons { Icon }
import widgets/dialog
import widgets/relative_time { RelativeTime }
import ../../share/tip_names { tip_names }
import ../../src/moderation
import ../../src/poster_page { PosterPage, ShownTip }
import ../../src/tips
import ./find_views { MarkDialog }
import ./reply_views { ReplyForm, ReplyText }
import ./seen_tips { quote_of }
import ./tip_body { TipBody }
import ./tip_forms { NewTipForm, TipEditor }
import ./trail_views { CreditBadge }

type Mode = reading | building_on | editing | replying

pub view TipCard(poster: PosterPage, tip: ShownTip) {
  var mode = Mode.reading

  <article id="tip-{tip.number}" class="tip" aria-label="Tip {tip.number}" tabindex="-1">
    <TipHeader tip={tip} is_credited={poster.find is some(find) and find.credits.has(tip.number)}/>
    if @mode is :editing and tip.lead is some(lead) {
      <TipEditor poster_id={poster.id} number={tip.number} lead={lead} on.close={@mode = :reading}/>
    } else {
      <TipBody tip={tip}/>
    }
    if tip.reply is some(reply) {
      <ReplyText seeker={poster.seeker} reply={reply} is_outdated={tip.is_reply_outdated}/>
    }
    match @mode {
      :reading => <TipButtons poster={poster} tip={tip} mode={edit @mode}/>
      :building_on => <NewTipForm poster={poster} under={tip.number} on.close={@mode = :reading}/>
      :replying => <ReplyForm poster_id={poster.id} tip={tip} on.close={@mode = :reading}/>
      :editing => {}
    }
  </article>
}

view TipHeader(tip: ShownTip, is_credited: Bool) {
  <header>
    <span class="pin">{tip.number}</span>
    <strong>{tip.author}</strong>
    <span class="small-print">
      if not tip.parents.is_empty() { "builds on {tip_names(tip.parents)} · " }
      <RelativeTime at={tip.posted_at} is_past/>
      if tip.edited_at is not none { " · edited" }
    </span>
    if is_credited { <CreditBadge/> }
    if tip.standing is :built_on {
      <span
        class="small-print locked end"
        data-tip="Someone has built on this tip, so it can't be edited."
      >
        <Icon name={icons.lock}/><span class="wide-only">"Locked"</span>
      </span>
    }
  </header>
}

view TipButtons(poster: PosterPage, tip: ShownTip, edit mode: Mode) {
  live decision = calls.deciding_on(quote_of(tip))
  var is_marking = false

  fn retract() {
    is_sure = await dialog.confirm(
      "Retract tip {tip.number}?",
      detail: "Its words are erased, and it can no longer earn a share.",
      accept: "Retract it",
      is_destructive: true,
    )
    if is_sure { await Server.tips.retract(poster.id, @decision.seen) }
  }

  <footer>
    if tip.actions.has(:judge) {
      <button class="small" aria-label="Tip {tip.number} worked" on.click={@is_marking = true}>
        <Icon name={icons.circle_check}/>"This one worked"
      </button>
      <button
        class="small ghost"
        aria-label="Reply to tip {tip.number}"
        on.click={@mode = :replying}
      >
        "Reply"
      </button>
    }
    if tip.actions.has(:build_on) {
      <button class="small" aria-label="Build on tip {tip.number}" on.click={@mode = :building_on}>
        <Icon name={icons.corner_down_right}/>"Build on this"
      </button>
    }
    if tip.actions.has(:change) {
      <button class="small ghost" aria-label="Edit tip {tip.number}" on.click={@mode = :editing}>
        "Edit"
      </button>
      <button class="small ghost" aria-label="Retract tip {tip.number}" on.click={await retract()}>
        "Retract"
      </button>
    }
    if tip.actions.has(:moderate) and tip.standing is not :retracted {
      <HideButton poster_id={poster.id} tip={tip}/>
    }
  </footer>
  if @is_marking {
    <MarkDialog poster={poster} tip={tip} on.close={@is_marking = false}/>
  }
}

view HideButton(poster_id: Str, tip: ShownTip) {
  fn set_hidden(should_hide: Bool) {
    if should_hide {
      is_sure = await dialog.confirm(
        "Hide tip {tip.number}?",
        detail: "You'll never be able to add a tip to this poster, even if you show this one again.",
        accept: "Hide it",
        is_destructive: true,
      )
      if not is_sure { return }
    }

    await Server.moderation.set_tip_hidden(poster_id, tip.number, should_hide)
  }

  is_hidden = tip.standing is :hidden
  verb = if is_hidden { "Show" } else { "Hide" }

  <button
    class="small ghost end"
    aria-label="{verb} tip {tip.number}"
    on.click={await set_hidden(not is_hidden)}
  >
    <Icon name={icons.shield}/>{verb}
  </button>
}
