// A poster at full size, and what its seeker and staff can do with it.
import calls { Seen }
import icons { Icon }
import widgets/dialog
import widgets/relative_time { RelativeTime }
import widgets/toasts
import ../../src/moderation
import ../../src/poster_page { PosterPage }
import ../../src/posters
import ../../src/records { SeekerRecord }
import ../../src/state { Stage }
import ./photo_views { EnlargeablePhoto, PhotoPicker }
import ./typed_text { Typed }
import ./wording { short_dollars }

pub view PosterSheet(poster: PosterPage) {
  details = poster.details

  <article class="poster full-size">
    <p class="masthead">"Wanted"</p>
    <Stamp stage={poster.stage}/>
    if poster.photo_version is some(version) {
      <EnlargeablePhoto poster_id={poster.id} version={version} title={details.title}/>
    }
    <h1 class="title">{details.title}</h1>
    if not details.description.is_blank() {
      <p class="description keeps-lines">{details.description}</p>
    }
    <ul class="facts">
      <li><Icon name={icons.tag}/>{details.category.label}</li>
      if not details.area.is_blank() { <li><Icon name={icons.map_pin}/>{details.area}</li> }
    </ul>
    <p class="reward"><strong>{short_dollars(details.reward)}</strong>" reward"</p>
    <p class="small-print">
      "Put up by " <Typed text={poster.seeker}/>" "
      <RelativeTime at={poster.posted_at} is_past/>
      if poster.edited_at is some(edited_at) { ", edited " <RelativeTime at={edited_at} is_past/> }
    </p>
    <TrackRecord seeker={poster.seeker} record={poster.record}/>
  </article>
}

view TrackRecord(seeker: Str, record: SeekerRecord) {
  things = record.found.with_noun("thing", "things")
  shares = record.shares.with_noun("share", "shares")
  searches = record.called_off.with_noun("search", "searches")

  if record.found > 0 {
    <p class="small-print record">
      <Typed text={seeker}/>" has found {things}, and paid {record.paid} of {shares}."
    </p>
  }
  if record.called_off > 0 {
    <p class="small-print record">
      <Typed text={seeker}/>" has called off {searches} that had tips."
    </p>
  }
}

pub view Stamp(stage: Stage) {
  match stage {
    :open => {}
    :away => <p class="stamp muted">"Seeker away"</p>
    :found => <p class="stamp success">"Found"</p>
    :called_off => <p class="stamp muted">"Called off"</p>
    :hidden => <p class="stamp danger">"Hidden"</p>
  }
}

pub view PosterButtons(poster: PosterPage) {
  fn call_off() {
    is_sure = await dialog.confirm(
      "Call off the search?",
      detail: "Nobody gets the reward. If a tip helped you find it, mark that tip instead.",
      accept: "Call it off",
      decline: "Keep looking",
      is_destructive: true,
    )
    if is_sure { await Server.posters.call_off(poster.id) }
  }

  fn undo(edit_id: Text) {
    // allow(unchecked-edit): once the screen shows a newer edit, one press undoes that.
    await Server.posters.undo_edit(poster.id, Seen.of(edit_id))
    toasts.show("Your last edit was undone", kind: :success)
  }

  if poster.stage is :away {
    <p class="alert warning">
      <span>
        <Typed text={poster.seeker}/>" is away, so this poster takes no new tips for now."
      </span>
    </p>
  }
  if poster.stage is :hidden {
    <p class="alert warning">"Staff have hidden this poster from other members."</p>
  }
  if poster.may_manage {
    <PhotoPicker poster_id={poster.id} has_photo={poster.photo_version is not none}/>
  }
  <div class="row centered">
    if poster.may_moderate {
      is_hidden = poster.stage is :hidden
      <button
        class="ghost"
        on.click={await Server.moderation.set_poster_hidden(poster.id, not is_hidden)}
      >
        <Icon name={icons.shield}/>
        if is_hidden { "Show this poster" } else { "Hide this poster" }
      </button>
    }
    if poster.may_manage {
      <a class="button" href="/posters/{poster.id}/edit">
        <Icon name={icons.pencil}/>"Edit poster"
      </a>
      if poster.edit_to_undo is some(edit_id) {
        <button class="ghost" on.click={await undo(edit_id)}>
          <Icon name={icons.undo_2}/>"Undo last edit"
        </button>
      }
      <button class="ghost" on.click={await call_off()}>"Call off"</button>
    }
    if poster.may_reopen {
      <button on.click={await Server.posters.reopen(poster.id)}>"Reopen the search"</button>
    }
  </div>
}
