// The rules about saved data. They run after every change, whichever mutation, job or sign-up made
// it, and if one is broken, nothing is saved. Each `proved require` also has `stet prove` show that
// no mutation can break that rule, including any that's added later.
//
// Each section begins with its rules, and then has their functions in the same order. In
// `all_changes`, a row `was` one thing and `becomes` another. It's none before it's added, and
// after it's removed.
part of state

pub State is saved_state.Stored {
  keeps_members = true
  keeps_jobs = true
  keeps_files = true
  staff_role = Role.staff.rank()  // The lowest rank for an export that takes `Staff`.

  fn rules(before: State, after: State, edit tx: saved_state.Tx) {
    // A new table won't compile until it's listed here, so that its rules aren't forgotten.
    State {
      names: _,
      disabled: _,
      posters: _,
      tips: _,
      last_edits: _,
      tip_hiders: _,
      payments: _,
      pay_to: _,
      notices: _,
    } = after

    name_rules(before, after, edit tx)
    poster_rules(before, after, edit tx)
    tip_rules(before, after, edit tx)
    find_rules(before, after, edit tx)
    payment_rules(before, after, edit tx)
    staff_rules(before, after, edit tx)
    closing_rules(before, after, edit tx)
    date_rules(before, after, edit tx)
    news_rules(before, after, edit tx)

    // These are proved, and never run. Only tests may skip a proof (see package.stet). Keep them
    // here, since the sections' lines are only left to each mutation while this has some of its
    // own.
    if not tx.skips_proof {
      proved require new_names_are_unique(before, after)
      proved require if before.has_no_gaps() { after.has_no_gaps() }
      proved require if before.has_no_tips_by_hiders() { after.has_no_tips_by_hiders() }
    }
  }

  // These are also tested at a start, on rows that another release saved.
  fn invariants(before: State, after: State, edit checks: saved_state.Checks) {
    numbered = checks.keeps_rule(
      "tips are numbered from 1, with no gaps",
      new_tips_are_numbered(before, after),
    )
    proved require numbered
  }
}

// ## Names

fn name_rules(before: State, after: State, edit tx: saved_state.Tx) {
  only_own_name = after.names.all_changes(before.names, (id, _, _) => id == tx.user_id)
  tx.guard_rule(
    "only staff can set someone else's name",
    only_own_name or tx.role >= Role.staff.rank(),
  )
}

spec fn new_names_are_unique(before: State, after: State) -> Bool {
  every id: Text {
    every other_id: Text {
      if after.names.row(id) is some(name)
          and before.names.row(id) != name
          and other_id != id
          and after.names.row(other_id) is some(other) {
        name_key(name) != name_key(other)
      }
    }
  }
}

// ## Posters

fn poster_rules(before: State, after: State, edit tx: saved_state.Tx) {
  in_own_name = tx.keeps_rule(
    "nobody puts up a poster in someone else's name",
    after.posters.all_new_values(
      before.posters,
      poster => poster.seeker_id,
      id => id == tx.user_id,
    ),
  )
  proved require in_own_name

  no_flood =
    tx.keeps_rule("nobody puts up too many posters in a day", new_posters_are_few(before, after))
  proved require no_flood

  own_posters = tx.keeps_rule(
    "only its seeker changes a poster",
    changes_are_by_seekers(before, after, tx.user_id),
  )
  proved require own_posters

  reward_holds =
    tx.keeps_rule("the reward can't shrink once there are tips", rewards_hold(before, after))
  proved require reward_holds

  exact_undos = tx.keeps_rule(
    "an edit keeps what it replaced, until its seeker puts just that back",
    edits_are_kept(before, after) and last_edits_are_true(before, after, tx.user_id),
  )
  proved require exact_undos
}

fn new_posters_are_few(before: State, after: State) -> Bool {
  after.posters.all_new_values(
    before.posters,
    poster => (poster.seeker_id, time.date(poster.posted_at)),
    key => after.posters.count_by(it => it.seeker_and_day, key) <= max_daily_posters,
  )
}

// All that anyone else can do to a poster is hide it, or show it again.
fn changes_are_by_seekers(before: State, after: State, user_id: Str) -> Bool {
  after.posters.all_changes(before.posters, (_, old_poster, new_poster) => {
    (some(was), some(becomes)) = (old_poster, new_poster) else return true
    was.seeker_id == user_id or becomes == Poster { ..was, is_hidden: becomes.is_hidden }
  })
}

fn rewards_hold(before: State, after: State) -> Bool {
  after.posters.all_changes(before.posters, (id, old_poster, new_poster) => {
    (some(was), some(becomes)) = (old_poster, new_poster) else return true
    becomes.details.reward >= was.details.reward or after.tips.count_under(id) == 0
  })
}

// Whatever changes a poster's details is either an edit, which can be undone, or an undo.
fn edits_are_kept(before: State, after: State) -> Bool {
  after.posters.all_changes(before.posters, (id, old_poster, new_poster) => {
    (some(was), some(becomes)) = (old_poster, new_poster) else return true
    if becomes.details == was.details { return true }
    match after.last_edits.get(id) {
      some(kept) => kept.replaced == was.details
      none => before.last_edits.get(id)?.replaced == becomes.details
    }
  })
}

// Nothing but the seeker's next edit, or their undo, changes what's kept.
fn last_edits_are_true(before: State, after: State, user_id: Str) -> Bool {
  after.last_edits.all_changes(before.last_edits, (id, old_edit, new_edit) => {
    (some(was), some(becomes)) = (before.posters.get(id), after.posters.get(id)) else return false
    was.seeker_id == user_id and match new_edit {
      some(kept) => kept.replaced == was.details and becomes.details != was.details
      none => old_edit?.replaced == becomes.details
    }
  })
}

// ## Tips and replies

fn tip_rules(before: State, after: State, edit tx: saved_state.Tx) {
  fair_tips = tx.keeps_rule(
    "a tip is added in one's own name, to someone else's poster",
    new_tips_are_fair(before, after, tx.user_id),
  )
  proved require fair_tips

  present_seekers = tx.keeps_rule(
    "a disabled seeker's poster takes no new tips",
    new_tips_have_seekers(before, after),
  )
  proved require present_seekers

  whole_trails =
    tx.keeps_rule("a trail always leads back to its start", trails_stay_whole(before, after))
  proved require whole_trails

  few_parents = tx.keeps_rule(
    "a tip builds on up to three different tips",
    new_tips_have_few_parents(before, after),
  )
  proved require few_parents

  own_tips =
    tx.keeps_rule("only its author edits a tip", edits_are_by_authors(before, after, tx.user_id))
  proved require own_tips

  locked_tips = tx.keeps_rule(
    "a tip can't be edited after someone builds on it",
    built_on_tips_hold(before, after),
  )
  proved require locked_tips

  own_replies = tx.keeps_rule(
    "only the seeker replies to a tip",
    replies_are_by_seekers(before, after, tx.user_id),
  )
  proved require own_replies

  marked_replies = tx.keeps_rule(
    "editing a tip marks its reply, until the seeker replies again",
    outdated_replies_are_marked(before, after, tx.user_id),
  )
  proved require marked_replies
}

fn new_tips_are_fair(before: State, after: State, user_id: Str) -> Bool {
  after.tips.all_changes(before.tips, ((id, _), old_tip, new_tip) => {
    (none, some(tip)) = (old_tip, new_tip) else return true
    poster = before.posters.get(id) else return false
    tip.author_id == user_id and poster.seeker_id != user_id
  })
}

fn new_tips_have_seekers(before: State, after: State) -> Bool {
  after.tips.all_changes(before.tips, ((id, _), was, _) => {
    poster = before.posters.get(id) else return true
    was is not none or not before.disabled.has(poster.seeker_id)
  })
}

// Nothing is deleted, a tip keeps its author and its place, and a new one builds on earlier ones.
fn trails_stay_whole(before: State, after: State) -> Bool {
  posters_stay = after.posters.all_changes(before.posters, (_, _, poster) => poster is not none)
  tips_stay = after.tips.all_changes(before.tips, ((id, number), old_tip, new_tip) => {
    tip = new_tip else return false
    if old_tip is some(was) {
      return tip.author_id == was.author_id and tip.parents == was.parents
    }

    tip.parents.all(parent => parent < number and after.tips.has((id, parent)))
  })

  posters_stay and tips_stay
}

// Three is the owner's limit. This doesn't use `max_parents`, as the mutation does, or a mistake
// there would change it too.
const parents_allowed = 3

fn new_tips_have_few_parents(before: State, after: State) -> Bool {
  after.tips.all_changes(before.tips, (_, old_tip, new_tip) => {
    (none, some(tip)) = (old_tip, new_tip) else return true
    tip.parents.size <= parents_allowed and are_different(tip.parents)
  })
}

fn edits_are_by_authors(before: State, after: State, user_id: Str) -> Bool {
  after.tips.all_changes(before.tips, (_, old_tip, new_tip) => {
    (some(was), some(becomes)) = (old_tip, new_tip) else return true
    becomes.lead == was.lead or was.author_id == user_id
  })
}

fn built_on_tips_hold(before: State, after: State) -> Bool {
  after.tips.all_changes(before.tips, (key, old_tip, new_tip) => {
    (some(was), some(becomes)) = (old_tip, new_tip) else return true
    becomes.lead == was.lead or not before.is_built_on(key)
  })
}

fn replies_are_by_seekers(before: State, after: State, user_id: Str) -> Bool {
  after.tips.all_changes(before.tips, ((id, _), was, becomes) => {
    becomes?.reply == was?.reply or before.posters.get(id)?.seeker_id == user_id
  })
}

fn outdated_replies_are_marked(before: State, after: State, user_id: Str) -> Bool {
  after.tips.all_changes(before.tips, ((id, _), old_tip, new_tip) => {
    (some(was), some(becomes)) = (old_tip, new_tip) else return true
    if was.reply is none or becomes.lead is none { return true }
    if becomes.lead != was.lead { return becomes.is_reply_outdated() }
    becomes.is_reply_outdated() == was.is_reply_outdated()
      or before.posters.get(id)?.seeker_id == user_id
  })
}

fn new_tips_are_numbered(before: State, after: State) -> Bool {
  after.tips.all_changes(before.tips, ((id, number), was, _) => {
    was is not none or 1 <= number <= after.tips.count_under(id)
  })
}

// ## Finds

fn find_rules(before: State, after: State, edit tx: saved_state.Tx) {
  fair_shares = tx.keeps_rule(
    "the shares are the reward, split along the winning trail",
    new_finds_are_fair(before, after),
  )
  proved require fair_shares

  few_credits = tx.keeps_rule(
    "a seeker credits up to three different tips from off the winner's trail",
    new_credits_are_few(before, after),
  )
  proved require few_credits

  no_latecomers = tx.keeps_rule(
    "a credited tip was there before the winner got its final words",
    new_credits_are_early(before, after),
  )
  proved require no_latecomers

  final_finds = tx.keeps_rule("a find is final", finds_hold(before, after))
  proved require final_finds
}

// The find that this change gives a poster, if it gives one.
fn new_find(old_poster: Poster?, new_poster: Poster?) -> Find? {
  if old_poster?.status is some(:found(_)) { none } else { new_poster?.find() }
}

fn new_finds_are_fair(before: State, after: State) -> Bool {
  after.posters.all_changes(before.posters, (id, old_poster, new_poster) => {
    poster = new_poster else return true
    find = new_find(old_poster, new_poster) else return true
    find.shares == shares_along(before.tips_of(id), find.tip, find.credits, poster.details.reward)
  })
}

// Three is the owner's limit here too, and this doesn't use `max_credits` for the same reason.
const credits_allowed = 3

fn new_credits_are_few(before: State, after: State) -> Bool {
  after.posters.all_changes(before.posters, (id, was, becomes) => {
    find = new_find(was, becomes) else return true
    own_trail = trail_to(find.tip, [], before.tips_of(id).map(tip => tip.parents))
    find.credits.size <= credits_allowed
      and are_different(find.credits)
      and find.credits.all(credit => not own_trail.has(credit))
  })
}

// This doesn't use `came_in_time`, as the mutation does, or a mistake there would change it too.
fn new_credits_are_early(before: State, after: State) -> Bool {
  after.posters.all_changes(before.posters, (id, was, becomes) => {
    find = new_find(was, becomes) else return true
    winner = before.tips.get((id, find.tip)) else return false
    find.credits.all(credit => {
      tip = before.tips.get((id, credit)) else return false
      credit < find.tip or match (winner.tips_at_edit, winner.edited_at) {
        (some(count), _) => credit <= count
        (none, some(edited_at)) => tip.posted_at < edited_at
        (none, none) => false
      }
    })
  })
}

fn finds_hold(before: State, after: State) -> Bool {
  after.posters.all_changes(before.posters, (_, old_poster, new_poster) => {
    (some(was), some(becomes)) = (old_poster, new_poster) else return true
    was.status is not :found(_) or (becomes.status == was.status and becomes.details == was.details)
  })
}

// ## Payments

fn payment_rules(before: State, after: State, edit tx: saved_state.Tx) {
  honest_payments = tx.keeps_rule(
    "a seeker sends a share, and its payee receives it for good",
    payments_are_by_parties(before, after, tx.user_id),
  )
  proved require honest_payments

  real_payments = tx.keeps_rule(
    "a payment is only recorded for someone who has a share",
    payments_are_for_shares(before, after),
  )
  proved require real_payments

  own_pay_to = tx.keeps_rule(
    "only you can say how you're paid",
    after.pay_to.all_changes(before.pay_to, (member_id, _, _) => member_id == tx.user_id),
  )
  proved require own_pay_to
}

fn payments_are_by_parties(before: State, after: State, user_id: Str) -> Bool {
  after.payments.all_changes(before.payments, ((id, payee_id), was, becomes) => {
    if was is some(:received) { return false }
    is_seeker = before.posters.get(id)?.seeker_id == user_id
    match becomes else :owed {
      :sent => is_seeker
      :received => payee_id == user_id
      :owed => is_seeker or payee_id == user_id
    }
  })
}

fn payments_are_for_shares(before: State, after: State) -> Bool {
  after.payments.all_changes(before.payments, ((id, payee_id), _, _) => {
    some(:found(find)) = before.posters.get(id)?.status else return false
    find.shares.any(share => share.person_id == payee_id)
  })
}

// ## Staff

fn staff_rules(before: State, after: State, edit tx: saved_state.Tx) {
  staff_hide = tx.keeps_rule(
    "only staff hide a poster or a tip, or show it again",
    tx.role >= Role.staff.rank() or nothing_is_moderated(before, after),
  )
  proved require staff_hide

  impartial_staff = tx.keeps_rule(
    "nobody hides or shows their own tips, or anything on their own posters",
    moderators_are_impartial(before, after, tx.user_id),
  )
  proved require impartial_staff

  no_conflicts = tx.keeps_rule(
    "nobody both hides a tip and adds one on the same poster",
    hiders_and_tipsters_differ(before, after, tx.user_id),
  )
  proved require no_conflicts
}

fn nothing_is_moderated(before: State, after: State) -> Bool {
  after.posters.all_changes(
    before.posters,
    (_, was, becomes) => (was?.is_hidden else false) == (becomes?.is_hidden else false),
  )
    and after.tips.all_changes(
      before.tips,
      (_, was, becomes) => (was?.is_hidden else false) == (becomes?.is_hidden else false),
    )
}

fn moderators_are_impartial(before: State, after: State, user_id: Str) -> Bool {
  others_posters = after.posters.all_changes(before.posters, (_, was, new_poster) => {
    becomes = new_poster else return true
    becomes.is_hidden == (was?.is_hidden else false) or becomes.seeker_id != user_id
  })

  others_tips = after.tips.all_changes(before.tips, ((id, _), was, new_tip) => {
    becomes = new_tip else return true
    becomes.is_hidden == (was?.is_hidden else false)
      or (becomes.author_id != user_id and before.posters.get(id)?.seeker_id != user_id)
  })

  others_posters and others_tips
}

fn hiders_and_tipsters_differ(before: State, after: State, user_id: Str) -> Bool {
  hiders_stay =
    after.tip_hiders.all_changes(before.tip_hiders, (_, _, becomes) => becomes is not none)
  hiders_stay and after.tips.all_changes(before.tips, ((id, _), old_tip, new_tip) => {
    becomes = new_tip else return true
    is_hider = after.tip_hiders.has((id, user_id))
    was = old_tip else return not is_hider
    has_tip = after.has_tip_by(id, user_id)
    becomes.is_hidden == was.is_hidden or (not has_tip and (is_hider or not becomes.is_hidden))
  })
}

// ## Closed posters, and tips that are out of play

fn closing_rules(before: State, after: State, edit tx: saved_state.Tx) {
  closed_posters = tx.keeps_rule(
    "a poster that's found, called off or hidden takes no tips, replies, edits or find",
    closed_posters_hold(before, after) and tips_on_closed_posters_hold(before, after),
  )
  proved require closed_posters

  out_of_play = tx.keeps_rule(
    "a tip that's retracted or hidden isn't changed, built on, credited or marked",
    only_tips_in_play_are_used(before, after),
  )
  proved require out_of_play
}

// These two don't use `Poster.stage` or `access.standing`, as the mutations do, or a mistake there
// would change the rules too.
fn is_open(poster: Poster?) -> Bool {
  poster is some(saved) and saved.status is :open and not saved.is_hidden
}

fn is_in_play(tip: Tip?) -> Bool {
  tip is some(saved) and saved.lead is not none and not saved.is_hidden
}

// A poster starts out open. Any other can only be hidden or shown, or reopened if it isn't hidden.
fn closed_posters_hold(before: State, after: State) -> Bool {
  after.posters.all_changes(before.posters, (_, old_poster, new_poster) => {
    (some(was), some(becomes)) = (old_poster, new_poster) else return is_open(new_poster)
    may_reopen = was.status is :called_off and not was.is_hidden
    is_open(old_poster)
      or becomes == Poster { ..was, is_hidden: becomes.is_hidden }
      or (may_reopen and becomes == Poster { ..was, status: :open })
  })
}

fn tips_on_closed_posters_hold(before: State, after: State) -> Bool {
  after.tips.all_changes(before.tips, ((id, _), was, becomes) => {
    is_open(before.posters.get(id)) or is_only_moderated(was, becomes)
  })
}

fn is_only_moderated(old_tip: Tip?, new_tip: Tip?) -> Bool {
  (some(was), some(becomes)) = (old_tip, new_tip) else return false
  becomes == Tip { ..was, is_hidden: becomes.is_hidden }
}

fn only_tips_in_play_are_used(before: State, after: State) -> Bool {
  changed_or_built_on = after.tips.all_changes(before.tips, ((id, _), was, becomes) => {
    if was is not none { return is_in_play(was) or is_only_moderated(was, becomes) }
    added = becomes else return true
    added.parents.all(parent => is_in_play(after.tips.get((id, parent))))
  })

  marked = after.posters.all_changes(before.posters, (id, was, becomes) => {
    find = new_find(was, becomes) else return true
    is_in_play(after.tips.get((id, find.tip)))
      and find.credits.all(credit => is_in_play(after.tips.get((id, credit))))
  })

  changed_or_built_on and marked
}

// ## Dates

fn date_rules(before: State, after: State, edit tx: saved_state.Tx) {
  true_dates = tx.keeps_rule(
    "a date says when something was posted, edited or found",
    poster_dates_are_true(before, after, tx.now) and tip_dates_are_true(before, after, tx.now),
  )
  proved require true_dates
}

fn poster_dates_are_true(before: State, after: State, now: Moment) -> Bool {
  after.posters.all_changes(before.posters, (_, old_poster, new_poster) => {
    becomes = new_poster else return true
    was = old_poster else return becomes.posted_at == now and becomes.edited_at is none
    if was.status is not :found(_) and becomes.status is :found(find) and find.found_at != now {
      return false
    }

    edited_at = if becomes.details == was.details { was.edited_at } else { some(now) }
    becomes.posted_at == was.posted_at and becomes.edited_at == edited_at
  })
}

// Retracting a tip doesn't count as editing it.
fn tip_dates_are_true(before: State, after: State, now: Moment) -> Bool {
  after.tips.all_changes(before.tips, ((id, _), old_tip, new_tip) => {
    becomes = new_tip else return true
    was = old_tip
      else return becomes.posted_at == now
        and becomes.edited_at is none
        and becomes.tips_at_edit is none
    if becomes.posted_at != was.posted_at { return false }
    if becomes.lead == was.lead or becomes.lead is none {
      becomes.edited_at == was.edited_at and becomes.tips_at_edit == was.tips_at_edit
    } else {
      becomes.edited_at == now and becomes.tips_at_edit == before.tips.count_under(id)
    }
  })
}

// ## News

fn news_rules(before: State, after: State, edit tx: saved_state.Tx) {
  true_news = tx.keeps_rule(
    "news names who acted, and only its reader marks it as read",
    news_is_true(before, after, tx.user_id),
  )
  proved require true_news
}

// Anyone may add a notice in their own name. It may take an older one's place.
fn news_is_true(before: State, after: State, user_id: Str) -> Bool {
  after.notices.all_changes(before.notices, ((reader_id, _), old_notice, new_notice) => {
    becomes = new_notice else return true
    if becomes.actor_id == user_id and not becomes.is_read { return true }
    was = old_notice else return false
    reader_id == user_id and becomes == Notice { ..was, is_read: becomes.is_read }
  })
}
