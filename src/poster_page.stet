// All that a poster's own screen shows.
import server/backend { User }
import ../share/details { Details }
import ../share/lead { Lead, Reply }
import ../share/money { Usd }
import ./access { Standing, TipAction }
import ./names
import ./records { SeekerRecord }
import ./state { Find, Payment, Poster, Stage, State }

pub data ShownTip {
  key number: Int,
  parents: List<Int>,
  author_id: Text,
  author: Text,
  lead: Lead?,
  reply: Reply?,
  is_reply_outdated: Bool,
  standing: Standing,
  posted_at: Moment,
  edited_at: Moment?,
  tips_at_edit: Int?,
  actions: List<TipAction>,  // What this user may do with it.
}

// `payment` is none for a share that's only being previewed.
pub data ShownShare { key person_id: Text, name: Text, amount: Usd, payment: Payment? = none }

pub data ShownFind {
  tip: Int,
  credits: List<Int>,
  shares: List<ShownShare>,
  thanks: Text,
  found_at: Moment,
}

pub data PosterPage {
  key id: Text,
  details: Details,
  photo_version: Text?,
  stage: Stage,
  seeker: Text,
  record: SeekerRecord,
  posted_at: Moment,
  edited_at: Moment?,
  edit_to_undo: Text?,   // Its id. Not even the seeker is sent what it replaced.
  tips: List<ShownTip>,  // In order of number.
  find: ShownFind?,
  user_id: Text,
  user_name: Text,
  is_mine: Bool,
  is_tip_hider: Bool,  // Whether this user has ever hidden a tip here.
  may_add_tip: Bool,
  may_manage: Bool,
  may_reopen: Bool,
  may_moderate: Bool,
}

export query get(user: User, db: State, id: Text) -> PosterPage {
  claim succeeds == (db.posters.row(id) is some(saved) and access.is_visible(user, saved))
  claim if succeeds { db.posters.row(id)?.details == result.details }
  claim if succeeds { result.tips.size == db.tips.count_in(:under(id)) }

  // Only its seeker is offered an undo, just while it's open and shown, and it's of the last edit.
  claim if succeeds and db.posters.row(id) is some(saved) {
    result.edit_to_undo
      == if saved.seeker_id == user.id and saved.status is :open and not saved.is_hidden {
        db.last_edits.row(id)?.id
      } else {
        none
      }
  }

  // The page draws the trail and what's owed from these, so they have to be the saved ones.
  claim if succeeds {
    every i in 0..result.tips.size {
      db.tips.row((id, i + 1)) is some(saved)
        and result.tips[i].number == i + 1
        and result.tips[i].parents == saved.parents
        and result.tips[i].author_id == saved.author_id
    }
  }

  // A reply always comes with its mark, if it has one.
  claim if succeeds {
    every i in 0..result.tips.size {
      if result.tips[i].reply is not none {
        db.tips.row((id, i + 1))?.is_reply_outdated() == result.tips[i].is_reply_outdated
      }
    }
  }

  claim if succeeds and db.posters.row(id)?.status is some(:found(saved)) {
    result.find is some(shown) and is_same_find(shown, saved)
  }

  poster = access.poster(db, user, id, :read)
  PosterPage {
    id,
    details: poster.details,
    photo_version: poster.photo?.version,
    stage: poster.stage(db),
    seeker: names.name_of(db, poster.seeker_id),
    record: records.of_seeker(db, poster.seeker_id),
    posted_at: poster.posted_at,
    edited_at: poster.edited_at,
    edit_to_undo: access.edit_to_undo(db, user, id, poster),
    tips: shown_tips(db, user, poster, id),
    find: poster.find().map(find => shown_find(db, id, find)),
    user_id: user.id,
    user_name: names.name_of(db, user.id),
    is_mine: access.is_seeker(user, poster),
    is_tip_hider: access.is_tip_hider(db, user, id),
    may_add_tip: access.may(db, user, id, poster, :add_tip),
    may_manage: access.may(db, user, id, poster, :manage),
    may_reopen: access.may(db, user, id, poster, :reopen),
    may_moderate: access.may(db, user, id, poster, :moderate),
  }
}

spec fn is_same_find(shown: ShownFind, saved: Find) -> Bool {
  if shown.tip != saved.tip or shown.credits != saved.credits { return false }
  if shown.shares.size != saved.shares.size { return false }
  every i in 0..saved.shares.size {
    shown.shares[i].person_id == saved.shares[i].person_id
      and shown.shares[i].amount == saved.shares[i].amount
  }
}

fn shown_tips(db: State, user: User, poster: Poster, id: Str) -> List<ShownTip> {
  numbers = List.filled_by(db.tips.count_under(id), i => i + 1)
  numbers.map(number => shown_tip(db, user, poster, id, number))
}

fn shown_tip(db: State, user: User, poster: Poster, id: Str, number: Int) -> ShownTip {
  tip = db.numbered_tip(id, number)
  standing = access.standing(db, id, number, tip)
  may_read = access.may_read_tip(user, poster, tip)
  ShownTip {
    number,
    parents: tip.parents,
    author_id: tip.author_id,
    author: names.name_of(db, tip.author_id),
    lead: if may_read { tip.lead } else { none },
    reply: if may_read { tip.reply } else { none },
    is_reply_outdated: may_read and tip.is_reply_outdated(),
    standing,
    posted_at: tip.posted_at,
    edited_at: tip.edited_at,
    tips_at_edit: tip.tips_at_edit,
    actions: access.tip_actions(db, user, id, poster, tip.author_id, standing),
  }
}

fn shown_find(db: State, id: Str, find: Find) -> ShownFind {
  shares = find.shares.map(share => ShownShare {
    person_id: share.person_id,
    name: names.name_of(db, share.person_id),
    amount: share.amount,
    payment: db.payment_of(id, share.person_id),
  })

  ShownFind {
    tip: find.tip,
    credits: find.credits,
    shares,
    thanks: find.thanks,
    found_at: find.found_at,
  }
}
