// Adding, editing, retracting and replying to tips.
import calls { Edit, Seen }
import server/backend { Tx, User }
import ../share/lead { Lead, Reply }
import ../share/money { Reward }
import ./access
import ./news
import ./state { State, Tip }

// What someone relies on when they build on a tip, or mark it as the one that worked. Its author
// can edit it until then, so the page sends back what it showed.
pub data Quote { key number: Int, lead: Lead? }

// Returns the new tip's number. The reward can be lowered until the first tip arrives, so
// `offered` is the one that the tipster was shown.
export mutation add(
  user: User,
  edit db: State,
  edit tx: Tx,
  id: Text,
  offered: Reward,
  building_on: Seen<Quote?>,
  lead: Lead,
) -> Int {
  // The rules would let it build on any earlier tip or none, which changes who is paid.
  claim if succeeds {
    db.tips.row((id, result)) is some(added)
      and added.parents == if building_on.value is some(quote) { [quote.number] } else { [] }
      and added.lead == lead
  }

  poster = access.poster(db, user, id, :add_tip)
  access.check_room_for_tip(db, user, id)
  if poster.details.reward < offered {
    fail calls.invalid(
      "The reward has just been lowered to ${poster.details.reward}, so your tip wasn't sent."
    ).with_code("reward_lowered")
  }

  number = db.tips.count_under(id) + 1
  parent = building_on.value?.number
  if parent is some(earlier_number) {
    earlier = access.tip(db, user, id, earlier_number, :build_on)
    if earlier_number >= number { panic("tips are numbered from 1, with no gaps") }
    building_on.check_unchanged(
      Quote { number: earlier_number, lead: earlier.lead },
      "That tip has just been edited. Read it again before you build on it.",
    )
    news.tell(edit db, edit tx, earlier.author_id, id, :built_on(number))
  }

  parents: List<Int> = if parent is some(only) { [only] } else { [] }
  db.tips.insert((id, number), Tip { author_id: user.id, parents, lead, posted_at: tx.now })
  news.tell(edit db, edit tx, poster.seeker_id, id, :tipped(number))
  number
}

export mutation update(
  user: User,
  edit db: State,
  edit tx: Tx,
  id: Text,
  number: Int,
  change: Edit<Lead>,
) -> Lead {
  saved = access.tip(db, user, id, number, :change)
  lead = change.over(saved.lead else panic("a retracted tip can't be changed"))
  if saved.lead != lead {
    db.tips.put((id, number), Tip { ..saved, lead, edited_at: tx.now, has_reply_since_edit: false })
    if saved.reply is not none and not saved.is_reply_outdated() {
      poster = access.poster(db, user, id, :read)
      news.tell(edit db, edit tx, poster.seeker_id, id, :edited_after_reply(number))
    }
  }

  lead
}

export mutation retract(user: User, edit db: State, id: Text, seen: Seen<Quote>) {
  number = seen.value.number
  saved = access.tip(db, user, id, number, :change)
  seen.check_unchanged(Quote { number, lead: saved.lead })
  db.tips.put((id, number), Tip { ..saved, lead: none })
}

// A tip as it was when the seeker began their reply. The date tells of an edit that was undone.
pub data Revision { number: Int, lead: Lead?, edited_at: Moment? }

export mutation reply(
  user: User,
  edit db: State,
  edit tx: Tx,
  id: Text,
  seen: Revision,
  change: Edit<Reply>,
) -> Reply {
  // The rules would let the seeker reply to words that they haven't seen.
  claim if succeeds {
    db.tips.row((id, seen.number)) is some(replied)
      and replied.lead == seen.lead
      and replied.edited_at == seen.edited_at
      and replied.reply == result
      and not replied.is_reply_outdated()
  }

  number = seen.number
  saved = access.tip(db, user, id, number, :judge)
  if seen.lead != saved.lead or seen.edited_at != saved.edited_at {
    fail calls.invalid("That tip has just been edited. Read it again before you reply.")
      .with_code("tip_edited")
  }

  answer = change.over(saved.reply else Reply {})
  db.tips.put((id, number), Tip { ..saved, reply: answer, has_reply_since_edit: true })
  if saved.reply != answer {
    news.tell(edit db, edit tx, saved.author_id, id, :replied(number))
  }

  answer
}
