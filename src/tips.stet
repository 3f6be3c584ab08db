// Adding, editing, retracting and replying to tips.
import calls { Edit, Seen }
import server/backend { Tx, User }
import ../share/lead { Lead, Reply }
import ../share/money { Reward }
import ../share/trail { are_different, max_parents }
import ./access
import ./news
import ./seen_tips { Quote, Revision, are_as_seen, check_unedited }
import ./state { State, Tip }

// Returns the new tip's number. The reward can be lowered until the first tip arrives, so
// `offered` is the one that the tipster was shown.
export mutation add(
  user: User,
  edit db: State,
  edit tx: Tx,
  id: Text,
  offered: Reward,
  building_on: List<Revision>,
  lead: Lead,
) -> Int {
  // The rules would let it build on any earlier tips or none, which changes who is paid.
  claim if succeeds {
    db.tips.row((id, result)) is some(added)
      and added.parents == building_on.map(seen => seen.number)
      and added.lead == lead
  }

  // Nobody is saved as building on words that they haven't seen.
  claim if succeeds { are_as_seen(old db, id, building_on) }

  poster = access.poster(db, user, id, :add_tip)
  access.check_room_for_tip(db, user, id)
  if poster.details.reward < offered {
    fail calls.invalid(
      "The reward has just been lowered to ${poster.details.reward}, so your tip wasn't sent."
    ).with_code("reward_lowered")
  }

  parents = building_on.map(seen => seen.number)
  if parents.size > max_parents or not are_different(parents) {
    fail calls.invalid("A tip can build on up to {max_parents} different tips.")
  }

  number = db.tips.count_under(id) + 1
  var authors = Set<Text>()
  for parent in parents {
    // A refusal only says which tip it's about if there are several that it could be.
    earlier = if parents.size == 1 {
      access.tip(db, user, id, parent, :build_on)
    } else {
      access.one_of_tips(db, user, id, parent, :build_on)
    }

    if parent >= number { panic("tips are numbered from 1, with no gaps") }
    _ = authors.add(earlier.author_id)
  }

  check_unedited(db, id, building_on, :choosing)

  db.tips.insert((id, number), Tip { author_id: user.id, parents, lead, posted_at: tx.now })
  for author_id in authors {
    news.tell(edit db, edit tx, author_id, id, :built_on(number))
  }

  news.tell(edit db, edit tx, poster.seeker_id, id, :tipped(number))
  number
}

export mutation update(
  user: User,
  edit db: State,
  edit tx: Tx,
  id: Text,
  number: Int,
  change: Edit<Lead>,
) -> Lead {
  saved = access.tip(db, user, id, number, :change)
  lead = change.over(saved.lead else panic("a retracted tip can't be changed"))
  if saved.lead != lead {
    db.tips.put((id, number), Tip {
      ..saved,
      lead,
      edited_at: tx.now,
      tips_at_edit: db.tips.count_under(id),
      has_reply_since_edit: false,
    })

    if saved.reply is not none and not saved.is_reply_outdated() {
      poster = access.poster(db, user, id, :read)
      news.tell(edit db, edit tx, poster.seeker_id, id, :edited_after_reply(number))
    }
  }

  lead
}

export mutation retract(user: User, edit db: State, id: Text, seen: Seen<Quote>) {
  number = seen.value.number
  saved = access.tip(db, user, id, number, :change)
  seen.check_unchanged(Quote { number, lead: saved.lead })
  db.tips.put((id, number), Tip { ..saved, lead: none })
}

export mutation reply(
  user: User,
  edit db: State,
  edit tx: Tx,
  id: Text,
  seen: Revision,
  change: Edit<Reply>,
) -> Reply {
  // The rules would let the seeker reply to words that they haven't seen.
  claim if succeeds {
    db.tips.row((id, seen.number)) is some(replied)
      and replied.lead == seen.lead
      and replied.edited_at == seen.edited_at
      and replied.reply == result
      and not replied.is_reply_outdated()
  }

  number = seen.number
  saved = access.tip(db, user, id, number, :judge)
  check_unedited(db, id, [seen], :replying)

  answer = change.over(saved.reply else Reply {})
  db.tips.put((id, number), Tip { ..saved, reply: answer, has_reply_since_edit: true })
  if saved.reply != answer {
    news.tell(edit db, edit tx, saved.author_id, id, :replied(number))
  }

  answer
}
