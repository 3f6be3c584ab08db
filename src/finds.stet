// Marking the tip that worked, which closes a poster and settles what its seeker owes.
import calls { Seen }
import server/backend { Tx, User }
import ../share/credit { came_in_time, max_credits }
import ../share/lead { Note }
import ../share/money { Reward }
import ../share/trail { are_different, trail_to }
import ./access
import ./news
import ./payout { shares_along, trail_among }
import ./seen_tips { Quote, Revision, are_as_seen, check_unedited }
import ./state { Find, Poster, State }

// What the seeker saw when they decided. The shares follow from this and their credits, since the
// rest of the trail has been built on, and so can't have changed.
pub data Choice { tip: Quote, reward: Reward }

export mutation mark(
  user: User,
  edit db: State,
  edit tx: Tx,
  id: Text,
  seen: Seen<Choice>,
  credited: List<Revision>,
  thanks: Note,
) {
  // The rules would accept a fair split along any trail. This says that it's the one they chose.
  claim if succeeds {
    db.posters.row(id) is some(saved)
      and saved.status is :found(settled)
      and settled.tip == seen.value.tip.number
      and settled.credits == credited.map(picked => picked.number)
      and saved.details.reward == seen.value.reward
  }

  claim if succeeds { are_as_seen(old db, id, credited) }

  // Nobody is paid for a tip that came after the winner's final words, even by way of a credit.
  claim if succeeds {
    has_no_latecomers(old db, id, seen.value.tip.number, credited.map(picked => picked.number))
  }

  number = seen.value.tip.number
  poster = access.poster(db, user, id, :manage)
  tip = access.tip(db, user, id, number, :judge)
  reward = poster.details.reward
  seen.check_unchanged(Choice { tip: Quote { number, lead: tip.lead }, reward })

  credits = credited.map(picked => picked.number)
  check_credits(db, user, id, number, credits)
  check_unedited(db, id, credited, :choosing)

  shares = shares_along(db.tips_of(id), number, credits, reward)
  find = Find { tip: number, credits, shares, thanks, found_at: tx.now }
  db.posters.put(id, Poster { ..poster, status: :found(find) })
  news.tell_tipsters(edit db, edit tx, id, tipster_id => {
    if shares.first_where(it => it.person_id == tipster_id) is some(share) {
      :won(share.amount)
    } else {
      :missed
    }
  })
}

// This leaves out a winner whose last edit was saved by an earlier release, with only its date.
spec fn has_no_latecomers(db: State, id: Str, last: Int, credits: [Int]) -> Bool {
  winner = db.tips.row((id, last)) else return false
  if winner.edited_at is not none and winner.tips_at_edit is none { return true }
  every number in trail_to(last, credits, db.tips_of(id).map(tip => tip.parents)) {
    number <= last or (winner.tips_at_edit is some(count) and number <= count)
  }
}

fn check_credits(db: State, user: User, id: Str, winner: Int, credits: [Int]) {
  if credits.size > max_credits or not are_different(credits) {
    fail calls.invalid("You can credit up to {max_credits} different tips.")
  }

  own_trail = trail_among(db.tips_of(id), winner, [])
  for number in credits {
    tip = access.one_of_tips(db, user, id, number, :judge)
    if own_trail.has(number) { fail calls.invalid("Tip {number} is already on the trail.") }
    if not came_in_time(tip.timing(number), db.numbered_tip(id, winner).timing(winner)) {
      fail calls.invalid(
        "Tip {number} came after tip {winner} got its final words, so it can't be credited."
      )
    }
  }
}
