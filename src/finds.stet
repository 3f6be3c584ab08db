// Marking the tip that worked, which closes a poster and settles what its seeker owes.
import calls { Seen }
import server/backend { Tx, User }
import ../share/lead { Note }
import ../share/money { Reward }
import ./access
import ./news
import ./state { Find, Poster, State }
import ./tips { Quote }

// What the seeker saw when they decided. The shares follow from this, since the rest of the trail
// has been built on, and so can't have changed.
pub data Choice { tip: Quote, reward: Reward }

export mutation mark(
  user: User,
  edit db: State,
  edit tx: Tx,
  id: Text,
  seen: Seen<Choice>,
  thanks: Note,
) {
  // The rules would accept a fair split along any trail. This says that it's the one they chose.
  claim if succeeds {
    db.posters.row(id) is some(saved)
      and saved.status is :found(settled)
      and settled.tip == seen.value.tip.number
  }

  number = seen.value.tip.number
  poster = access.poster(db, user, id, :manage)
  tip = access.tip(db, user, id, number, :judge)
  reward = poster.details.reward
  seen.check_unchanged(Choice { tip: Quote { number, lead: tip.lead }, reward })

  shares = state.shares_along(db.tips_of(id), number, reward)
  find = Find { tip: number, shares, thanks, found_at: tx.now }
  db.posters.put(id, Poster { ..poster, status: :found(find) })
  news.tell_tipsters(edit db, edit tx, id, tipster_id => {
    if shares.first_where(it => it.person_id == tipster_id) is some(share) {
      :won(share.amount)
    } else {
      :missed
    }
  })
}
