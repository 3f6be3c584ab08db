// Tells each member what others have done with their posters, tips and shares.
import server/backend { Tx, User }
import ./access
import ./names
import ./state { Event, Notice, State }

pub data Item {
  key id: Text,
  event: Event,
  actor: Text,
  poster_id: Text,
  title: Text,
  at: Moment,
  is_read: Bool,
}

const max_notices_each = 100

// The newest comes first.
export query list(user: User, db: State) -> List<Item> {
  // Each item is from one of the user's own notices.
  claim succeeds and every item in result {
    db.notices.row((user.id, item.id)) is some(notice)
      and (item.event, item.poster_id, item.at) == (notice.event, notice.poster_id, notice.at)
      and item.actor == names.name_of(db, notice.actor_id)
      and item.is_read == notice.is_read
  }

  claim succeeds
    and every item in result { access.is_title_for(db, user, item.poster_id, item.title) }

  access.own_notices(db, user).map(((key, notice)) => {
    Notice { event, actor_id, poster_id, at, is_read } = notice
    title = access.title(db, user, poster_id)
    actor = names.name_of(db, actor_id)
    Item { id: key.1, event, actor, poster_id, title, at, is_read }
  })
}

export query unread_count(user: User, db: State) -> Int {
  claim succeeds
    and result == access.own_notices(db, user).count(((_, notice)) => not notice.is_read)

  access.own_notices(db, user).count(((_, notice)) => not notice.is_read)
}

// `newest_id` is the newest one that was shown, so any that have come since stay unread.
export mutation mark_read(user: User, edit db: State, newest_id: Text) {
  for key in db.notices.all().under(user.id).keys() {
    invariant every other: (Text, Text) {
      db.notices.row(other) == (old db).notices.row(other) or db.notices.row(other)?.is_read == true
    }

    if key.1 <= newest_id and db.notices.get(key) is some(notice) and not notice.is_read {
      db.notices.put(key, Notice { ..notice, is_read: true })
    }
  }
}

// Tells a member what the caller has done, unless they are the caller.
pub fn tell(edit db: State, edit tx: Tx, member_id: Str, poster_id: Str, event: Event) {
  if member_id == tx.user_id { return }
  notice = Notice { event, actor_id: tx.user_id, poster_id, at: tx.now }
  db.notices.insert((member_id, tx.new_id()), notice)

  if db.notices.count_under(member_id) > max_notices_each {
    db.notices.remove(key_to_drop(db, member_id))
  }
}

// What has been read goes first. After that it's the oldest from whoever has sent the most, so that
// one member can't push out news of the others.
fn key_to_drop(db: State, member_id: Str) -> (Text, Text) {
  oldest_first = db.notices.all().under(member_id).to_list()
  var counts = Map<Text, Int>()
  for (_, notice) in oldest_first { counts.get_or_insert(notice.actor_id, 0) += 1 }

  most = counts.values().max()
  for (key, notice) in oldest_first {
    if notice.is_read or counts.get(notice.actor_id) == most { return key }
  }

  panic("someone has sent the most")
}

pub fn tell_tipsters(edit db: State, edit tx: Tx, poster_id: Str, event_for: fn(Str) -> Event) {
  for member_id in Set.of(db.tips_of(poster_id).map(tip => tip.author_id)) {
    tell(edit db, edit tx, member_id, poster_id, event_for(member_id))
  }
}
