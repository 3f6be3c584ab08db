// Members' track records, as seekers and as finders. Hidden posters don't count, so that staff can
// undo a sham find.
import fields
import server/backend { User }
import ../share/money { Usd }
import ./names
import ./state { State }

// This lets a tipster judge whether a seeker is likely to pay. `called_off` counts only searches
// that had tips, and a share is paid once its payee says so.
pub data SeekerRecord { found: Int = 0, called_off: Int = 0, shares: Int = 0, paid: Int = 0 }

pub fn of_seeker(db: State, seeker_id: Str) -> SeekerRecord {
  // privacy.stet can't follow tips that are read in a loop, so this counts them afterwards.
  (record, called_off_ids) = past_searches(db, seeker_id)
  tip_counts = called_off_ids.map(id => db.tips.count_under(id))
  SeekerRecord { ..record, called_off: tip_counts.count(count => count > 0) }
}

// Returns the record of a seeker's finds, and the ids of the posters that they've called off.
fn past_searches(db: State, seeker_id: Str) -> (SeekerRecord, List<Text>) {
  var record = SeekerRecord {}, called_off_ids = List<Text>()
  for row in db.posters.all_with_key(it => it.party, seeker_id) {
    (id, poster) = (row.key(), row.value())
    if poster.seeker_id != seeker_id or poster.is_hidden { continue }
    match poster.status {
      :found(find) => {
        record.found += 1
        record.shares += find.shares.size
        record.paid += find.shares.count(share => db.payment_of(id, share.person_id) is :received)
      }
      :called_off => called_off_ids.push(id)
      :open => {}
    }
  }

  (record, called_off_ids)
}

// `trails` counts the winning trails that they were on.
pub data Finder { id: Text, name: Text, trails: Int = 0, earned: Usd = 0 }

pub Finder is fields.Fields

const max_finders = 25

export query top_finders(_: User, db: State) -> List<Finder> {
  var finders = Map<Text, Finder>()
  for row in db.posters.all() {
    poster = row.value()
    if poster.is_hidden { continue }
    for share in poster.shares() {
      id = share.person_id
      edit finder = finders.get_or_insert(id, Finder { id, name: names.name_of(db, id) })
      finder.trails += 1
      finder.earned += share.amount
    }
  }

  finders.values().sorted_by(it => (-it.trails, -it.earned.units)).first_items(max_finders).list()
}
