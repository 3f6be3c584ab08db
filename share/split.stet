// How a reward is shared. The server uses this to settle a poster, and the page to show what a
// trail would pay.
import ./money { Reward, Usd }

pub data Share { key person_id: Text, amount: Usd }

// `tipsters` has the author of each tip on a trail, ending with the tip that worked. The shares are
// in the order in which those people joined the trail.
pub fn split(reward: Reward, tipsters: [Text]) -> List<Share> {
  require not tipsters.is_empty()

  // Everyone on the trail gets exactly one share, and nobody else gets any.
  claim every tipster in tipsters {
    any share in result { share.person_id == tipster }
  }

  claim every share in result { tipsters.has(share.person_id) }
  claim every i in 0..result.size {
    every j in 0..i { result[i].person_id != result[j].person_id }
  }

  // The shares are equal, apart from the leftover cents, which go to the last tipster.
  claim every share in result {
    if share.person_id == tipsters[tipsters.size - 1] {
      share.amount.units == reward.units / result.size + reward.units % result.size
    } else {
      share.amount.units == reward.units / result.size
    }
  }

  // The seeker never owes a cent more or less than they offered, and no tipster owes anything.
  claim result.sum(share => share.amount.units) == reward.units
  claim every share in result { share.amount >= 0 }

  people = distinct(tipsters)
  last = tipsters[tipsters.size - 1]
  (equal_part, leftover) = (reward.units / people.size, reward.units % people.size)

  var shares = List<Share>()
  for person_id in people {
    cents = if person_id == last { equal_part + leftover } else { equal_part }
    shares.push(Share { person_id, amount: Usd.units(cents) })
  }

  shares
}

fn distinct(ids: [Text]) -> List<Text> {
  claim every id in ids { result.has(id) }
  claim every id in result { ids.has(id) }
  claim every i in 0..result.size {
    every j in 0..i { result[i] != result[j] }
  }

  var found = List<Text>()
  for id in ids {
    if not found.has(id) { found.push(id) }
  }

  found
}
