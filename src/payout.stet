// Who is paid what if a saved tip wins. share/trail.stet finds the trail, and share/split.stet
// splits the reward.
import ../share/money { Reward }
import ../share/split { Share, split }
import ../share/trail { trail_to }
import ./state { Tip }

// The numbers of the tips that would be paid if tip `last` won, out of all of a poster's tips.
pub fn trail_among(tips: [Tip], last: Int, credits: [Int]) -> List<Int> {
  trail_to(last, credits, tips.map(tip => tip.parents))
}

// Splits a reward among the authors of that trail.
pub fn shares_along(tips: [Tip], last: Int, credits: [Int], reward: Reward) -> List<Share> {
  require 1 <= last <= tips.size
  require credits.all(credit => 1 <= credit <= tips.size)

  // A rule and a mutation both call this, so only these claims would notice a mistake in it.
  spec trail = trail_to(last, credits, tips.map(tip => tip.parents))
  claim every step in trail {
    any share in result { share.person_id == tips[step - 1].author_id }
  }

  claim every share in result {
    any step in trail { share.person_id == tips[step - 1].author_id }
  }

  // Nobody is paid twice, however many of the tips are theirs.
  claim every i in 0..result.size {
    every j in 0..i { result[i].person_id != result[j].person_id }
  }

  claim result.sum(share => share.amount.units) == reward.units
  claim every share in result {
    if share.person_id == tips[last - 1].author_id {
      share.amount.units == reward.units / result.size + reward.units % result.size
    } else {
      share.amount.units == reward.units / result.size
    }
  }

  numbers = trail_among(tips, last, credits)
  split(reward, numbers.map(number => tips[number - 1].author_id))
}
