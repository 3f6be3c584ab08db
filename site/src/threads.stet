// Arranges a poster's tips by what builds on what. `tips` is always all of them, in order of
// number.
import ../../share/credit { Timing, came_in_time }
import ../../share/split { split }
import ../../share/trail { trail_to }
import ../../src/poster_page { PosterPage, ShownShare, ShownTip }

// A tip is listed `under` the highest-numbered one that it builds on, or under 0 if it's fresh, and
// `depth` is how many tips it's listed under in all.
pub data Listed { key number: Int, under: Int, depth: Int }

// Puts each tip just ahead of all that's listed under it, with older branches first.
pub fn in_list_order(parents: [List<Int>]) -> List<Listed> {
  var branches = List.filled(parents.size + 1, List<Int>())
  for i, numbers in parents { branches[numbers.max() else 0].push(i + 1) }

  var listed = List<Listed>()
  var waiting = branches[0].reversed().map(number => (number, 0))
  while waiting.pop() is some((number, depth)) {
    listed.push(Listed { number, under: parents[number - 1].max() else 0, depth })
    for branch in reverse branches[number] { waiting.push((branch, depth + 1)) }
  }

  listed
}

// For each tip, in order of number, this counts the tips on its longest way back to the poster.
pub fn longest_ways_back(parents: [List<Int>]) -> List<Int> {
  var lengths = List<Int>()
  for numbers in parents {
    lengths.push((numbers.map(number => lengths[number - 1]).max() else 0) + 1)
  }

  lengths
}

pub fn is_in_play(tip: ShownTip) -> Bool { tip.standing is :loose_end | :built_on }

// Returns the tip that was picked, or else the one with the longest trail, out of those that could
// still be marked. `lengths` is from `longest_ways_back`.
pub fn tip_to_preview(tips: [ShownTip], lengths: [Int], picked: Int?) -> Int? {
  candidates = tips.filter_map(tip => if is_in_play(tip) { some(tip.number) } else { none })
  candidates.max_by(number => (picked == number, lengths[number - 1], number))
}

pub fn parents_of(tips: [ShownTip]) -> List<List<Int>> { tips.map(tip => tip.parents) }

// The tips that are paid if tip `last` wins, with that one at the end.
pub fn trail(tips: [ShownTip], last: Int, credits: [Int]) -> List<ShownTip> {
  trail_to(last, credits, parents_of(tips)).map(number => tips[number - 1])
}

// The numbers of the tips that the seeker may credit when marking tip `winner`.
pub fn creditable(tips: [ShownTip], winner: Int) -> List<Int> {
  own_trail = Set.of(trail_to(winner, [], parents_of(tips)))
  tips
    .filter(tip => {
      is_in_play(tip)
        and not own_trail.has(tip.number)
        and came_in_time(timing_of(tip), timing_of(tips[winner - 1]))
    })
    .map(tip => tip.number)
}

fn timing_of(tip: ShownTip) -> Timing {
  ShownTip { number, posted_at, edited_at, tips_at_edit, .. } = tip
  Timing { number, posted_at, edited_at, tips_at_edit }
}

pub fn shares_if_marked(poster: PosterPage, last: Int, credits: [Int]) -> List<ShownShare> {
  shares_among(poster, trail(poster.tips, last, credits).map(tip => (tip.author_id, tip.author)))
}

// The shares if the user added a tip that builds on `parents`, and it worked.
pub fn shares_if_added(poster: PosterPage, parents: List<Int>) -> List<ShownShare> {
  authors =
    poster.tips.map(tip => (tip.author_id, tip.author)) + [(poster.user_id, poster.user_name)]
  numbers = trail_to(authors.size, [], parents_of(poster.tips) + [parents])
  shares_among(poster, numbers.map(number => authors[number - 1]))
}

// `authors` has the id and the name of the author of each tip on a trail.
fn shares_among(poster: PosterPage, authors: [(Text, Text)]) -> List<ShownShare> {
  names = Map.of(authors, author => author)
  split(poster.details.reward, authors.map(author => author.0)).map(share => ShownShare {
    person_id: share.person_id,
    name: names.get(share.person_id) else panic("each share is for someone on the trail"),
    amount: share.amount,
  })
}

test "a late tip is listed under the one that it builds on" {
  listed = in_list_order([[], [], [1], [1], [3]]).map(it => (it.number, it.depth))
  expect listed == [(1, 0), (3, 1), (5, 2), (4, 1), (2, 0)]
}

test "a tip that joins trails is listed once, under the highest-numbered tip that it builds on" {
  listed = in_list_order([[], [1], [1], [], [2, 4, 3], [1, 3]]).map(it => (it.number, it.depth))
  expect listed == [(1, 0), (2, 1), (3, 1), (6, 2), (4, 0), (5, 1)]
}
