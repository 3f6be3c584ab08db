// Arranges a poster's tips by what builds on what. `tips` is always all of them, in order of
// number.
import ../../share/split { split }
import ../../share/trail { trail_to }
import ../../src/poster_page { PosterPage, ShownShare, ShownTip }

// `depth` is how many tips lead up to this one.
pub data Threaded { key number: Int, depth: Int }

// Puts each tip just ahead of all that has grown from it, with older branches first.
pub fn threaded(parents: [Int?]) -> List<Threaded> {
  trails = List.filled_by(parents.size, i => trail_to(i + 1, parents))
  trails.sorted().map(trail => Threaded { number: trail[trail.size - 1], depth: trail.size - 1 })
}

pub fn parents_of(tips: [ShownTip]) -> List<Int?> { tips.map(tip => tip.parent) }

// The tips from the start of a trail to tip `last`.
pub fn trail(tips: [ShownTip], last: Int) -> List<ShownTip> {
  trail_to(last, parents_of(tips)).map(number => tips[number - 1])
}

pub fn shares_if_marked(poster: PosterPage, last: Int) -> List<ShownShare> {
  steps = trail(poster.tips, last)
  names = Map.of(steps, tip => (tip.author_id, tip.author))
  split(poster.details.reward, steps.map(tip => tip.author_id)).map(share => ShownShare {
    person_id: share.person_id,
    name: names.get(share.person_id) else panic("each share is for someone on the trail"),
    amount: share.amount,
  })
}

test "a late tip is listed under the one that it builds on" {
  places = threaded([none, none, 1, 1, 3]).map(it => (it.number, it.depth))
  expect places == [(1, 0), (3, 1), (5, 2), (4, 1), (2, 0)]
}
