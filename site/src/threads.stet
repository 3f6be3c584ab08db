// Arranges a poster's tips by what builds on what. `tips` is always all of them, in order of
// number.
import ../../share/trail { trail_to }
import ../../src/poster_page { ShownTip }

// `depth` is how many tips lead up to this one.
pub data Threaded { key number: Int, depth: Int }

// Puts each tip just ahead of all that has grown from it, with older branches first.
pub fn threaded(parents: [Int?]) -> List<Threaded> {
  trails = List.filled_by(parents.size, i => trail_to(i + 1, parents))
  trails.sorted().map(trail => Threaded { number: trail[trail.size - 1], depth: trail.size - 1 })
}

pub fn parents_of(tips: [ShownTip]) -> List<Int?> { tips.map(tip => tip.parent) }

test "a late tip is listed under the one that it builds on" {
  places = threaded([none, none, 1, 1, 3]).map(it => (it.number, it.depth))
  expect places == [(1, 0), (3, 1), (5, 2), (4, 1), (2, 0)]
}
