// Each pick is one of the earlier tips, counting back from the newest.
type Picks = List<u8> where it.size <= 3
type Tips = List<Picks> where it.size <= 30

fn parents_from(tips: Tips) -> List<List<Int>> {
  List.filled_by(tips.size, i => {
    if i == 0 { return [] }
    Set.of(tips[i].map(pick => i - Int(pick) % i)).keys()
  })
}

data Area { left: Int, top: Int, right: Int, bottom: Int }

// The smallest box around each straight piece of a string.
fn pieces(points: [Point]) -> List<Area> {
  List.filled_by(points.size - 1, i => {
    (a, b) = (points[i], points[i + 1])
    Area { left: min(a.x, b.x), top: min(a.y, b.y), right: max(a.x, b.x), bottom: max(a.y, b.y) }
  })
}

// A pin and the name below it, as styles/trails.css draws them.
fn pin_area(pin: Point) -> Area {
  Area { left: pin.x - 42, top: pin.y - 16, right: pin.x + 42, bottom: pin.y + 36 }
}

fn touch(a: Area, b: Area) -> Bool {
  a.left <= b.right and b.left <= a.right and a.top <= b.bottom and b.top <= a.bottom
}

fn run_together(a: Area, b: Area) -> Bool {
  are_level = a.top == a.bottom and b.top == b.bottom
  are_upright = a.left == a.right and b.left == b.right
  touch(a, b) and (are_level or are_upright)
}

fn Area.grown(self, extra: Int) -> Area {
  Area { left: @left - extra, top: @top - extra, right: @right + extra, bottom: @bottom + extra }
}

// Strings from different pins meet only at a pin, or else where one is on a bridge. The other has a
// gap there unless it's on a bridge too, so those are further apart than a gap and half a string.
fn expect_plain_crossings(layout: MapLayout) {
  lines = layout.strands.map(strand => pieces(strand.points))
  bridges = layout.strands.map(strand => strand.bridges.flat_map(points => pieces(points)))
  for i, strand in layout.strands {
    for j, other in layout.strands[..i] {
      if other.from == strand.from { continue }
      shared = [strand.from, strand.to].filter(end => end == other.from or end == other.to)
      pins = shared.map(end => pin_area(layout.pins[end]).grown(-16))
      for own in lines[i] {
        for theirs in lines[j] {
          if not touch(own, theirs) or pins.any(pin => touch(own, pin) and touch(theirs, pin)) {
            continue
          }

          expect bridges[i].has(own) or bridges[j].has(theirs)
        }
      }

      for own in bridges[i] {
        for theirs in bridges[j] {
          if pins.any(pin => touch(own, pin) or touch(theirs, pin)) { continue }
          expect not touch(own.grown(7), theirs)
        }
      }
    }
  }
}

fn expect_clear(layout: MapLayout) {
  expect_plain_crossings(layout)
  for number, pin in layout.pins {
    expect layout.pins[..number].all(other => not touch(pin_area(pin), pin_area(other)))
  }

  for strand in layout.strands {
    expect strand.points.first() == layout.pins[strand.from]
    expect strand.points.last() == layout.pins[strand.to]
    expect strand.points.all(it => 0 < it.x < layout.width and 0 < it.y < layout.height)
    own = pieces(strand.points)
    for number, pin in layout.pins {
      if number == strand.from or number == strand.to { continue }
      expect not own.any(piece => touch(piece, pin_area(pin)))
    }

    // A string may cross an unrelated one, but running along it would seem to join other pins.
    for other in layout.strands {
      if other.from == strand.from or other.from == strand.to or other.to == strand.from {
        continue
      }

      expect not pieces(other.points).any(theirs => own.any(piece => run_together(piece, theirs)))
    }
  }
}

test "each branch has a row of its own, and starts from its parent's" {
  parents: List<List<Int>> = [[], [], [1], [1], [2], [2]]
  listed = threads.in_list_order(parents)
  cells = cells_of(listed, parents)
  expect listed.map(it => (it.number, it.under, cells[it.number].row))
    == [(1, 0, 0), (3, 1, 0), (4, 1, 1), (2, 0, 2), (5, 2, 2), (6, 2, 3)]
}

test "a tip has a string from each that it builds on, clear of other pins and strings" (
  tips: Tips,
) {
  parents = parents_from(tips)
  layout = lay_out(threads.in_list_order(parents), parents, [])
  expect layout.pins.size == parents.size + 1
  for i, numbers in parents {
    tied_to = layout.strands.filter(strand => strand.to == i + 1).map(strand => strand.from)
    expect tied_to.sorted() == if numbers.is_empty() { [0] } else { numbers.sorted() }
    expect tied_to.all(from => layout.pins[from].x < layout.pins[i + 1].x)
  }

  expect_clear(layout)
}

test "a credit's string is clear too, wherever its two pins are" (
  tips: Tips,
  winner: u8,
  picks: Picks,
) {
  if tips.is_empty() { return }
  (parents, to) = (parents_from(tips), Int(winner) % tips.size + 1)
  numbers = Set.of(picks.map(pick => Int(pick) % tips.size + 1)).keys()
  credits = numbers.filter(from => from != to).map(from => (from, to))
  layout = lay_out(threads.in_list_order(parents), parents, credits)
  expect layout.strands.filter(it => it.is_credit).map(it => (it.from, it.to)) == credits
  expect_clear(layout)
}

test "200 tips that each build on the three before fit in one low row" {
  parents = List.filled_by(200, i => List.filled_by(min(i, 3), back => i - back))
  layout = lay_out(threads.in_list_order(parents), parents, [])
  expect layout.height < 120
  expect_clear(layout)
}
