// Where the map's pins and strings go.
//
// Pins are on a grid, each to the right of all that its tip builds on. The string from the tip that
// it's listed under follows the rows, which `threads.threaded` keeps clear. Any other string is a
// detour, which keeps to lanes between the columns and the rows. Those move apart to make room.
// Where strings cross, the level one passes under the other.
import ./threads { Threaded }

// These are in pixels.
const column_width = 96
const row_height = 62
const margin = 30
const lane_height = 8
const lane_width = 16  // This leaves room for a gap on each side of an upright.
const bridge_foot = 6  // As far as that gap reaches, in styles/trails.css.

pub data Point { x: Int, y: Int }

// A string to a tip's pin from one that it builds on, or to the winner's from one that's credited.
// The poster counts as tip 0.
pub data Strand { from: Int, to: Int, is_credit: Bool = false, points: List<Point> }

// `pins` is by number, beginning with the poster's own.
pub data MapLayout { pins: List<Point>, strands: List<Strand>, width: Int, height: Int }

data Cell { column: Int, row: Int }
data Detour { from: Int, to: Int, is_credit: Bool = false }

// `credits` has each credited tip's number, with the winner's.
pub fn lay_out(places: [Threaded], parents: [List<Int>], credits: [(Int, Int)]) -> MapLayout {
  var cells = List.filled(places.size + 1, Cell { column: 0, row: 0 }), detours = List<Detour>()
  for place in places {
    cells[place.number] = Cell { column: place.column, row: place.row }
    for from in parents[place.number - 1] {
      if from != place.under { detours.push(Detour { from, to: place.number }) }
    }
  }

  for (from, to) in credits { detours.push(Detour { from, to, is_credit: true }) }

  // A detour goes up or down just right of its first pin, and then across just above its last.
  // Only those that leave the same pin share a lane, so no string seems to join the wrong two.
  // A credit never does, or the other string would fill in its dashes.
  var uprights = Map<(Int, Bool), Stretch>(), crossbars = Map<Detour, Stretch>()
  for detour in detours {
    (from, to) = (cells[detour.from], cells[detour.to])
    source = (detour.from, detour.is_credit)
    uprights.get_or_insert(source, Stretch.at(from.column, 2 * from.row)).reach(2 * to.row - 1)
    crossbars.get_or_insert(detour, Stretch.at(to.row, 2 * to.column)).reach(2 * from.column + 1)
  }

  (upright_lanes, right_of_column) = share_out_lanes(uprights, cells.size)
  (crossbar_lanes, above_row) = share_out_lanes(crossbars, cells.size)
  var xs: List<Int> = [margin], ys: List<Int> = [margin + above_row[0] * lane_height]
  for i in 1..cells.size {
    xs.push(xs[i - 1] + column_width + right_of_column[i - 1] * lane_width)
    ys.push(ys[i - 1] + row_height + above_row[i] * lane_height)
  }

  pins = cells.map(cell => Point { x: xs[cell.column], y: ys[cell.row] })
  var strands = places.map(place => Strand {
    from: place.under,
    to: place.number,
    points: along_rows(pins[place.under], pins[place.number]),
  })

  for detour in detours {
    Detour { from, to, is_credit } = detour
    upright = upright_lanes.get((from, is_credit)) else panic("each detour has an upright")
    crossbar = crossbar_lanes.get(detour) else panic("each detour has a crossbar")
    points = along_lanes(pins[from], pins[to], upright, crossbar)
    strands.push(Strand { from, to, is_credit, points })
  }

  corners = strands.flat_map(strand => strand.points)
  width = (corners.map(point => point.x).max() else margin) + column_width / 2
  height = (corners.map(point => point.y).max() else margin) + row_height * 3 / 4
  MapLayout { pins, strands, width, height }
}

fn along_rows(from: Point, to: Point) -> List<Point> {
  fork = from.x + column_width / 2
  [from, Point { x: fork, y: from.y }, Point { x: fork, y: to.y }, to]
}

// It leaves and arrives at a slant, above the strings that follow the rows.
fn along_lanes(from: Point, to: Point, upright: Int, crossbar: Int) -> List<Point> {
  x = from.x + column_width / 2 + (upright + 1) * lane_width
  y = to.y - 26 - crossbar * lane_height
  [
    from,
    Point { x: from.x + 28, y: from.y - 14 },
    Point { x, y: from.y - 14 },
    Point { x, y },
    Point { x: if x < to.x { to.x - 18 } else { to.x + 18 }, y },
    to,
  ]
}

// The parts of a string that may pass over another, which are its upright and the slant that it
// arrives by. Each has a foot on the level pieces beside it, so that its own corners and forks have
// no gaps.
pub fn Strand.bridges(self) -> List<List<Point>> {
  match @points {
    [from, top, bottom, to] => [[foot(top, from), top, bottom, foot(bottom, to)]]
    [_, start, top, bottom, turn, to] => [
      [foot(top, start), top, bottom, foot(bottom, turn)],
      [foot(turn, bottom), turn, to],
    ]
    else => panic("a string follows either the rows or the lanes")
  }
}

fn foot(corner: Point, toward: Point) -> Point {
  Point { ..corner, x: corner.x + if toward.x < corner.x { -bridge_foot } else { bridge_foot } }
}

// The part of a gap between two columns, or two rows, that a string takes up. Along the gap, pins
// are at even positions, and the gaps that cross it at odd ones.
data Stretch { gap: Int, low: Int, high: Int }

fn Stretch.at(gap: Int, position: Int) -> Stretch { Stretch { gap, low: position, high: position } }

fn Stretch.reach(edit self, position: Int) {
  @low = min(@low, position)
  @high = max(@high, position)
}

// Gives each stretch the first lane that's free. Also returns how many lanes each gap then has.
fn share_out_lanes<K: Key + Copy + Owned>(
  stretches: Map<K, Stretch>,
  gap_count: Size,
) -> (Map<K, Int>, List<Int>) {
  var lanes = Map<K, Int>(), taken_up_to = List.filled(gap_count, List<Int>())
  for (key, stretch) in stretches.map((k, v) => (k, v)).sorted_by(it => it.1.low) {
    edit ends = taken_up_to[stretch.gap]
    lane = ends.find_where(end => end < stretch.low) else ends.size
    if lane == ends.size { ends.push(stretch.high) } else { ends[lane] = stretch.high }
    lanes[key] = lane
  }

  (lanes, taken_up_to.map(ends => Int(ends.size)))
}
