// Where the map's pins and strings go.
//
// Pins are on a grid, each to the right of all that its tip builds on. The string from the tip that
// it's listed under follows the rows, which `cells_of` keeps clear. Any other string is a detour,
// which keeps to lanes between the columns and the rows. Those move apart to make room. Where
// strings cross, the level one passes under the other.
import ./threads { Listed }

// These are in pixels.
const column_width = 96
const row_height = 62
const margin = 30
const lane_height = 8
const lane_width = 16  // This leaves room for a gap on each side of an upright.

pub data Point { x: Int, y: Int }

// A string to a tip's pin from one that it builds on, or to the winner's from one that's credited.
// The poster counts as tip 0. Its `bridges` are the parts that may pass over another string.
pub data Strand {
  from: Int,
  to: Int,
  is_credit: Bool = false,
  points: List<Point>,
  bridges: List<List<Point>>,
}

// `pins` is by number, beginning with the poster's own.
pub data MapLayout { pins: List<Point>, strands: List<Strand>, width: Int, height: Int }

// `credits` has each credited tip's number, with the winner's.
pub fn lay_out(listed: [Listed], parents: [List<Int>], credits: [(Int, Int)]) -> MapLayout {
  cells = cells_of(listed, parents)
  detours = detours_of(listed, parents, credits)
  lanes = lanes_for(detours, cells)
  pins = place_pins(cells, lanes)
  strands =
    listed.map(tip => along_rows(tip, pins)) + detours.map(it => along_lanes(it, pins, lanes))

  corners = strands.flat_map(strand => strand.points)
  width = (corners.map(point => point.x).max() else margin) + column_width / 2
  height = (corners.map(point => point.y).max() else margin) + row_height * 3 / 4
  MapLayout { pins, strands, width, height }
}

// ## Pins

data Cell { column: Int, row: Int }

// By number, beginning with the poster's own. The first tip under another stays in its row, and
// each later branch begins a new one.
fn cells_of(listed: [Listed], parents: [List<Int>]) -> List<Cell> {
  columns = threads.longest_ways_back(parents)
  var cells = List.filled(listed.size + 1, Cell { column: 0, row: 0 }), row = 0
  for i, tip in listed {
    if i > 0 and tip.depth <= listed[i - 1].depth { row += 1 }
    cells[tip.number] = Cell { column: columns[tip.number - 1], row }
  }

  cells
}

fn place_pins(cells: [Cell], lanes: Lanes) -> List<Point> {
  var xs: List<Int> = [margin], ys: List<Int> = [margin + lanes.above_row[0] * lane_height]
  for i in 1..cells.size {
    xs.push(xs[i - 1] + column_width + lanes.right_of_column[i - 1] * lane_width)
    ys.push(ys[i - 1] + row_height + lanes.above_row[i] * lane_height)
  }

  cells.map(cell => Point { x: xs[cell.column], y: ys[cell.row] })
}

// ## Lanes

// A detour goes up or down an upright just right of its first pin, and then along a crossbar just
// above its last.
data Detour { from: Int, to: Int, is_credit: Bool = false }

fn detours_of(listed: [Listed], parents: [List<Int>], credits: [(Int, Int)]) -> List<Detour> {
  var detours = List<Detour>()
  for tip in listed {
    for from in parents[tip.number - 1] {
      if from != tip.under { detours.push(Detour { from, to: tip.number }) }
    }
  }

  for (from, to) in credits { detours.push(Detour { from, to, is_credit: true }) }

  detours
}

// Only detours that leave the same pin share an upright, so no string seems to join the wrong two.
// A credit never does, or the other string would fill in its dashes.
data Source { pin: Int, is_credit: Bool }

fn Detour.source(self) -> Source { Source { pin: @from, is_credit: @is_credit } }

// The lane that each upright and crossbar is in, and how many lanes each gap has.
data Lanes {
  of_upright: Map<Source, Int>,
  of_crossbar: Map<Detour, Int>,
  right_of_column: List<Int>,
  above_row: List<Int>,
}

fn lanes_for(detours: [Detour], cells: [Cell]) -> Lanes {
  var uprights = Map<Source, Stretch>(), crossbars = Map<Detour, Stretch>()
  for detour in detours {
    (from, to, source) = (cells[detour.from], cells[detour.to], detour.source())
    uprights.get_or_insert(source, Stretch.at(from.column, 2 * from.row)).reach(2 * to.row - 1)
    crossbars.get_or_insert(detour, Stretch.at(to.row, 2 * to.column)).reach(2 * from.column + 1)
  }

  (of_upright, right_of_column) = share_out_lanes(uprights, cells.size)
  (of_crossbar, above_row) = share_out_lanes(crossbars, cells.size)
  Lanes { of_upright, of_crossbar, right_of_column, above_row }
}

// The part of a gap between two columns, or two rows, that a string takes up. Along the gap, pins
// are at even positions, and the gaps that cross it at odd ones.
data Stretch { gap: Int, low: Int, high: Int }

fn Stretch.at(gap: Int, position: Int) -> Stretch { Stretch { gap, low: position, high: position } }

fn Stretch.reach(edit self, position: Int) {
  @low = min(@low, position)
  @high = max(@high, position)
}

// Gives each stretch the first lane that's free. Also returns how many lanes each gap then has.
fn share_out_lanes<K: Key + Copy + Owned>(
  stretches: Map<K, Stretch>,
  gap_count: Size,
) -> (Map<K, Int>, List<Int>) {
  var lanes = Map<K, Int>(), taken_up_to = List.filled(gap_count, List<Int>())
  for (key, stretch) in stretches.map((k, v) => (k, v)).sorted_by(it => it.1.low) {
    edit ends = taken_up_to[stretch.gap]
    lane = ends.find_where(end => end < stretch.low) else ends.size
    if lane == ends.size { ends.push(stretch.high) } else { ends[lane] = stretch.high }
    lanes[key] = lane
  }

  (lanes, taken_up_to.map(ends => Int(ends.size)))
}

// ## Strings

// These are in pixels from the middle of a pin, which styles/trails.css draws 32 wide. A detour
// leaves and arrives at a slant, so that it's never taken for a string that follows the row.
const leaving_run = 28    // It levels out this far to the right, which is clear of the pin,
const leaving_rise = 14   // and this far up, which is between the row and its crossbars.
const crossbar_rise = 26  // The lowest crossbar passes this far above the pins of its row.
const arriving_run = 18   // It turns down toward its last pin this far to the side.

fn along_rows(tip: Listed, pins: [Point]) -> Strand {
  (start, end) = (pins[tip.under], pins[tip.number])
  fork = Point { x: start.x + column_width / 2, y: start.y }
  bend = Point { x: fork.x, y: end.y }
  Strand {
    from: tip.under,
    to: tip.number,
    points: [start, fork, bend, end],
    bridges: [[foot(fork, start), fork, bend, foot(bend, end)]],
  }
}

// Its bridges are its upright, and the slant that it arrives by.
fn along_lanes(detour: Detour, pins: [Point], lanes: Lanes) -> Strand {
  upright = lanes.of_upright.get(detour.source()) else panic("each detour has an upright")
  crossbar = lanes.of_crossbar.get(detour) else panic("each detour has a crossbar")
  (start, end) = (pins[detour.from], pins[detour.to])
  level = Point { x: start.x + leaving_run, y: start.y - leaving_rise }
  fork = Point { x: start.x + column_width / 2 + (upright + 1) * lane_width, y: level.y }
  bend = Point { x: fork.x, y: end.y - crossbar_rise - crossbar * lane_height }
  turn = Point { x: end.x + if bend.x < end.x { -arriving_run } else { arriving_run }, y: bend.y }
  Strand {
    from: detour.from,
    to: detour.to,
    is_credit: detour.is_credit,
    points: [start, level, fork, bend, turn, end],
    bridges: [[foot(fork, level), fork, bend, foot(bend, turn)], [foot(turn, bend), turn, end]],
  }
}

const bridge_foot = 6  // As far as the gap beside a bridge reaches, in styles/trails.css.

// A bridge has a foot on the level pieces beside it, so that its own corners and forks have no
// gaps.
fn foot(corner: Point, toward: Point) -> Point {
  Point { ..corner, x: corner.x + if toward.x < corner.x { -bridge_foot } else { bridge_foot } }
}
