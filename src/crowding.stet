// Finds where separate lines lie too close together to feel apart.
//
// A dot on the edge of a line is crowded if another dot is at most `gap` steps from it, straight or
// diagonal, and no path of dots joins the two within twice that distance. A join that's further off
// doesn't count, since nearly all the lines of a chart meet somewhere, such as at an axis.
import ./band { Band, inside_bits }
import ./regions { Run }
import ./suspects

// The fewest blank dots that keep two lines apart. The largest is about an inch.
pub type Gap = Int where 1 <= it <= max_gap
const max_gap = 10
const max_side = 4 * max_gap + 1

// The square around one dot, a word for each row, and the part of it that's joined to that dot.
type Window { dots: [u64; max_side] = [0; max_side], joined: [u64; max_side] = [0; max_side] }

// How many rows above and below a band the search looks at.
pub fn margin(gap: Gap) -> Size { 2 * gap }

pub fn find(rows: Band, gap: Gap) -> regions.BandRegions {
  require rows.margin >= margin(gap)

  var crowded = List<Run>(), window = Window {}
  for run in suspects.find(rows, gap, 8) {
    for x in run.left..=run.right {
      if window.is_crowded(rows, x, run.y, gap) {
        crowded.push(Run { y: run.y, left: x, right: x })
      }
    }
  }

  regions.group(crowded, rows.top, rows.bottom, gap)
}

fn Window.is_crowded(edit self, rows: Band, x: Int, y: Int, gap: Gap) -> Bool {
  radius = 2 * gap
  side = 2 * radius + 1
  for row in 0..side {
    word = rows.bytes.load_be64(rows.start(y - radius + row) + ((x - radius) >> 3))
    @dots[row] =
      ((word <<% ((x - radius) & 7)) & inside_bits(x - radius, rows.width)) >> (64 - side)
    @joined[row] = 0
  }

  @joined[radius] = u64(1) << radius
  while @has_separate_neighbor(gap) {
    if not @spread(side) { return true }
  }

  false
}

fn Window.has_separate_neighbor(self, gap: Gap) -> Bool {
  near_columns = ((u64(1) << (2 * gap + 1)) - 1) << gap
  var separate = u64(0)
  for row in gap..=3 * gap { separate |= @dots[row] & ~@joined[row] }
  separate & near_columns != 0
}

// Joins dots that touch a joined one, in a sweep down and a sweep up. Returns false if none did.
fn Window.spread(edit self, side: Int) -> Bool {
  var added = u64(0)
  for row in 1..side { added |= @join_row(row, row - 1) }
  for row in reverse 0..side - 1 { added |= @join_row(row, row + 1) }
  added != 0
}

// Returns the dots that it added.
inline fn Window.join_row(edit self, row: Int, neighbor: Int) -> u64 {
  seeds = @joined[row] | @joined[neighbor]
  added = (seeds | (seeds << 1) | (seeds >> 1)) & @dots[row] & ~@joined[row]
  @joined[row] |= added
  added
}
