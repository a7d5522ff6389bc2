// Finds where separate lines lie too close together to feel apart.
//
// A dot on the edge of a line is crowded if another dot is at most `gap` steps from it, straight or
// diagonal, and no path of dots joins the two within twice that distance. A join that's further off
// doesn't count, since nearly all the lines of a chart meet somewhere, such as at an axis.
import masks
import ./band { Band, load }
import ./flood { beside_unjoined }
import ./regions { Run }
import ./suspects

// The fewest blank dots that keep two lines apart. The largest is about an inch.
pub type Gap = Int where 1 <= it <= max_gap
pub const max_gap = 10

// How many rows above and below a band the search looks at.
pub fn margin(gap: Gap) -> Size { 2 * gap }

pub fn find(rows: Band, gap: Gap) -> regions.BandRegions {
  require rows.margin >= margin(gap)

  var crowded = List<Run>()
  _ = suspects.find(
    rows,
    gap,
    flood.max_run_length(gap),
    runs => add_crowded(rows, runs, gap, edit crowded),
  )
  regions.group(crowded, rows.top, rows.bottom, gap)
}

// Each step decides most of what the last one left in doubt. The final one takes single dots, for
// which the two areas are the same, so it's exact.
fn add_crowded(rows: Band, possible: [Run], gap: Gap, edit crowded: List<Run>) {
  var likely = List<Run>()
  add_marked(possible, beside_unjoined(rows, possible, gap, :common), edit likely)
  certain = beside_unjoined(rows, likely, gap, :combined)
  add_marked(likely, certain, edit crowded)
  doubtful = unmarked_dots(likely, certain)
  add_marked(doubtful, beside_unjoined(rows, doubtful, gap, :combined), edit crowded)
}

// Adds the part of each run from its first marked dot to its last, if it has any.
simd fn add_marked(runs: [Run], marks: [u8], edit found: List<Run>) {
  for first in 0..runs.size by 64 {
    block = load<64>(marks, first)
    var waiting = masks.bitmask_x64(k => block[k] != 0)
    while waiting != 0 {
      index = first + waiting.trailing_zeros()
      (Run { y, left, .. }, marked) = (runs[index], marks[index])
      found.push(Run {
        y,
        left: left + marked.leading_zeros(),
        right: left + 7 - marked.trailing_zeros(),
      })

      waiting &= waiting - 1
    }
  }
}

fn unmarked_dots(runs: [Run], marks: [u8]) -> List<Run> {
  require marks.size >= runs.size

  var dots = List<Run>()
  for index, run in runs {
    var rest = ~marks[index] & (u8(0xff) <<% (7 - (run.right - run.left)))
    while rest != 0 {
      x = run.left + 7 - rest.trailing_zeros()
      dots.push(Run { y: run.y, left: x, right: x })
      rest &= rest - 1
    }
  }

  dots
}
