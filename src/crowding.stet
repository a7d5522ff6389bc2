// Finds where separate lines lie too close together to feel apart.
//
// A dot on the edge of a line is crowded if another dot is at most `gap` steps from it, straight or
// diagonal, and no path of dots joins the two within twice that distance. A join that's further off
// doesn't count, since nearly all the lines of a chart meet somewhere, such as at an axis.
import ./band { Band }
import ./flood { beside_unjoined }
import ./regions { Run }
import ./suspects

// The fewest blank dots that keep two lines apart. The largest is about an inch.
pub type Gap = Int where 1 <= it <= max_gap
pub const max_gap = 10

// How many rows above and below a band the search looks at.
pub fn margin(gap: Gap) -> Size { 2 * gap }

// Each step decides most of what the last one left in doubt. The final one takes single dots, for
// which the two areas are the same, so it's exact.
pub fn find(rows: Band, gap: Gap) -> regions.BandRegions {
  require rows.margin >= margin(gap)

  possible = suspects.find(rows, gap, flood.max_run_length(gap))
  likely = trim(possible, beside_unjoined(rows, possible, gap, :common))
  certain = beside_unjoined(rows, likely, gap, :combined)
  doubtful = unmarked_dots(likely, certain)
  var crowded = trim(likely, certain)
  crowded.append(trim(doubtful, beside_unjoined(rows, doubtful, gap, :combined)))
  regions.group(crowded, rows.top, rows.bottom, gap)
}

// Cuts each run down to its first and last marked dots, and drops those that have none.
fn trim(take runs: List<Run>, marks: [u8]) -> List<Run> {
  require marks.size == runs.size

  var kept = 0
  for index, marked in marks {
    Run { y, left, .. } = runs[index]
    runs[kept] = Run {
      y,
      left: left + marked.leading_zeros(),
      right: left + 7 - marked.trailing_zeros(),
    }

    kept += Int(marked != 0)
  }

  runs.truncate(kept)
  runs
}

fn unmarked_dots(runs: [Run], marks: [u8]) -> List<Run> {
  require marks.size == runs.size

  var dots = List<Run>()
  for index, run in runs {
    var rest = ~marks[index] & (u8(0xff) <<% (7 - (run.right - run.left)))
    while rest != 0 {
      x = run.left + 7 - rest.trailing_zeros()
      dots.push(Run { y: run.y, left: x, right: x })
      rest &= rest - 1
    }
  }

  dots
}
