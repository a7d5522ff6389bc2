// Finds where separate lines lie too close together to feel apart.
//
// A dot on the edge of a line is crowded if another dot is at most `gap` steps from it, straight or
// diagonal, and no path of dots joins the two within twice that distance. A join that's further off
// doesn't count, since nearly all the lines of a chart meet somewhere, such as at an axis. A wide
// gap can thus miss what a narrower one finds, so each of those is searched too.
part proofs/crowding

import masks
import ./band { Band, load }
import ./bitmap { Bitmap, has_bit, is_set, takes_lowest_bit }
import ./closeness { is_crowded, is_too_close }
import ./coverage { Coverage }
import ./flood { beside_unjoined }
import ./regions { Run, is_in_runs }
import ./suspects { has_all_crowded }

// The fewest blank dots that keep two lines apart. The largest is about an inch.
pub type Gap = Int where 1 <= it <= max_gap
pub const max_gap = 10

// How many rows above and below a band the search looks at.
pub fn margin(gap: Gap) -> Size { 2 * gap }

// Whether each dot that's too close, in the rows from `top` up to `bottom`, is in a region.
pub spec fn misses_none(
  found: regions.BandRegions,
  picture: Bitmap,
  top: Int,
  bottom: Int,
  gap: Gap,
) -> Bool {
  opaque
  every y in top..bottom {
    every x in 0..picture.width {
      if is_too_close(picture, x, y, gap) { regions.is_in_regions(found.regions, x, y) }
    }
  }
}

pub fn find(rows: Band, gap: Gap) -> regions.BandRegions {
  require rows.margin >= margin(gap)
  claim misses_none(result, rows.dots(), rows.top, rows.bottom, gap)

  regions.group(close_runs(rows, gap), rows.top, rows.bottom, gap)
}

// A dot may be found at every gap, so the repeats are dropped to save memory.
fn close_runs(rows: Band, gap: Gap) -> List<Run> {
  claim every narrower in 1..gap + 1 { has_all_crowded(result, rows, 0, rows.width, narrower) }

  if gap <= 2 { return crowded_runs(rows, gap) }  // Nothing is crowded at a gap of 1.
  var found = Coverage.new(rows.width, rows.top, rows.bottom)
  for narrower in reverse 1..gap + 1 { found.add(crowded_runs(rows, narrower)) }

  found.runs
}

fn crowded_runs(rows: Band, gap: Gap) -> List<Run> {
  claim has_all_crowded(result, rows, 0, rows.width, gap)

  var crowded = List<Run>(), possible = List<Run>(), offset = suspects.first_offset
  while offset < rows.stride() {
    invariant has_all_crowded(crowded, rows, 0, suspects.batch_left(offset, gap), gap)

    offset = suspects.find(rows, gap, offset, flood.max_run_length(gap), edit possible)
    add_crowded(rows, possible, gap, edit crowded)
  }

  crowded
}

// Each step decides most of what the last one left in doubt. The final one takes single dots, for
// which the two areas are the same, so it's exact.
fn add_crowded(rows: Band, possible: [Run], gap: Gap, edit crowded: List<Run>) {
  proved require suspects.are_unbroken(possible, rows.dots(), flood.max_run_length(gap))
  claim (old crowded).is_prefix_of(crowded), keeps_crowded(crowded, possible, rows.dots(), gap)

  var likely = List<Run>()
  first_marks = beside_unjoined(rows, possible, gap, :common)
  add_marked(possible, first_marks, edit likely)
  proof marked_are_kept(likely, possible, first_marks, rows.dots(), gap)

  certain = beside_unjoined(rows, likely, gap, :combined)
  add_marked(likely, certain, edit crowded)

  doubtful = unmarked_dots(likely, certain)
  proof are_marked_or_doubted(likely, certain, crowded, doubtful)
  last_marks = beside_unjoined(rows, doubtful, gap, :combined)
  add_marked(doubtful, last_marks, edit crowded)
  proof marked_are_kept(crowded, doubtful, last_marks, rows.dots(), gap)
}

// Adds the part of each run from its first marked dot to its last, if it has any.
simd fn add_marked(runs: [Run], marks: [u8], edit found: List<Run>) {
  proved require marks.size >= runs.size
  claim (old found).is_prefix_of(found), every i, run in runs { has_marked(found, run, marks[i]) }

  var first = 0
  while first < runs.size {
    invariant (old found).is_prefix_of(found),
      every i, run in runs { i >= first or has_marked(found, run, marks[i]) }

    block = load<64>(marks, first)
    var waiting = masks.bitmask_x64(k => block[k] != 0)
    while waiting != 0 {
      invariant every i, run in runs {
        i >= first + 64 or has_bit(waiting, i - first) or has_marked(found, run, marks[i])
      }

      index = first + waiting.trailing_zeros()
      found.push(marked_part(runs[index], marks[index]))
      waiting &= waiting - 1
    }

    first += 64
  }
}

inline fn marked_part(run: Run, marked: u8) -> Run {
  claim spans_marks(result, run, marked)

  Run {
    y: run.y,
    left: run.left + marked.leading_zeros(),
    right: run.left + 7 - marked.trailing_zeros(),
  }
}

fn unmarked_dots(runs: [Run], marks: [u8]) -> List<Run> {
  require marks.size >= runs.size
  claim every dot in result { dot.left == dot.right },
    every run in runs { run.right - run.left < 8 }
  claim every i, run in runs { has_unmarked(result, run, marks[i], 0) }

  var dots = List<Run>()
  for index, run in runs {
    spec earlier = dots
    var rest = ~marks[index] & (u8(0xff) <<% (7 - (run.right - run.left)))
    while rest != 0 {
      invariant earlier.is_prefix_of(dots), every dot in dots { dot.left == dot.right }
      invariant has_unmarked(dots, run, marks[index], rest)

      x = run.left + 7 - rest.trailing_zeros()

      dots.push(Run { y: run.y, left: x, right: x })
      rest &= rest - 1
    }
  }

  dots
}
