// Collects runs, and leaves out any whose dots are all in earlier ones.
import ./bitmap { is_set }
import ./drawing { dot_bit, row_bytes }
import ./regions { Run, is_in_runs }

// `seen` has a bit for each position, in the rows from `top` on.
pub type Coverage { pub readonly runs: List<Run> = [], top: Size, seen: List<List<u8>> }
  claim every down, row in @seen {
    every x in 0..8 * row.size {
      if is_set(row[x / 8], x) { is_in_runs(@runs, x, @top + down) }
    }
  }

pub fn Coverage.new(width: Size, top: Size, bottom: Size) -> Coverage {
  Coverage { top, seen: List.filled(bottom - top, List.filled(row_bytes(width), u8(0))) }
}

pub fn Coverage.add(edit self, more: [Run]) {
  claim (old @runs).is_prefix_of(@runs)
  claim every run in more {
    every x in run.left..run.right + 1 { is_in_runs(@runs, x, run.y) }
  }

  for run in more { @add_one(run) }
}

inline fn Coverage.add_one(edit self, run: Run) {
  claim (old @runs).is_prefix_of(@runs)
  claim every x in run.left..run.right + 1 { is_in_runs(@runs, x, run.y) }

  if mark(edit @seen[run.y - @top], run.left, run.right) { @runs.push(run) }
}

// Sets the bits from `left` to `right`, and returns false if they were all set already.
inline fn mark(edit row: [u8], left: Size, right: Size) -> Bool {
  require right < 8 * row.size
  claim every x in 0..8 * row.size {
    is_set(row[x / 8], x) == (left <= x <= right or is_set((old row)[x / 8], x))
  }

  claim result or every x in left..right + 1 { is_set((old row)[x / 8], x) }

  var is_new = false
  for x in left..right + 1 {
    if row[x / 8] & dot_bit(x) == 0 { is_new = true }
    row[x / 8] |= dot_bit(x)
  }

  is_new
}
