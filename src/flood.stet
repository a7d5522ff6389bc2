// Follows the lines out from many runs of dots at once, to see which dots near them are left over.
//
// Each run has a window on the drawing, and the windows stand side by side in rows of words. A
// window's last column is always blank, so nothing spreads from one to the next.
import cpu/simd512
import ./band { Band, inside_bits }
import ./crowding { Gap, max_gap }
import ./regions { Run, RunLength }

// Each dot of a run has a square of its own, inside which a path counts as joining it.
pub type Area =
  | common    // what's in all of the squares, so that no crowded dot is missed
  | combined  // what's in any of them, so that only crowded dots are found

const words = 32
const max_side = 4 * max_gap + 1

type Words = [u64; words]

// A row of the windows in the drawing's own order of bytes.
type RawRow = [u8; 8 * words]

type Windows {
  copied: [RawRow; max_side] = [[0; 8 * words]; max_side],
  inside: RawRow = [0; 8 * words],
  runs: RawRow = [0; 8 * words],
  dots: [Words; max_side] = [[0; words]; max_side],
  joined: [Words; max_side] = [[0; words]; max_side],
}

// All that's within the gap of so short a run is in its common area, and its combined area fits in
// a window wherever in a byte it starts.
pub fn max_run_length(gap: Gap) -> RunLength { min(gap + 1, regions.max_run_length) }

// Returns a byte for each run, with its first dot in the highest bit. A bit is set if that dot is
// within the gap of one that no path in the area joins to the run. Zeros pad it to whole vectors.
pub fn beside_unjoined(rows: Band, runs: [Run], gap: Gap, area: Area) -> List<u8> {
  if runs.is_empty() { return [] }

  // Fewer rows will do for the common area, since that can only leave more dots in doubt.
  match (gap, area) {
    (2, _) => flood<4, 4>(rows, runs, gap, area)
    (3, _) | (4, :common) => flood<4, 6>(rows, runs, gap, area)
    (4, _) => flood<4, 8>(rows, runs, gap, area)
    else => flood<8, 0>(rows, runs, gap, area)
  }
}

// A window is `size` bytes wide, and has `fixed_radius` rows on each side of its run. If that's 0,
// it has all those of the run's squares.
simd fn flood<size, fixed_radius>(rows: Band, runs: [Run], gap: Gap, area: Area) -> List<u8> {
  simd512.enable()
  radius = if fixed_radius > 0 { fixed_radius } else { 2 * gap }
  var found = List<u8>(), windows = Windows {}, skipped = [u8(0); 8 * words / size]
  for first in 0..runs.size by 8 * words / size {
    windows.inside = [0xff; 8 * words]
    var slot: Size = 0
    while slot < min(runs.size - first, skipped.size) {  // A `for` would be unrolled 64 times.
      skipped[slot] = windows.open<size>(slot * size, rows, runs[first + slot], gap, radius)
      slot += 1
    }

    windows.spread(gap, radius, area)
    found.extend(first_bytes<size>(windows.marks(gap, radius), skipped))
  }

  found.truncate(runs.size)
  found.grow_to(runs.size.round_up(64), 0)
  found
}

// Copies the dots around a run to the window at byte `at`. Returns the run's column there.
inline fn Windows.open<size>(
  edit self,
  at: Size,
  rows: Band,
  run: Run,
  gap: Gap,
  radius: Int,
) -> u8 {
  require at + size <= 8 * words

  left = (run.left - 2 * gap) & ~7
  column = 2 * gap + ((run.left - 2 * gap) & 7)
  store_first<size>(edit @runs, at, ~(~u64(0) >> (run.right - run.left + 1)) >> column)
  if left < 0 or left > rows.width - 8 * size {
    store_first<size>(edit @inside, at, inside_bits(left, rows.width))
  }

  stride = rows.stride()
  bytes = rows.bytes[rows.start(run.y - radius) + (left >> 3)..][..2 * radius * stride + size]
  for row in 0..2 * radius + 1 {
    if size == 4 {
      @copied[row].store_le32(at, bytes.load_le32(row * stride))
    } else {
      @copied[row].store_le64(at, bytes.load_le64(row * stride))
    }
  }

  u8(column)
}

inline fn store_first<size>(edit bytes: RawRow, at: Size, word: u64) {
  if size == 4 { bytes.store_be32(at, u32(word >> 32)) } else { bytes.store_be64(at, word) }
}

// Returns eight dots from each window, after skipping some of its columns.
inline fn first_bytes<size>(
  row: RawRow,
  skipped: [u8; 8 * words / size],
) -> [u8; 8 * words / size] {
  var bytes = [u8(0); 8 * words / size]
  for k in 0..bytes.size {
    count = Int(skipped[k] & 31)  // A run starts within 2 * max_gap + 7 columns.
    bytes[k] = if size == 4 {
      u8((row.load_be32(4 * k) <<% count) >> 24)
    } else {
      u8((row.load_be64(8 * k) <<% count) >> 56)
    }
  }

  bytes
}

// Joins what the runs lead to, in sweeps up and down. In the common area it may stop short.
inline fn Windows.spread(edit self, gap: Gap, radius: Int, area: Area) {
  runs = to_words(@runs)
  columns = area_columns(runs, to_words(@inside), gap, area)
  side = 2 * radius + 1
  for row in 0..side {
    copied = to_words(@copied[row])
    for k in 0..words { @dots[row][k] = copied[k] & columns[k] }
    @joined[row] = [0; words]
  }

  @joined[radius] = runs
  _ = @sweep(radius, 1, radius + 1)
  _ = @sweep(side - 1, -1, side)
  if area is :common {
    _ = @sweep(0, 1, radius + gap + 1)
  } else {
    while @sweep(0, 1, side) and @sweep(side - 1, -1, side) {}
  }
}

inline fn area_columns(runs: Words, inside: Words, gap: Gap, area: Area) -> Words {
  var firsts = runs, lasts = runs, columns = inside
  for k in 0..words {
    (firsts[k], lasts[k]) = (runs[k] & ~(runs[k] >> 1), runs[k] & ~(runs[k] <<% 1))
  }

  (leftmost, rightmost) = (widen(firsts, 2 * gap), widen(lasts, 2 * gap))
  match area {
    :common => for k in 0..words { columns[k] &= leftmost[k] & rightmost[k] }
    :combined => for k in 0..words { columns[k] &= leftmost[k] | rightmost[k] }
  }

  columns
}

inline fn widen(row: Words, distance: Int) -> Words {
  var wide = row
  for _ in 0..distance {
    for k in 0..words { wide[k] |= (wide[k] <<% 1) | (wide[k] >> 1) }
  }

  wide
}

// Joins what touches the joined dots of each row and of the one before. Returns false if none did.
inline fn Windows.sweep(edit self, first: Int, direction: Int, count: Int) -> Bool {
  var last = [u64(0); words], added = [u64(0); words]
  for done in 0..count {
    row = first + direction * done
    (dots, joined) = (@dots[row], @joined[row])
    for k in 0..words { last[k] = touching(dots[k], joined[k] | last[k]) }
    for k in 0..words { added[k] |= last[k] ^ joined[k] }
    @joined[row] = last
  }

  var any = u64(0)
  for k in 0..words { any |= added[k] }
  any != 0
}

// Returns the dots that touch a seed, with the rest of their runs: all of what's to the left, by a
// carry, and up to three more to the right.
inline fn touching(dots: u64, seeds: u64) -> u64 {
  var found = (seeds | (seeds <<% 1) | (seeds >> 1)) & dots
  leftward = dots & ~(dots +% found)
  found |= (found >> 1) & dots
  found |= (found >> 2) & dots & (dots >> 1)
  found | leftward
}

// Returns the dots of the runs that are within the gap of one that isn't joined.
inline fn Windows.marks(self, gap: Gap, radius: Int) -> RawRow {
  var unjoined = [u64(0); words], marks = [u8(0); 8 * words]
  for row in radius - gap..radius + gap + 1 {
    for k in 0..words { unjoined[k] |= @dots[row][k] & ~@joined[row][k] }
  }

  // A run is at least twice the gap from its window's sides, so this can't reach another's.
  (near, runs) = (widen(unjoined, gap), to_words(@runs))
  for k in 0..words { marks.store_be64(8 * k, near[k] & runs[k]) }
  marks
}

inline fn to_words(bytes: RawRow) -> Words {
  var row = [u64(0); words]
  for k in 0..words { row[k] = bytes.load_be64(8 * k) }
  row
}
