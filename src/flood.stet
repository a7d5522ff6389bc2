// Follows the lines out from many runs of dots at once, to see which dots near them are left over.
//
// Each run has a window on the drawing, and the windows stand side by side in rows of words. A
// window's last column is always blank, so nothing spreads from one to the next.
import cpu/simd512
import ./band { Band, inside_bits }
import ./crowding { Gap, max_gap }
import ./regions { Run }

// Each dot of a run has a square of its own, inside which a path counts as joining it.
pub type Area =
  | common    // what's in all of the squares, so that no crowded dot is missed
  | combined  // what's in any of them, so that only crowded dots are found

const words = 32
const max_side = 4 * max_gap + 1

type Words = [u64; words]

// A row of the windows in the drawing's own order of bytes.
type RawRow = [u8; 8 * words]

type Windows {
  copied: [RawRow; max_side] = [[0; 8 * words]; max_side],
  areas: RawRow = [0; 8 * words],
  runs: RawRow = [0; 8 * words],
  dots: [Words; max_side] = [[0; words]; max_side],
  joined: [Words; max_side] = [[0; words]; max_side],
}

// All that's within the gap of so short a run is in its common area, and its combined area fits in
// a window wherever in a byte it starts.
pub fn max_run_length(gap: Gap) -> Int { min(gap + 1, 8) }

// Returns a byte for each run, with its first dot in the highest bit. A bit is set if that dot is
// within the gap of one that no path in the area joins to the run.
pub fn beside_unjoined(rows: Band, runs: [Run], gap: Gap, area: Area) -> List<u8> {
  if runs.is_empty() { return [] }
  if gap <= 4 { flood<4>(rows, runs, gap, area) } else { flood<8>(rows, runs, gap, area) }
}

// A window is `size` bytes wide.
simd fn flood<size>(rows: Band, runs: [Run], gap: Gap, area: Area) -> List<u8> {
  simd512.enable()
  var found = List<u8>(), windows = Windows {}
  for batch in runs.chunks(8 * words / size) {
    for slot, run in batch { windows.open<size>(slot * size, rows, run, gap, area) }
    windows.spread(2 * gap)
    marks = windows.marks(gap)
    for slot, run in batch {
      word = if size == 4 {
        u64(marks.load_be32(4 * slot)) << 32
      } else {
        marks.load_be64(8 * slot)
      }

      found.push(u8((word <<% (run.left - window_left(run, gap))) >> 56))
    }
  }

  found
}

inline fn window_left(run: Run, gap: Gap) -> Int { (run.left - 2 * gap) & ~7 }

inline fn Windows.open<size>(edit self, at: Size, rows: Band, run: Run, gap: Gap, area: Area) {
  require at + size <= 8 * words

  left = window_left(run, gap)
  (first, last) = (run.left - left, run.right - left)
  var columns = match area {
    :common => bits_between(last - 2 * gap, first + 2 * gap)
    :combined => bits_between(first - 2 * gap, last + 2 * gap)
  }

  if left < 0 or left + 8 * size > rows.width { columns &= inside_bits(left, rows.width) }
  store_first<size>(edit @areas, at, columns)
  store_first<size>(edit @runs, at, bits_between(first, last))

  (bytes, stride) = (rows.bytes[..], rows.stride())
  var from: Int = rows.start(run.y - 2 * gap) + (left >> 3)
  for row in 0..4 * gap + 1 {
    if size == 4 {
      @copied[row].store_le32(at, bytes.load_le32(from))
    } else {
      @copied[row].store_le64(at, bytes.load_le64(from))
    }

    from += stride
  }
}

// Counts from the highest bit, and includes both ends.
inline fn bits_between(first: Int, last: Int) -> u64 {
  (~u64(0) >> first) & (~u64(0) <<% (63 - last))
}

inline fn store_first<size>(edit bytes: RawRow, at: Size, word: u64) {
  if size == 4 { bytes.store_be32(at, u32(word >> 32)) } else { bytes.store_be64(at, word) }
}

// Joins all that the runs lead to, in sweeps up and down. The runs are in the row `middle`.
inline fn Windows.spread(edit self, middle: Int) {
  areas = to_words(@areas)
  for row in 0..2 * middle + 1 {
    copied = to_words(@copied[row])
    for k in 0..words { @dots[row][k] = copied[k] & areas[k] }
    @joined[row] = [0; words]
  }

  @joined[middle] = to_words(@runs)
  _ = @sweep(middle, 1, middle + 1)
  _ = @sweep(2 * middle, -1, 2 * middle + 1)
  while @sweep(0, 1, 2 * middle + 1) and @sweep(2 * middle, -1, 2 * middle + 1) {}
}

// Joins what touches the joined dots of each row and of the one before. Returns false if none did.
inline fn Windows.sweep(edit self, first: Int, direction: Int, count: Int) -> Bool {
  var last = [u64(0); words], added = [u64(0); words]
  for done in 0..count {
    row = first + direction * done
    (dots, joined) = (@dots[row], @joined[row])
    for k in 0..words { last[k] = touching(dots[k], joined[k] | last[k]) }
    for k in 0..words { added[k] |= last[k] ^ joined[k] }
    @joined[row] = last
  }

  var any = u64(0)
  for k in 0..words { any |= added[k] }
  any != 0
}

// Returns the dots that touch a seed, with the rest of their runs: all of what's to the left, by a
// carry, and up to three more to the right.
inline fn touching(dots: u64, seeds: u64) -> u64 {
  var found = (seeds | (seeds <<% 1) | (seeds >> 1)) & dots
  leftward = dots & ~(dots +% found)
  found |= (found >> 1) & dots
  found |= (found >> 2) & dots & (dots >> 1)
  found | leftward
}

// Returns the dots of the runs that are within the gap of one that isn't joined.
inline fn Windows.marks(self, gap: Gap) -> RawRow {
  var unjoined = [u64(0); words], marks = [u8(0); 8 * words]
  for row in gap..3 * gap + 1 {
    for k in 0..words { unjoined[k] |= @dots[row][k] & ~@joined[row][k] }
  }

  // A run is at least twice the gap from its window's sides, so this can't reach another's.
  for _ in 0..gap {
    for k in 0..words { unjoined[k] |= (unjoined[k] <<% 1) | (unjoined[k] >> 1) }
  }

  runs = to_words(@runs)
  for k in 0..words { marks.store_be64(8 * k, unjoined[k] & runs[k]) }
  marks
}

inline fn to_words(bytes: RawRow) -> Words {
  var row = [u64(0); words]
  for k in 0..words { row[k] = bytes.load_be64(8 * k) }
  row
}
