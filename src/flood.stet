// Follows the lines out from many runs of dots at once, to see which dots near them are left over.
//
// Each run has a window on the drawing, and the windows stand side by side in rows of words. A
// window's last column is always blank, so nothing spreads from one to the next.
part proofs/flood

import cpu/simd512
import ./band { Band, inside_bits }
import ./bitmap { Bitmap, byte_at, is_on, is_set }
import ./closeness { Dot, has_all_joined, is_crowded, is_near_unjoined }
import ./crowding { Gap, max_gap }
import ./regions { Run, RunLength }

// Each dot of a run has a square of its own, inside which a path counts as joining it.
pub type Area =
  | common    // what's in all of the squares, so that no crowded dot is missed
  | combined  // what's in any of them, so that only crowded dots are found

const words = 32
const max_side = 4 * max_gap + 1

type Words = [u64; words]

// A row of the windows in the drawing's own order of bytes.
type RawRow = [u8; 8 * words]

type Windows {
  copied: [RawRow; max_side] = [[0; 8 * words]; max_side],
  inside: RawRow = [0; 8 * words],
  runs: RawRow = [0; 8 * words],
  dots: [Words; max_side] = [[0; words]; max_side],
  joined: [Words; max_side] = [[0; words]; max_side],
}

// All that's within the gap of so short a run is in its common area, and its combined area fits in
// a window wherever in a byte it starts.
pub fn max_run_length(gap: Gap) -> RunLength { min(gap + 1, regions.max_run_length) }

// Whether a run is so short that the area is inside the square of each of its dots.
pub spec fn is_short(run: Run, gap: Gap, area: Area) -> Bool {
  0 <= run.right - run.left < if area is :common { max_run_length(gap) } else { 1 }
}

pub spec fn marks_crowded(byte: u8, picture: Bitmap, run: Run, gap: Gap) -> Bool {
  opaque
  not run.is_unbroken(picture) or every x in run.left..run.right + 1 {
    if is_crowded(picture, x, run.y, gap) { is_set(byte, x - run.left) }
  }
}

// Returns a byte for each run, with its first dot in the highest bit. A bit is set if that dot is
// within the gap of one that no path in the area joins to the run. Zeros pad it to whole vectors.
pub fn beside_unjoined(rows: Band, runs: [Run], gap: Gap, area: Area) -> List<u8> {
  claim result.size >= runs.size
  claim if every run in runs { is_short(run, gap, area) } {
    every i, run in runs { marks_crowded(result[i], rows.dots(), run, gap) }
  }

  if runs.is_empty() { return [] }

  // Fewer rows will do for the common area, since that can only leave more dots in doubt.
  match (gap, area) {
    (2, _) => flood<4, 4>(rows, runs, gap, area)
    (3, _) | (4, :common) => flood<4, 6>(rows, runs, gap, area)
    (4, _) => flood<4, 8>(rows, runs, gap, area)
    else => flood<8, 0>(rows, runs, gap, area)
  }
}

// A window is `size` bytes wide, and has `fixed_radius` rows on each side of its run. If that's 0,
// it has all those of the run's squares.
simd fn flood<size, fixed_radius>(rows: Band, runs: [Run], gap: Gap, area: Area) -> List<u8> {
  spec are_short = every run in runs { is_short(run, gap, area) }
  proved require suits_window(size, gap, if fixed_radius > 0 { fixed_radius } else { 2 * gap })
  claim result.size >= runs.size
  claim if are_short {
    every i, run in runs { marks_crowded(result[i], rows.dots(), run, gap) }
  }

  simd512.enable()
  radius = if fixed_radius > 0 { fixed_radius } else { 2 * gap }
  var found = List<u8>(), windows = Windows {}
  while found.size < runs.size {
    invariant if are_short {
      has_walls(windows.runs, size, gap) and every i in 0..min(found.size, runs.size) {
        marks_crowded(found[i], rows.dots(), runs[i], gap)
      }
    }

    next = runs[found.size..min(found.size + 8 * words / size, runs.size)]
    found.extend(windows.flood_all<size>(rows, next, gap, radius, area))
  }

  found.truncate(runs.size)
  found.grow_to(runs.size.round_up(64), 0)
  found
}

// Takes no more runs than there are windows, and returns a byte for each window.
inline fn Windows.flood_all<size>(
  edit self,
  rows: Band,
  runs: [Run],
  gap: Gap,
  radius: Int,
  area: Area,
) -> [u8; 8 * words / size] {
  spec is_safe = has_walls(old @runs, size, gap) and every run in runs { is_short(run, gap, area) }
  require runs.size <= 8 * words / size
  proved require suits_window(size, gap, radius)
  claim if is_safe {
    has_walls(@runs, size, gap)
      and every i, run in runs { marks_crowded(result[i], rows.dots(), run, gap) }
  }

  @inside = [0xff; 8 * words]
  var skipped = [u8(0); 8 * words / size], slot: Size = 0
  while slot < runs.size {  // A `for` would be unrolled 64 times.
    invariant slot <= runs.size, every i in slot * size..8 * words { @inside[i] == 0xff }
    invariant if is_safe { has_walls(@runs, size, gap) }

    // The windows so far still show their runs.
    invariant every i in 0..slot {
      skipped[i] == runs[i].left - window_left(runs[i], gap)
        and @is_open(i * size, size, rows.dots(), runs[i], gap, radius)
    }

    spec before = self
    skipped[slot] = @open<size>(slot * size, rows, runs[slot], gap, radius)
    prove every i in 0..slot { @is_open(i * size, size, rows.dots(), runs[i], gap, radius) } by {
      @stays_open(before, slot * size, i * size, size, rows.dots(), runs[i], gap, radius)
    }

    slot += 1
  }

  columns = @spread(gap, radius, area)
  marks = @marks(gap, radius)
  bytes = first_bytes<size>(marks, skipped)
  prove every i, run in runs {
    if is_safe { marks_crowded(bytes[i], rows.dots(), run, gap) }
  } by {
    @marks_run(columns, marks, i * size, size, rows.dots(), run, gap, radius, area, bytes[i])
  }

  bytes
}

// Copies the dots around a run to the window at byte `at`. Returns the run's column there.
inline fn Windows.open<size>(
  edit self,
  at: Size,
  rows: Band,
  run: Run,
  gap: Gap,
  radius: Int,
) -> u8 {
  require at + size <= 8 * words
  proved require every i in at..at + size { @inside[i] == 0xff }
  claim result == run.left - window_left(run, gap), @differs_only_at(old self, at, size)
  claim @is_open(at, size, rows.dots(), run, gap, radius)

  left = (run.left - 2 * gap) & ~7
  column = 2 * gap + ((run.left - 2 * gap) & 7)
  prove left == window_left(run, gap), column == run.left - left
  store_first<size>(edit @runs, at, run_bits(column, run.right - run.left + 1))
  if left < 0 or left > rows.width - 8 * size {
    store_first<size>(edit @inside, at, inside_bits(left, rows.width))
  }

  prove shows_run(@runs, at, size, run, gap), shows_inside(@inside, at, size, left, rows.width)
  stride = rows.stride()
  bytes = rows.bytes[rows.start(run.y - radius) + (left >> 3)..][..2 * radius * stride + size]
  for row in 0..2 * radius + 1 {
    copy_window<size>(bytes, row * stride, edit @copied[row], at)
    proof copies_row(@copied[row], at, size, rows.dots(), left, run.y - radius + row)
  }

  u8(column)
}

inline fn run_bits(column: Int, length: Int) -> u64 {
  claim every i in 0..64 { is_on(result, i) == (column <= i < column + length) }

  ~(~u64(0) >> length) >> column
}

inline fn copy_window<size>(bytes: [u8], from: Int, edit row: RawRow, at: Size) {
  claim is_same_outside(row, old row, at, size), 0 <= from <= bytes.size - size
  claim every i in 0..size { byte_at(row, at + i) == bytes[from + i] }

  if size == 4 {
    row.store_le32(at, bytes.load_le32(from))
  } else {
    row.store_le64(at, bytes.load_le64(from))
  }
}

inline fn store_first<size>(edit bytes: RawRow, at: Size, word: u64) {
  claim is_same_outside(bytes, old bytes, at, size)
  claim every column in 0..8 * size { raw_bit(bytes, at, column) == is_on(word, column) }

  if size == 4 { bytes.store_be32(at, u32(word >> 32)) } else { bytes.store_be64(at, word) }
}

// Returns eight dots from each window, after skipping some of its columns.
inline fn first_bytes<size>(
  row: RawRow,
  skipped: [u8; 8 * words / size],
) -> [u8; 8 * words / size] {
  claim every k, count in skipped {
    every i in 0..8 {
      count > min(8 * size - 8, 31) or is_set(result[k], i) == raw_bit(row, size * k, count + i)
    }
  }

  var bytes = [u8(0); 8 * words / size]
  for k in 0..bytes.size {
    // A run starts within 2 * max_gap + 7 columns.
    bytes[k] = eight_dots<size>(row, size * k, Int(skipped[k] & 31))
  }

  bytes
}

inline fn eight_dots<size>(row: RawRow, at: Size, count: Size) -> u8 {
  claim every i in 0..8 {
    count > 8 * size - 8 or is_set(result, i) == raw_bit(row, at, count + i)
  }

  proof if 0 <= at <= 8 * words - size { shifts_window(row, at, size, count) }
  if size == 4 {
    u8((row.load_be32(at) <<% count) >> 24)
  } else {
    u8((row.load_be64(at) <<% count) >> 56)
  }
}

// Joins what the runs lead to, in sweeps up and down. In the common area it may stop short.
inline fn Windows.spread(edit self, gap: Gap, radius: Int, area: Area) -> ProofOnly<Words> {
  proved require gap <= radius <= 2 * gap
  claim @runs == old @runs,
    @inside == old @inside,
    @copied == old @copied,
    @is_spread(result, gap, radius, area)

  runs = to_words(@runs)
  columns = area_columns(runs, to_words(@inside), gap, area)
  side = 2 * radius + 1
  for row in 0..side {
    invariant every done in 0..row {
      every k in 0..words {
        @dots[done][k] == word_of(@copied[done], k) & columns[k] and @joined[done][k] == 0
      }
    }

    copied = to_words(@copied[row])
    for k in 0..words { @dots[row][k] = copied[k] & columns[k] }
    @joined[row] = [0; words]
  }

  @joined[radius] = runs
  _ = sweep(@dots, edit @joined, radius, 1, radius + 1)
  _ = sweep(@dots, edit @joined, side - 1, -1, side)
  if area is :common {
    _ = sweep(@dots, edit @joined, 0, 1, radius + gap + 1)
  } else {
    while sweep(@dots, edit @joined, 0, 1, side)
      and sweep(@dots, edit @joined, side - 1, -1, side) {}
  }

  proof_only(columns)
}

inline fn area_columns(runs: Words, inside: Words, gap: Gap, area: Area) -> Words {
  claim every k in 0..words { is_area(result[k], runs[k], inside[k], gap, area) }

  var firsts = runs, lasts = runs, columns = inside
  for k in 0..words {
    (firsts[k], lasts[k]) = (runs[k] & ~(runs[k] >> 1), runs[k] & ~(runs[k] <<% 1))
  }

  (leftmost, rightmost) = (widen(firsts, 2 * gap), widen(lasts, 2 * gap))
  match area {
    :common => for k in 0..words { columns[k] &= leftmost[k] & rightmost[k] }
    :combined => for k in 0..words { columns[k] &= leftmost[k] | rightmost[k] }
  }

  prove every k in 0..words { is_area(columns[k], runs[k], inside[k], gap, area) } by {
    makes_area(columns[k], runs[k], inside[k], leftmost[k], rightmost[k], gap, area)
  }

  columns
}

inline fn widen(row: Words, distance: Size) -> Words {
  claim every k in 0..words { is_widened(result[k], row[k], distance) }

  var wide = row
  for _done in 0..distance {
    invariant every k in 0..words { is_widened(wide[k], row[k], _done) }

    spec before = wide
    for k in 0..words { wide[k] |= (wide[k] <<% 1) | (wide[k] >> 1) }
    prove every k in 0..words { is_widened(wide[k], row[k], _done + 1) } by {
      widens_by_one(before[k], row[k], _done)
    }
  }

  wide
}

// Joins what touches the joined dots of each row and of the one before. Returns false if none did.
inline fn sweep(
  all_dots: [Words; max_side],
  edit all_joined: [Words; max_side],
  first: Int,
  direction: Int,
  count: Int,
) -> Bool {
  spec lowest = if direction == 1 { first + count - 1 } else { first }
  proved require direction == 1 or direction == -1
  claim every probe: Probe {
    if lowest < probe.side and probe.is_sound(all_dots, old all_joined) {
      probe.is_sound(all_dots, all_joined)
    }
  }

  var last = [u64(0); words], added = [u64(0); words]
  for done in 0..count {
    invariant every probe: Probe {
      if lowest < probe.side and probe.is_sound(all_dots, old all_joined) {
        probe.is_sound(all_dots, all_joined)
          and probe.holds(last[probe.k], first + direction * (done - 1))
      }
    }

    row = first + direction * done
    (dots, joined) = (all_dots[row], all_joined[row])
    spec before = last
    last = touching_each(dots, joined, last)
    prove every probe: Probe {
      if lowest < probe.side and probe.is_sound(all_dots, old all_joined) {
        probe.holds(last[probe.k], row)
      }
    } by {
      probe.touches(dots[probe.k], joined[probe.k], before[probe.k], row, row - direction)
    }

    for k in 0..words { added[k] |= last[k] ^ joined[k] }
    all_joined[row] = last
  }

  var any = u64(0)
  for k in 0..words { any |= added[k] }
  any != 0
}

inline fn touching_each(dots: Words, joined: Words, last: Words) -> Words {
  claim every k in 0..words { result[k] == touching(dots[k], joined[k] | last[k]) }

  var found = last
  for k in 0..words { found[k] = touching(dots[k], joined[k] | last[k]) }
  found
}

// Returns the dots that touch a seed, with the rest of their runs: all of what's to the left, by a
// carry, and up to three more to the right.
inline fn touching(dots: u64, seeds: u64) -> u64 {
  var found = (seeds | (seeds <<% 1) | (seeds >> 1)) & dots
  leftward = dots & ~(dots +% found)
  found |= (found >> 1) & dots
  found |= (found >> 2) & dots & (dots >> 1)
  found | leftward
}

// Returns the dots of the runs that are within the gap of one that isn't joined.
inline fn Windows.marks(self, gap: Gap, radius: Int) -> RawRow {
  proved require gap <= radius <= 2 * gap
  claim @has_marks(result, gap, radius)

  var unjoined = [u64(0); words], marked = [u64(0); words]
  for row in radius - gap..radius + gap + 1 {
    invariant every done in radius - gap..row {
      every k in 0..words { @dots[done][k] & ~@joined[done][k] & ~unjoined[k] == 0 }
    }

    for k in 0..words { unjoined[k] |= @dots[row][k] & ~@joined[row][k] }
  }

  prove every row in radius - gap..radius + gap + 1 {
    every k in 0..words {
      every i in 0..64 {
        if is_on(@dots[row][k], i) and not is_on(@joined[row][k], i) { is_on(unjoined[k], i) }
      }
    }
  }

  // A run is at least twice the gap from its window's sides, so this can't reach another's.
  (near, runs) = (widen(unjoined, gap), to_words(@runs))
  for k in 0..words { marked[k] = near[k] & runs[k] }
  prove every k in 0..words {
    every i in 0..64 {
      is_on(marked[k], i) == (is_on(near[k], i) and is_on(runs[k], i))
    }
  }

  to_bytes(marked)
}

inline fn to_words(bytes: RawRow) -> Words {
  claim every k in 0..words { result[k] == word_of(bytes, k) }

  var row = [u64(0); words]
  for k in 0..words { row[k] = bytes.load_be64(8 * k) }
  row
}

inline fn to_bytes(row: Words) -> RawRow {
  claim every k in 0..words { word_of(result, k) == row[k] }

  var bytes = [u8(0); 8 * words]
  for k in 0..words { bytes.store_be64(8 * k, row[k]) }
  bytes
}
