// Counts the lines that each straight cut between a drawing's cells would sever.
//
// A line is cut wherever a run of dots on one side touches a run on the other, face to face or only
// at a corner. A contact that's longer than a line is wide is a filled area, or a line that's split
// down its length, and counts as all the lines that it would take to cover it.
//
// The cuts are counted in pieces, a band or a word at a time. The few contacts that cross from one
// piece to the next are put right afterward.
import masks
import cpu/simd512
import ./band { Band, inside_bits, load, max_rows }
import ./cells { CellHeight, cell_width }
import ./drawing { dot_bit }

// Which coordinate gives a cut's position. A cut at some x runs from top to bottom.
pub type Axis = x | y

// The most dots across that a single line has.
pub type LineWidth = Int where it >= 1

// The count for a cut just before each column of cells, and for one just before each line of them.
pub data Counts { columns: List<Int>, lines: List<Int> }

pub fn Counts.along(self, axis: Axis) -> [Int] {
  if axis is :x { @columns } else { @lines }
}

// The part of a contact that's inside one band.
data Piece { column: Size, length: Size }

// What one band adds. `arriving` has the contacts that come from the band above, and `leaving` has
// those that start in this one and go on below.
pub type BandCounts {
  top: Size,
  bottom: Size,
  columns: List<u8>,
  lines: List<Int>,
  arriving: List<Piece> = [],
  leaving: List<Piece> = [],
}

// Adds up the bands, from the top. `contact_tops` has where each column's latest contact started.
pub type Tally { line_width: LineWidth, counts: Counts, contact_tops: List<Int> }

pub fn Tally.new(width: Size, line_width: LineWidth) -> Tally {
  size = width.ceil_div(cell_width)
  counts = Counts { columns: List.filled(size, 0), lines: [] }
  Tally { line_width, counts, contact_tops: List.filled(size, 0) }
}

pub fn Tally.add(edit self, next: BandCounts) {
  @counts.lines.extend(next.lines)
  add_each(edit @counts.columns, next.columns)
  for piece in next.arriving {
    above = next.top - @contact_tops[piece.column]
    @counts.columns[piece.column] -= overcount(above, piece.length, @line_width)
  }

  for piece in next.leaving { @contact_tops[piece.column] = next.bottom - piece.length }
}

pub fn Tally.finish(take self) -> Counts { @counts }

simd fn add_each(edit totals: [Int], counts: [u8]) {
  require totals.size <= counts.size

  for i in 0..totals.size { totals[i] += counts[i] }
}

// Returns by how much the counts for two parts of a contact exceed the count for the whole.
fn overcount(first: Size, second: Size, line_width: LineWidth) -> Int {
  (first_rest, second_rest) = (first % line_width, second % line_width)
  Int((first_rest > 0) & (second_rest > 0) & (first_rest + second_rest <= line_width))
}

pub fn count(rows: Band, cell_height: CellHeight, line_width: LineWidth) -> BandCounts {
  require rows.margin >= 1, 1 <= rows.bottom - rows.top <= max_rows

  var found = BandCounts {
    top: rows.top,
    bottom: rows.bottom,
    columns: List.filled(4 * rows.stride().round_up(64), u8(0)),
    lines: count_lines(rows, cell_height, line_width),
  }

  // No piece is longer than the band, so any wider line gives the same counts.
  period = u8(min(line_width, max_rows))
  if period <= 4 {
    count_columns<2>(rows, period, edit found)
  } else {
    count_columns<8>(rows, period, edit found)
  }

  found.columns[0] = 0  // What was loaded to the left of this cut is the end of another row.
  found
}

// Follows 256 cuts at once down the band. Each has the bit of the dot on its right, and counts down
// the rows to its next line in `digits` vectors, one for each binary digit.
simd fn count_columns<digits>(rows: Band, period: u8, edit found: BandCounts) {
  require period >= 1, rows.bottom - rows.top <= max_rows

  simd512.enable()
  (bytes, stride) = (rows.bytes[..], rows.stride())
  var restart = [u8(0); digits]
  for digit in 0..digits {
    restart[digit] = if ((period - 1) >> digit) & 1 == 1 { 0xff } else { 0 }
  }

  for offset in 0..stride by 64 {
    var at: Int = rows.start(rows.top - 1) + offset
    var last = sides(bytes, at), countdown = [[u8(0); 64]; digits]
    var totals = [[u8(0); 64]; 4], unbroken = [u8(0xff); 64]
    for done in 0..rows.bottom - rows.top {
      invariant every pair in 0..4 {
        every k in 0..64 { totals[pair][k] <= done }
      }

      at += stride
      now = sides(bytes, at)
      var contact = [u8(0); 64], due = [u8(0xff); 64], cut = [u8(0); 64]
      for k in 0..64 { contact[k] = now[0][k] & now[1][k] }
      for digit in 0..digits {
        for k in 0..64 {
          (countdown[digit][k], due[k]) =
            (countdown[digit][k] ^ due[k], due[k] & ~countdown[digit][k])
        }
      }

      for digit in 0..digits {
        for k in 0..64 {
          countdown[digit][k] &= contact[k] & (restart[digit] | ~due[k])
        }
      }

      for k in 0..64 {
        changes_side = (now[0][k] ^ now[1][k]) & (now[0][k] ^ last[0][k]) & (now[1][k] ^ last[1][k])
        cut[k] = (contact[k] & due[k]) | changes_side
        unbroken[k] &= contact[k]
      }

      totals = [
        plus_bit(totals[0], cut, 0x80),
        plus_bit(totals[1], cut, 0x20),
        plus_bit(totals[2], cut, 0x08),
        plus_bit(totals[3], cut, 0x02),
      ]

      last = now
    }

    edit block = found.columns[4 * offset..4 * offset + 256]
    for k in 0..64 {
      for pair in 0..4 { block[4 * k + pair] = totals[pair][k] }
    }

    found.add_pieces(rows, offset, unbroken)
  }
}

inline fn plus_bit(totals: [u8; 64], bytes: [u8; 64], bit: u8) -> [u8; 64] {
  proved require every k in 0..64 { totals[k] < max_rows }
  claim every k in 0..64 { result[k] <= totals[k] + 1 }

  var sums = [u8(0); 64]
  for k in 0..64 { sums[k] = totals[k] + u8(bytes[k] & bit != 0) }
  sums
}

// Returns the dots on the left of each dot in 64 bytes, and then those dots themselves.
inline fn sides(bytes: [u8], at: Int) -> [[u8; 64]; 2] {
  require 1 <= at <= bytes.size - 64

  (earlier, after) = (load<64>(bytes, at - 1), load<64>(bytes, at))
  var before = [u8(0); 64]
  for k in 0..64 { before[k] = (after[k] >> 1) | (earlier[k] <<% 7) }
  [before, after]
}

// `unbroken` has the cuts whose contact lasts the whole height of the band.
inline fn BandCounts.add_pieces(edit self, rows: Band, offset: Size, unbroken: [u8; 64]) {
  each_crossing(rows, offset, rows.top, x => {
    var end: Int = if unbroken[x / 8 - offset] & dot_bit(x) != 0 { rows.bottom } else { rows.top }
    while end < rows.bottom and has_contact(rows, x, end) { end += 1 }
    @arriving.push(Piece { column: x / cell_width, length: end - rows.top })
  })

  each_crossing(rows, offset, rows.bottom, x => {
    var start: Int = if unbroken[x / 8 - offset] & dot_bit(x) != 0 { rows.top } else { rows.bottom }
    while start >= rows.top and has_contact(rows, x, start - 1) { start -= 1 }
    if start >= rows.top {
      @leaving.push(Piece { column: x / cell_width, length: rows.bottom - start })
    }
  })
}

// Passes the x of each cut in 64 bytes that has a contact both in row y and in the one above.
inline fn each_crossing(rows: Band, offset: Size, y: Size, visit: fn(Size)) {
  above = sides(rows.bytes, rows.start(y - 1) + offset)
  below = sides(rows.bytes, rows.start(y) + offset)
  var crossing = [u8(0); 64]
  for k in 0..64 {
    crossing[k] = above[0][k] & above[1][k] & below[0][k] & below[1][k] & 0xaa
  }

  var lanes = masks.bitmask_x64(k => crossing[k] != 0)
  while lanes != 0 {
    k = lanes.trailing_zeros()
    var bits = crossing[k]
    while bits != 0 {
      x = 8 * (offset + k) + 7 - bits.trailing_zeros()
      if 0 < x < rows.width { visit(x) }
      bits &= bits - 1
    }

    lanes &= lanes - 1
  }
}

inline fn has_contact(rows: Band, x: Size, y: Int) -> Bool {
  rows.has_dot(x - 1, y) & rows.has_dot(x, y)
}

// Returns the count for each line of cells that starts in the band.
fn count_lines(rows: Band, cell_height: CellHeight, line_width: LineWidth) -> List<Int> {
  word_count = rows.width.ceil_div(64).round_up(8)
  inside = List.filled_by(word_count, word => inside_bits(64 * word, rows.width))
  var combs = List.filled(min(line_width, 64), u64(0))
  for bit in 0..64 { combs[bit % line_width] |= u64(1) << bit }

  var lines = List<Int>(), contacts = List.filled(word_count.round_up(64) + 1, u64(0))
  for y in rows.top.round_up(cell_height)..rows.bottom by cell_height {
    in_words = count_in_words(rows, y, inside, combs, edit contacts)
    lines.push(in_words - overcount_between_words(contacts, line_width))
  }

  lines
}

// Counts for the cut above row y, as if each word stood alone, and stores the words' contacts. The
// teeth of a comb are a line's width apart, and each bit is in one comb.
simd fn count_in_words(
  rows: Band,
  y: Size,
  inside: [u64],
  combs: [u64],
  edit contacts: [u64],
) -> Int {
  require contacts.size >= inside.size

  simd512.enable()
  (upper, lower) = (rows.bytes[rows.start(y - 1)..], rows.bytes[rows.start(y)..])
  var totals = [0; 8], last_above = [u64(0); 8], last_below = [u64(0); 8], word: Size = 0
  while word + 8 <= inside.size {
    (above, below) = (load_words(upper, word, inside), load_words(lower, word, inside))
    (left_above, left_below) =
      (left_neighbors(above, last_above), left_neighbors(below, last_below))
    var contact = [u64(0); 8], ends = [u64(0); 8], cut = [u64(0); 8]
    for k in 0..8 {
      contact[k] = above[k] & below[k]
      ends[k] = contact[k] & ~(contact[k] <<% 1)
      cut[k] = (above[k] ^ below[k]) & (above[k] ^ left_above[k]) & (below[k] ^ left_below[k])
    }

    // The carry from a contact's end clears all of it, which shows the teeth that it covers.
    for comb in combs {
      for k in 0..8 {
        cut[k] |= contact[k] & ~(contact[k] +% (ends[k] & comb)) & comb
      }
    }

    for k in 0..8 { totals[k] += cut[k].count_ones() }
    for k in 0..8 { contacts[word + k] = contact[k] }
    (last_above, last_below) = (above, below)
    word += 8
  }

  totals.sum()
}

inline fn load_words(row: [u8], first: Size, inside: [u64]) -> [u64; 8] {
  require first + 8 <= inside.size

  bytes = load<64>(row, 8 * first)
  var words = [u64(0); 8]
  for k in 0..8 { words[k] = bytes.load_be64(8 * k) & inside[first + k] }
  words
}

inline fn left_neighbors(words: [u64; 8], earlier: [u64; 8]) -> [u64; 8] {
  var moved = [u64(0); 8]
  for k in 0..8 {
    moved[k] = if k == 0 { earlier[7] } else { words[k - 1] }
  }

  for k in 0..8 { moved[k] = (words[k] >> 1) | (moved[k] <<% 63) }
  moved
}

simd fn overcount_between_words(contacts: [u64], line_width: LineWidth) -> Int {
  simd512.enable()
  var extra = 0, first: Size = 0, last_word = -1, length = 0
  while first + 65 <= contacts.size {
    var crossings = u64(0)
    for group in 0..8 {
      var lanes = u8(0)
      for k in 0..8 {
        word = first + 8 * group + k
        lanes |= if contacts[word] & (contacts[word + 1] >> 63) != 0 { u8(1) << k } else { 0 }
      }

      crossings |= u64(lanes) << (8 * group)
    }

    while crossings != 0 {
      word = first + crossings.trailing_zeros()
      tail = (~contacts[word]).trailing_zeros()
      length = if tail == 64 and last_word == word - 1 { length + tail } else { tail }
      extra += overcount(length, (~contacts[word + 1]).leading_zeros(), line_width)
      last_word = word
      crossings &= crossings - 1
    }

    first += 64
  }

  extra
}
