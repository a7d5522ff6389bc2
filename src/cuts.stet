// Counts the lines that each straight cut between a drawing's cells would sever.
//
// A line is cut wherever a run of dots on one side touches a run on the other, face to face or only
// at a corner. A contact that's longer than a line is wide is a filled area, or a line that's split
// down its length, and counts as all the lines that it would take to cover it.
//
// The cuts are counted in pieces, a band or a word at a time. The few contacts that cross from one
// piece to the next are put right afterward.
part proofs/cuts_between_columns, proofs/cuts_between_rows, proofs/tally

import masks
import cpu/simd512
import ./band { Band, inside_bits, load, max_rows, store }
import ./bitmap { Bitmap, has_bit, is_inside_mask, is_on, is_set, shows_row, takes_lowest_bit }
import ./cells { CellHeight, cell_width }
import ./cutting { Cut, excess }
import ./drawing { dot_bit }

// Which coordinate gives a cut's position. A cut at some x runs from top to bottom.
pub type Axis = x | y

// The most dots across that a single line has.
pub type LineWidth = Int where it >= 1

// The count for a cut just before each column of cells, and for one just before each line of them.
pub data Counts { columns: List<Int>, lines: List<Int> }

pub fn Counts.along(self, axis: Axis) -> [Int] {
  if axis is :x { @columns } else { @lines }
}

// Whether there's a count for each column and line of a drawing's cells, and each is right.
pub spec fn Counts.are_of(
  self,
  picture: Bitmap,
  height: Int,
  cell_height: CellHeight,
  line_width: LineWidth,
) -> Bool {
  @columns.size == picture.width.ceil_div(cell_width)
    and @lines.size == height.ceil_div(cell_height)
    and (every column, count in @columns {
      count == before_column(picture, column).lines_cut(0, height, line_width)
    })
    and every line, count in @lines {
      count == above_row(picture, cell_height * line).lines_cut(0, picture.width, line_width)
    }
}

pub spec fn before_column(picture: Bitmap, column: Int) -> Cut {
  Cut { picture, axis: :x, position: cell_width * column }
}

pub spec fn above_row(picture: Bitmap, y: Int) -> Cut { Cut { picture, axis: :y, position: y } }

// The part of a contact that's inside one band.
data Piece { column: Size, length: Size }

// What one band adds. `arriving` has the contacts that come from the band above, and `leaving` has
// those that start in this one and go on below.
pub type BandCounts {
  pub readonly top: Size,
  pub readonly bottom: Size,
  columns: List<u8>,
  lines: List<Int>,
  arriving: List<Piece> = [],
  leaving: List<Piece> = [],
}

// Adds up the bands, from the top. `contact_tops` has where each column's latest contact started.
pub type Tally {
  pub readonly line_width: LineWidth,
  pub readonly counts: Counts,
  contact_tops: List<Int>,
  pub readonly width: ProofOnly<Size>,
  pub readonly bands: ProofOnly<List<BandCounts>> = proof_only([]),
}
  claim @contact_tops.size == @counts.columns.size == @width.ceil_div(cell_width)
  claim every cell_height: CellHeight {
    if are_stacked(@bands, cell_height) {
      @counts.lines.size == bottom_of(@bands).ceil_div(cell_height)
    }
  }
  claim adds_up(@counts, @contact_tops, @bands, @width, @line_width)

pub fn Tally.new(width: Size, line_width: LineWidth) -> Tally {
  claim result.width == width, result.line_width == line_width, result.bands.is_empty()

  size = width.ceil_div(cell_width)
  counts = Counts { columns: List.filled(size, 0), lines: [] }
  Tally { line_width, counts, contact_tops: List.filled(size, 0), width: proof_only(width) }
}

pub fn Tally.add(edit self, next: BandCounts) {
  claim @bands == old @bands + [next], @width == old @width, @line_width == old @line_width

  @counts.lines.extend(next.lines)
  add_each(edit @counts.columns, next.columns)
  next.correct(@contact_tops, @line_width, edit @counts.columns)
  next.move_tops(edit @contact_tops)
  proof next.keeps_adding_up(
    old @counts,
    old @contact_tops,
    @counts,
    @contact_tops,
    @bands,
    @width,
    @line_width,
  )
  @bands = proof_only(@bands + [next])
}

pub fn Tally.finish(take self) -> Counts {
  claim result == @counts
  claim every picture: Bitmap {
    every cell_height: CellHeight {
      if picture.width == @width and are_bands_of(@bands, picture, cell_height, @line_width) {
        result.are_of(picture, bottom_of(@bands), cell_height, @line_width)
      }
    }
  }

  @counts
}

simd fn add_each(edit totals: [Int], counts: [u8]) {
  require totals.size <= counts.size
  claim every i, total in totals { total == (old totals)[i] + counts[i] }

  for i in 0..totals.size { totals[i] += counts[i] }
}

fn BandCounts.correct(self, contact_tops: [Int], line_width: LineWidth, edit totals: [Int]) {
  proved require totals.size == contact_tops.size
  claim every column, total in totals {
    total
      == (old totals)[column]
        - correction(@arriving, column, @top - contact_tops[column], line_width)
  }

  for piece in @arriving {
    totals[piece.column] -= overcount(@top - contact_tops[piece.column], piece.length, line_width)
  }
}

fn BandCounts.move_tops(self, edit contact_tops: [Int]) {
  claim every column, top in contact_tops {
    has_moved_top(@leaving, @bottom, column, (old contact_tops)[column], top)
  }

  for piece in @leaving { contact_tops[piece.column] = @bottom - piece.length }
}

// Returns by how much the counts for two parts of a contact exceed the count for the whole.
fn overcount(first: Size, second: Size, line_width: LineWidth) -> Int {
  claim result == excess(first, second, line_width)

  (first_rest, second_rest) = (first % line_width, second % line_width)
  Int((first_rest > 0) & (second_rest > 0) & (first_rest + second_rest <= line_width))
}

pub fn count(rows: Band, cell_height: CellHeight, line_width: LineWidth) -> BandCounts {
  require rows.margin >= 1, 1 <= rows.bottom - rows.top <= max_rows
  claim result.top == rows.top, result.bottom == rows.bottom, result.has_each_line(cell_height)
  claim result.describes(rows.dots(), cell_height, line_width)

  var found = BandCounts {
    top: rows.top,
    bottom: rows.bottom,
    columns: List.filled(4 * rows.stride().round_up(64), u8(0)),
    lines: count_lines(rows, cell_height, line_width),
  }

  if line_width <= 4 {
    count_columns<2>(rows, line_width, edit found)
  } else {
    count_columns<8>(rows, line_width, edit found)
  }

  found.columns[0] = 0  // What was loaded to the left of this cut is the end of another row.
  found
}

// Follows 256 cuts at once down the band. Each has the bit of the dot on its right, and counts down
// the rows to its next line in `digits` vectors, one for each binary digit.
simd fn count_columns<digits>(rows: Band, line_width: LineWidth, edit found: BandCounts) {
  require 1 <= rows.bottom - rows.top <= max_rows
  proved require min(line_width, max_rows) <= 1 << digits,
    found.arriving.is_empty(),
    found.leaving.is_empty()
  claim found.has_columns(rows.dots(), rows.top, rows.bottom, line_width, rows.width)

  simd512.enable()
  for block in 0..rows.stride().ceil_div(64) {
    invariant found.has_columns(rows.dots(), rows.top, rows.bottom, line_width, 256 * block)

    offset = 64 * block
    (totals, unbroken) = follow_cuts<digits>(rows, offset, line_width)
    store(edit found.columns, 4 * offset, interleave(totals))
    add_arriving(rows, offset, unbroken, edit found.arriving)
    add_leaving(rows, offset, unbroken, edit found.leaving)
  }
}

// Returns each cut's count, and the cuts whose contact lasts the whole height of the band.
inline fn follow_cuts<digits>(
  rows: Band,
  offset: Size,
  line_width: LineWidth,
) -> ([[u8; 64]; 4], [u8; 64]) {
  require 1 <= rows.bottom - rows.top <= max_rows
  proved require min(line_width, max_rows) <= 1 << digits
  claim shows_unbroken(result.1, rows, offset)
  claim every i in 0..256 {
    if is_inner(rows.dots(), 4 * offset + i) {
      result.0[i % 4][i / 4]
        == before_column(rows.dots(), 4 * offset + i).lines_cut(rows.top, rows.bottom, line_width)
    }
  }

  // No piece is longer than the band, so any wider line gives the same counts.
  period = u8(min(line_width, max_rows))
  (bytes, stride) = (rows.bytes[..], rows.stride())
  var at: Int = rows.start(rows.top - 1) + offset
  var last = sides(bytes, at), countdown = [[u8(0); 64]; digits]
  var totals = [[u8(0); 64]; 4], unbroken = [u8(0xff); 64]
  proof loads_sides(last, rows.dots(), offset, rows.top - 1, at)
  for done in 0..rows.bottom - rows.top {
    spec y = rows.top + done

    // This takes the guards out of the sums.
    invariant every pair in 0..4 {
      every k in 0..64 { totals[pair][k] <= done }
    }

    invariant at == rows.dots().start + (y - 1) * stride + offset,
      shows_sides(last, rows.dots(), offset, y - 1)

    // Each cut's countdown and total are right for the rows so far.
    invariant follows_all(rows, offset, y, line_width, countdown, totals, unbroken)

    spec (was_countdown, were_totals, was_unbroken) = (countdown, totals, unbroken)
    at += stride
    now = sides(bytes, at)
    proof loads_sides(now, rows.dots(), offset, y, at)
    contact = in_both(now[0], now[1])
    due = count_down(edit countdown, contact, period)
    cut = new_lines(now, last, due)
    unbroken = in_both(unbroken, contact)
    totals = plus_cuts(totals, cut)
    prove every i in 0..256 {
      followed = before_column(rows.dots(), 4 * offset + i)
      if is_inner(rows.dots(), 4 * offset + i) {
        follows(
          followed,
          rows.top,
          y + 1,
          line_width,
          rows_left(countdown, i),
          totals[i % 4][i / 4],
          lane(unbroken, i),
        )
      }
    } by {
      own = before_column(rows.dots(), 4 * offset + i)
      prove lane(last[0], i) == own.has_dot_before(y - 1),
        lane(last[1], i) == own.has_dot_after(y - 1)
      follows_row(
        own,
        rows.top,
        y,
        line_width,
        rows_left(was_countdown, i),
        were_totals[i % 4][i / 4],
        lane(was_unbroken, i),
      )
    }

    last = now
  }

  (totals, unbroken)
}

// Returns the cuts whose countdown had run out. It's cleared where there's no contact.
inline fn count_down<digits>(
  edit countdown: [[u8; 64]; digits],
  contact: [u8; 64],
  period: u8,
) -> [u8; 64] {
  require period >= 1
  proved require period <= 1 << digits
  claim has_counted_down(old countdown, countdown, contact, period, result)

  var lowered = [[u8(0); 64]; digits], due = [u8(0xff); 64]
  for digit in 0..digits {
    invariant every k in 0..64 { due[k] == borrows(countdown, k, digit) }
    invariant every other in 0..digit {
      every k in 0..64 {
        lowered[other][k] == countdown[other][k] ^ borrows(countdown, k, other)
      }
    }

    for k in 0..64 {
      (lowered[digit][k], due[k]) = (countdown[digit][k] ^ due[k], due[k] & ~countdown[digit][k])
    }
  }

  for digit in 0..digits {
    countdown[digit] = restarted(lowered[digit], contact, ((period - 1) >> digit) & 1 == 1, due)
  }

  proof counts_all_down(old countdown, countdown, contact, period, due)
  due
}

// A countdown that has just run out is all ones, so a mask gives it its new digit.
inline fn restarted(
  digit: [u8; 64],
  contact: [u8; 64],
  starts_as_one: Bool,
  due: [u8; 64],
) -> [u8; 64] {
  claim every k in 0..64 {
    result[k] == digit[k] & contact[k] & ((if starts_as_one { u8(0xff) } else { 0 }) | ~due[k])
  }

  restart: u8 = if starts_as_one { 0xff } else { 0 }
  var masked = digit
  for k in 0..64 { masked[k] = digit[k] & contact[k] & (restart | ~due[k]) }
  masked
}

inline fn in_both(one: [u8; 64], other: [u8; 64]) -> [u8; 64] {
  claim every i in 0..256 { lane(result, i) == (lane(one, i) and lane(other, i)) }

  var both = one
  for k in 0..64 { both[k] &= other[k] }
  both
}

// A line is cut where a contact is due to be counted, or where the dots change sides.
inline fn new_lines(now: [[u8; 64]; 2], last: [[u8; 64]; 2], due: [u8; 64]) -> [u8; 64] {
  claim every i in 0..256 {
    (left, right) = (lane(now[0], i), lane(now[1], i))
    lane(result, i)
      == if left == right {
        left and lane(due, i)
      } else {
        lane(last[0], i) == right and lane(last[1], i) == left
      }
  }

  var cut = [u8(0); 64]
  for k in 0..64 {
    changes_side = (now[0][k] ^ now[1][k]) & (now[0][k] ^ last[0][k]) & (now[1][k] ^ last[1][k])
    cut[k] = (now[0][k] & now[1][k] & due[k]) | changes_side
  }

  cut
}

inline fn plus_cuts(totals: [[u8; 64]; 4], cut: [u8; 64]) -> [[u8; 64]; 4] {
  claim every i in 0..256 {
    result[i % 4][i / 4] == totals[i % 4][i / 4] + Int(lane(cut, i))
  }

  [
    plus_bit(totals[0], cut, 0x80),
    plus_bit(totals[1], cut, 0x20),
    plus_bit(totals[2], cut, 0x08),
    plus_bit(totals[3], cut, 0x02),
  ]
}

inline fn plus_bit(totals: [u8; 64], bytes: [u8; 64], bit: u8) -> [u8; 64] {
  claim every k in 0..64 { result[k] == totals[k] + Int(bytes[k] & bit != 0) }

  var sums = [u8(0); 64]
  for k in 0..64 { sums[k] = totals[k] + u8(bytes[k] & bit != 0) }
  sums
}

inline fn interleave(totals: [[u8; 64]; 4]) -> [u8; 256] {
  claim every i in 0..256 { result[i] == totals[i % 4][i / 4] }

  var block = [u8(0); 256]
  for k in 0..64 {
    for pair in 0..4 { block[4 * k + pair] = totals[pair][k] }
  }

  block
}

// Returns the dots on the left of each dot in 64 bytes, and then those dots themselves.
inline fn sides(bytes: [u8], at: Int) -> [[u8; 64]; 2] {
  require 1 <= at <= bytes.size - 64
  claim are_sides(result, bytes, at)

  (earlier, after) = (load<64>(bytes, at - 1), load<64>(bytes, at))
  var before = [u8(0); 64]
  for k in 0..64 { before[k] = (after[k] >> 1) | (earlier[k] <<% 7) }
  [before, after]
}

inline fn add_arriving(rows: Band, offset: Size, unbroken: [u8; 64], edit pieces: List<Piece>) {
  proved require rows.top < rows.bottom, shows_unbroken(unbroken, rows, offset)
  proved require has_arriving(pieces, rows.dots(), rows.top, rows.bottom, 4 * offset)
  claim has_arriving(pieces, rows.dots(), rows.top, rows.bottom, 4 * offset + 256)

  columns = crossed_columns(rows, offset, rows.top)
  for done, column in columns {
    invariant every other: Size {
      pieces.count(piece => piece.column == other)
        == (old pieces).count(piece => piece.column == other) + columns[..done].count_of(other)
    }

    spec cut = before_column(rows.dots(), column)
    proof cut.finds_first_contact(rows.top, rows.bottom)
    var end: Int = if is_unbroken(rows, offset, unbroken, column) { rows.bottom } else { rows.top }
    while end < rows.bottom and has_contact(rows, column, end) {
      invariant rows.top <= end <= rows.bottom, every y in rows.top..end { cut.has_contact(y) }

      end += 1
    }

    pieces.push(Piece { column, length: end - rows.top })
  }
}

inline fn add_leaving(rows: Band, offset: Size, unbroken: [u8; 64], edit pieces: List<Piece>) {
  proved require rows.top < rows.bottom, shows_unbroken(unbroken, rows, offset)
  proved require has_leaving(pieces, rows.dots(), rows.top, rows.bottom, 4 * offset)
  claim has_leaving(pieces, rows.dots(), rows.top, rows.bottom, 4 * offset + 256)

  columns = crossed_columns(rows, offset, rows.bottom)
  for done, column in columns {
    invariant are_leaving(pieces, rows.dots(), rows.top, rows.bottom)
    invariant every other: Size {
      if (other < 4 * offset or columns[..done].has(other))
          and is_leaving(rows.dots(), other, rows.top, rows.bottom) {
        any piece in pieces { piece.column == other }
      }
    }

    spec cut = before_column(rows.dots(), column)
    proof cut.finds_last_contact(rows.top, rows.bottom)
    var start: Int = if is_unbroken(rows, offset, unbroken, column) {
      rows.top
    } else {
      rows.bottom
    }

    while start >= rows.top and has_contact(rows, column, start - 1) {
      invariant start <= rows.bottom, every y in start..rows.bottom { cut.has_contact(y) }

      start -= 1
    }

    if start >= rows.top { pieces.push(Piece { column, length: rows.bottom - start }) }
  }
}

inline fn is_unbroken(rows: Band, offset: Size, unbroken: [u8; 64], column: Size) -> Bool {
  spec cut = before_column(rows.dots(), column)
  proved require shows_unbroken(unbroken, rows, offset), is_inner(rows.dots(), column)
  claim if result {
    every y in rows.top..rows.bottom { cut.has_contact(y) }
  }

  is_marked = unbroken[column / 4 - offset] & dot_bit(cell_width * column) != 0
  proof cut.finds_last_contact(rows.top, rows.bottom)
  is_marked
}

// Returns the column of each cut in 64 bytes that has a contact both in row y and in the one above.
inline fn crossed_columns(rows: Band, offset: Size, y: Size) -> List<Size> {
  claim every column in result { is_crossed(rows.dots(), column, y) }
  claim every column: Size {
    result.count_of(column)
      == Int(4 * offset <= column < 4 * offset + 256 and is_crossed(rows.dots(), column, y))
  }

  above = sides(rows.bytes, rows.start(y - 1) + offset)
  below = sides(rows.bytes, rows.start(y) + offset)
  proof loads_sides(above, rows.dots(), offset, y - 1, rows.start(y - 1) + offset)
  proof loads_sides(below, rows.dots(), offset, y, rows.start(y) + offset)
  crossing = in_both(in_both(above[0], above[1]), in_both(below[0], below[1]))
  prove every i in 0..256 {
    if is_inner(rows.dots(), 4 * offset + i) {
      lane(crossing, i) == is_crossed(rows.dots(), 4 * offset + i, y)
    }
  }

  marked_columns(crossing, offset, rows.width)
}

inline fn marked_columns(marks: [u8; 64], offset: Size, width: Size) -> List<Size> {
  claim every column: Size {
    result.count_of(column)
      == Int(0 < cell_width * column < width and lane(marks, column - 4 * offset))
  }

  var columns = List<Size>(), waiting = masks.bitmask_x64(k => marks[k] & 0xaa != 0)

  while waiting != 0 {
    invariant every column: Size {
      i = column - 4 * offset
      columns.count_of(column)
        == Int(0 < cell_width * column < width and lane(marks, i) and not has_bit(waiting, i / 4))
    }

    k = waiting.trailing_zeros()
    proof takes_lowest_bit(waiting)
    add_columns(marks[k], 4 * (offset + k), width, edit columns)
    waiting &= waiting - 1
  }

  columns
}

// Adds those that are marked of the four columns from `first`.
inline fn add_columns(marks: u8, first: Size, width: Size, edit columns: List<Size>) {
  claim every column: Size {
    columns.count_of(column)
      == (old columns).count_of(column) + Int(is_marked_in(marks, first, width, column))
  }

  var bits = marks & 0xaa
  while bits != 0 {
    invariant bits & 0x55 == 0
    invariant every other: Size {
      columns.count_of(other) + Int(is_marked_in(bits, first, width, other))
        == (old columns).count_of(other) + Int(is_marked_in(marks, first, width, other))
    }

    column = first + (7 - bits.trailing_zeros()) / 2
    if 0 < cell_width * column < width { columns.push(column) }
    bits &= bits - 1
  }
}

inline fn has_contact(rows: Band, column: Size, y: Int) -> Bool {
  claim result == before_column(rows.dots(), column).has_contact(y)

  rows.has_dot(cell_width * column - 1, y) & rows.has_dot(cell_width * column, y)
}

// Returns the count for each line of cells that starts in the band.
fn count_lines(rows: Band, cell_height: CellHeight, line_width: LineWidth) -> List<Int> {
  spec first = rows.top.ceil_div(cell_height)
  proved require rows.top <= rows.bottom
  claim first + result.size == rows.bottom.ceil_div(cell_height)
  claim every i, count in result {
    count == above_row(rows.dots(), cell_height * (first + i)).lines_cut(0, rows.width, line_width)
  }

  word_count = rows.width.ceil_div(64).round_up(8)
  inside = List.filled_by(word_count, word => inside_bits(64 * word, rows.width))
  combs = make_combs(line_width)
  var lines = List<Int>(), contacts = List.filled(word_count.round_up(64) + 1, u64(0))
  for line in rows.top.ceil_div(cell_height)..rows.bottom.ceil_div(cell_height) {
    invariant first + lines.size == line,
      every word in word_count..contacts.size { contacts[word] == 0 }

    lines.push(count_above(rows, cell_height * line, line_width, inside, combs, edit contacts))
  }

  lines
}

// The teeth of a comb are a line's width apart, and each bit is in one comb.
fn make_combs(line_width: LineWidth) -> List<u64> {
  claim are_combs(result, line_width)

  var combs = List.filled(min(line_width, 64), u64(0))
  for bit in 0..64 {
    invariant every index, comb in combs {
      every other in 0..64 {
        ((comb >> other) & 1 == 1) == (other < bit and other % line_width == index)
      }
    }

    combs[bit % line_width] |= u64(1) << bit
  }

  combs
}

inline fn count_above(
  rows: Band,
  y: Size,
  line_width: LineWidth,
  inside: [u64],
  combs: [u64],
  edit contacts: [u64],
) -> Int {
  spec cut = above_row(rows.dots(), y)
  proved require are_combs(combs, line_width), inside.size % 8 == 0, 64 * inside.size >= rows.width
  proved require every word, mask in inside { is_inside_mask(mask, 64 * word, rows.width) }
  proved require contacts.size % 64 == 1,
    every word in inside.size..contacts.size { contacts[word] == 0 }
  claim result == cut.lines_cut(0, rows.width, line_width)
  claim every word in inside.size..contacts.size { contacts[word] == 0 }

  in_words = count_in_words(rows, y, proof_only(line_width), inside, combs, edit contacts)

  proof skips_words(cut, inside.size, contacts.size, line_width)
  proof cut.ends_at_edge(64 * inside.size, line_width)
  in_words - overcount_between_words(proof_only(cut), contacts, line_width)
}

// Counts for the cut above row y, as if each word stood alone, and stores the words' contacts.
simd fn count_in_words(
  rows: Band,
  y: Size,
  line_width: ProofOnly<LineWidth>,
  inside: [u64],
  combs: [u64],
  edit contacts: [u64],
) -> Int {
  spec cut = above_row(rows.dots(), y)
  require contacts.size >= inside.size
  proved require are_combs(combs, line_width), inside.size % 8 == 0
  proved require every index, mask in inside { is_inside_mask(mask, 64 * index, rows.width) }
  claim result == word_counts(cut, inside.size, line_width)
  claim every index in 0..inside.size { shows_contacts(contacts[index], cut, 64 * index) }
  claim every index in inside.size..contacts.size { contacts[index] == (old contacts)[index] }

  simd512.enable()
  (upper, lower) = (rows.bytes[rows.start(y - 1)..], rows.bytes[rows.start(y)..])
  var totals = [0; 8], last_above = [u64(0); 8], last_below = [u64(0); 8], word: Size = 0
  while word + 8 <= inside.size {
    invariant word % 8 == 0, word <= inside.size, totals.sum() == word_counts(cut, word, line_width)
    invariant shows_row(last_above[7], rows.dots(), 64 * word - 64, y - 1)
    invariant shows_row(last_below[7], rows.dots(), 64 * word - 64, y)

    above = load_words(proof_only(rows.dots()), proof_only(y - 1), upper, word, inside)
    below = load_words(proof_only(rows.dots()), proof_only(y), lower, word, inside)
    (left_above, left_below) =
      (left_neighbors(above, last_above), left_neighbors(below, last_below))
    var contact = [u64(0); 8], changes = [u64(0); 8]
    for k in 0..8 {
      contact[k] = above[k] & below[k]
      changes[k] = (above[k] ^ below[k]) & (above[k] ^ left_above[k]) & (below[k] ^ left_below[k])
    }

    marks = add_teeth(changes, contact, combs)
    prove every k in 0..8 {
      left = 64 * (word + k)
      shows_contacts(contact[k], cut, left)
        and marks[k].count_ones() == cut.lines_cut(left, left + 64, line_width)
    } by {
      shifts_row(
        rows.dots(),
        y - 1,
        64 * (word + k),
        if k == 0 { last_above[7] } else { above[k - 1] },
        above[k],
      )
      shifts_row(
        rows.dots(),
        y,
        64 * (word + k),
        if k == 0 { last_below[7] } else { below[k - 1] },
        below[k],
      )
      compares_rows(cut, 64 * (word + k), above[k], below[k], left_above[k], left_below[k])
      counts_word(cut, 64 * (word + k), contact[k], changes[k], combs, line_width)
    }

    spec earlier = totals
    for k in 0..8 { totals[k] += marks[k].count_ones() }
    proof adds_eight_words(cut, word, earlier, totals, line_width)
    for k in 0..8 { contacts[word + k] = contact[k] }
    (last_above, last_below) = (above, below)
    word += 8
  }

  totals.sum()
}

inline fn add_teeth(changes: [u64; 8], contact: [u64; 8], combs: [u64]) -> [u64; 8] {
  claim every k in 0..8 {
    result[k] == changes[k] | teeth(contact[k], combs, combs.size)
  }

  var marks = changes
  for done, comb in combs {
    invariant every k in 0..8 { marks[k] == changes[k] | teeth(contact[k], combs, done) }

    for k in 0..8 { marks[k] |= covered_teeth(contact[k], comb) }
  }

  marks
}

// The carry from a contact's end clears all of it, which shows the teeth that it covers.
inline fn covered_teeth(contact: u64, comb: u64) -> u64 {
  ends = contact & ~(contact <<% 1)
  contact & ~(contact +% (ends & comb)) & comb
}

inline fn load_words(
  picture: ProofOnly<Bitmap>,
  y: ProofOnly<Int>,
  row: [u8],
  first: Size,
  inside: [u64],
) -> [u64; 8] {
  spec start = picture.start + y * picture.stride()
  require first + 8 <= inside.size
  proved require 0 <= start <= picture.bytes.size, row == picture.bytes[start..]
  proved require every index, mask in inside { is_inside_mask(mask, 64 * index, picture.width) }
  claim every k in 0..8 { shows_row(result[k], picture, 64 * (first + k), y) }

  bytes = load<64>(row, 8 * first)
  var words = [u64(0); 8]
  for k in 0..8 { words[k] = bytes.load_be64(8 * k) & inside[first + k] }
  prove every k in 0..8 { shows_row(words[k], picture, 64 * (first + k), y) } by {
    loads_row(picture, y, first, bytes, k, inside[first + k])
  }

  words
}

inline fn left_neighbors(words: [u64; 8], earlier: [u64; 8]) -> [u64; 8] {
  claim every k in 0..8 {
    result[k] == (words[k] >> 1) | ((if k == 0 { earlier[7] } else { words[k - 1] }) <<% 63)
  }

  var moved = [u64(0); 8]
  for k in 0..8 {
    moved[k] = if k == 0 { earlier[7] } else { words[k - 1] }
  }

  for k in 0..8 { moved[k] = (words[k] >> 1) | (moved[k] <<% 63) }
  moved
}

simd fn overcount_between_words(
  cut: ProofOnly<Cut>,
  contacts: [u64],
  line_width: LineWidth,
) -> Int {
  proved require contacts.size % 64 == 1,
    every index, contact in contacts { shows_contacts(contact, cut, 64 * index) }
  claim result == word_excess(cut, contacts.size, line_width)

  simd512.enable()
  var extra = 0, first: Size = 0, last_word = -1, length = 0
  while first + 65 <= contacts.size {
    invariant first % 64 == 0, -1 <= last_word < first < contacts.size
    invariant extra == word_excess(cut, last_word + 2, line_width),
      length == cut.last_contact(0, 64 * last_word + 64)

    var crossings = crossings_after(proof_only(cut), contacts, first)
    while crossings != 0 {
      invariant extra == word_excess(cut, last_word + 2, line_width),
        length == cut.last_contact(0, 64 * last_word + 64)
      invariant every index in last_word + 2..first + 1 { not crosses(cut, 64 * index) }
      invariant every k in 0..64 {
        has_bit(crossings, k) == (first + k > last_word and crosses(cut, 64 * (first + k + 1)))
      }

      word = first + crossings.trailing_zeros()

      proof reaches_crossing(cut, last_word, word, contacts[word], contacts[word + 1], line_width)
      tail = (~contacts[word]).trailing_zeros()
      length = if tail == 64 and last_word == word - 1 { length + tail } else { tail }
      extra += overcount(length, (~contacts[word + 1]).leading_zeros(), line_width)
      last_word = word
      crossings &= crossings - 1
    }

    first += 64
  }

  proof skips_words(cut, last_word + 2, contacts.size, line_width)
  extra
}

// Has a bit for each of 64 words, which is set if a contact goes on from it into the next.
inline fn crossings_after(cut: ProofOnly<Cut>, contacts: [u64], first: Size) -> u64 {
  require first + 65 <= contacts.size
  proved require every index, contact in contacts { shows_contacts(contact, cut, 64 * index) }
  claim every k in 0..64 { has_bit(result, k) == crosses(cut, 64 * (first + k + 1)) }

  var crossings = u64(0)
  for group in 0..8 {
    invariant every k in 0..64 {
      has_bit(crossings, k)
        == (k < 8 * group and goes_on(contacts[first + k], contacts[first + k + 1]))
    }

    var lanes = u8(0)
    for k in 0..8 {
      word = first + 8 * group + k
      lanes |= if goes_on(contacts[word], contacts[word + 1]) { u8(1) << k } else { 0 }
    }

    prove every k in 0..8 {
      has_bit(u64(lanes), k)
        == goes_on(contacts[first + 8 * group + k], contacts[first + 8 * group + k + 1])
    }

    crossings |= u64(lanes) << (8 * group)
  }

  prove every k in 0..64 { has_bit(crossings, k) == crosses(cut, 64 * (first + k + 1)) } by {
    sees_crossing(cut, 64 * (first + k + 1), contacts[first + k], contacts[first + k + 1])
  }

  crossings
}

inline fn goes_on(contact: u64, next: u64) -> Bool { contact & (next >> 63) != 0 }
