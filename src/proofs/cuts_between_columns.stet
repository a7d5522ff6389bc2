// What the vectors hold as they follow the cuts between columns down a band. Cut i of a block's 256
// is in byte i / 4, and has the bit of the dot on its right.
part of cuts

// The cut before the first column is left out, since it has nothing on its left.
spec fn is_inner(picture: Bitmap, column: Int) -> Bool { 0 < cell_width * column < picture.width }

spec fn lane(bytes: [u8; 64], i: Int) -> Bool { 0 <= i < 256 and is_set(bytes[i / 4], 2 * i) }

spec fn shows_sides(pair: [[u8; 64]; 2], picture: Bitmap, offset: Int, y: Int) -> Bool {
  opaque
  every i in 0..256 {
    cut = before_column(picture, 4 * offset + i)
    if is_inner(picture, 4 * offset + i) {
      lane(pair[0], i) == cut.has_dot_before(y) and lane(pair[1], i) == cut.has_dot_after(y)
    }
  }
}

proof fn loads_sides(pair: [[u8; 64]; 2], picture: Bitmap, offset: Size, y: Int, at: Int) {
  require at == picture.start + y * picture.stride() + offset, are_sides(pair, picture.bytes, at)
  claim shows_sides(pair, picture, offset, y)

  prove every i in 0..256 {
    x = 8 * offset + 2 * i
    if 0 < x < picture.width {
      lane(pair[0], i) == picture.has_dot(x - 1, y) and lane(pair[1], i) == picture.has_dot(x, y)
    }
  } by {
    shifts_byte(picture.bytes[at + i / 4 - 1], picture.bytes[at + i / 4], i)
  }
}

spec fn are_sides(pair: [[u8; 64]; 2], bytes: [u8], at: Int) -> Bool {
  1 <= at <= bytes.size - 64 and every k in 0..64 {
    pair[0][k] == (bytes[at + k] >> 1) | (bytes[at + k - 1] <<% 7) and pair[1][k] == bytes[at + k]
  }
}

proof fn shifts_byte(earlier: u8, byte: u8, i: Size) {
  claim is_set((byte >> 1) | (earlier <<% 7), 2 * i)
    == is_set(if i % 4 == 0 { earlier } else { byte }, 2 * i - 1)
}

// The number whose binary digits are in the vectors, from the lowest.
spec fn rows_left(countdown: [[u8; 64]], i: Int) -> Int {
  opaque
  low_digits(countdown, i, countdown.size)
}

spec fn low_digits(countdown: [[u8; 64]], i: Int, count: Int) -> Int {
  if not 0 < count <= countdown.size { return 0 }
  low_digits(countdown, i, count - 1)
    + if lane(countdown[count - 1], i) { 1 << (count - 1) } else { 0 }
}

// The cuts in byte k whose first `count` digits are all zero.
spec fn borrows(countdown: [[u8; 64]], k: Int, count: Int) -> u8 {
  opaque
  if not 0 < count <= countdown.size or not 0 <= k < 64 { return 0xff }
  borrows(countdown, k, count - 1) & ~countdown[count - 1][k]
}

spec fn next_digit(countdown: [[u8; 64]], contact: [u8; 64], period: u8, digit: Int, k: Int) -> u8 {
  opaque
  if not 0 <= digit < min(countdown.size, 8) or not 0 <= k < 64 or period == 0 { return 0 }
  restart: u8 = if (u8(period - 1) >> digit) & 1 == 1 { 0xff } else { 0 }
  (countdown[digit][k] ^ borrows(countdown, k, digit))
    & contact[k]
    & (restart | ~borrows(countdown, k, countdown.size))
}

proof fn borrows_only_stop(countdown: [[u8; 64]], i: Int, count: Int, more: Int) {
  require 0 <= count <= more <= countdown.size, 0 <= i < 256
  decreases more
  claim if is_set(borrows(countdown, i / 4, more), 2 * i) {
    is_set(borrows(countdown, i / 4, count), 2 * i)
  }

  if count < more { borrows_only_stop(countdown, i, count, more - 1) }
}

proof fn subtracts_one(
  before: [[u8; 64]],
  after: [[u8; 64]],
  contact: [u8; 64],
  period: u8,
  i: Int,
  count: Int,
) {
  spec low = low_digits(before, i, count)

  require 0 <= count <= before.size <= 8, after.size == before.size, 0 <= i < 256, period >= 1
  require every digit in 0..after.size {
    after[digit][i / 4] == next_digit(before, contact, period, digit, i / 4)
  }

  decreases count

  claim low >= 0, is_set(borrows(before, i / 4, count), 2 * i) == (low == 0)
  claim low_digits(after, i, count)
    == if not lane(contact, i) {
      0
    } else if is_set(borrows(before, i / 4, before.size), 2 * i) {
      (Int(period) - 1) % (1 << count)
    } else if low == 0 {
      (1 << count) - 1
    } else {
      low - 1
    }

  if count > 0 {
    subtracts_one(before, after, contact, period, i, count - 1)
    borrows_only_stop(before, i, count, before.size)
    (digit, borrow) = (count - 1, is_set(borrows(before, i / 4, count - 1), 2 * i))
    prove is_set(borrows(before, i / 4, count), 2 * i) == (borrow and not lane(before[digit], i))
    prove after[digit][i / 4] == next_digit(before, contact, period, digit, i / 4)
    prove lane(after[digit], i)
      == (lane(contact, i)
        and if is_set(borrows(before, i / 4, before.size), 2 * i) {
          (u8(period - 1) >> digit) & 1 == 1
        } else {
          lane(before[digit], i) != borrow
        })
  }
}

spec fn is_next_digit(
  vector: [u8; 64],
  before: [[u8; 64]],
  contact: [u8; 64],
  period: u8,
  digit: Int,
) -> Bool {
  opaque
  every k in 0..64 { vector[k] == next_digit(before, contact, period, digit, k) }
}

spec fn has_counted_down(
  before: [[u8; 64]],
  after: [[u8; 64]],
  contact: [u8; 64],
  period: u8,
  due: [u8; 64],
) -> Bool {
  every i in 0..256 {
    lane(due, i) == (rows_left(before, i) == 0)
      and rows_left(after, i) == next_countdown(rows_left(before, i), lane(contact, i), period)
  }
}

proof fn counts_all_down(
  before: [[u8; 64]],
  after: [[u8; 64]],
  contact: [u8; 64],
  period: u8,
  due: [u8; 64],
) {
  require before.size == 2 or before.size == 8,
    after.size == before.size,
    1 <= period <= 1 << before.size
  require every digit, vector in after { is_next_digit(vector, before, contact, period, digit) }
  require every k in 0..64 { due[k] == borrows(before, k, before.size) }
  claim has_counted_down(before, after, contact, period, due)

  prove every i in 0..256 {
    lane(due, i) == (rows_left(before, i) == 0)
      and rows_left(after, i) == next_countdown(rows_left(before, i), lane(contact, i), period)
  } by {
    subtracts_one(before, after, contact, period, i, before.size)
  }
}

// Whether a cut's countdown, total and flag are right for the rows from `top` up to y.
spec fn follows(
  cut: Cut,
  top: Int,
  y: Int,
  line_width: LineWidth,
  countdown: Int,
  total: Int,
  is_whole: Bool,
) -> Bool {
  opaque

  claim if result {
    total == cut.lines_cut(top, y, line_width) and is_whole == (cut.last_contact(top, y) == y - top)
  }

  period = min(line_width, max_rows)
  rest = cut.last_contact(top, y) % period
  countdown == (if rest == 0 { 0 } else { period - rest })
    and total == cut.lines_cut(top, y, line_width)
    and is_whole == (cut.last_contact(top, y) == y - top)
}

proof fn follows_row(
  cut: Cut,
  top: Int,
  y: Int,
  line_width: LineWidth,
  countdown: Int,
  total: Int,
  is_whole: Bool,
) {
  spec period = min(line_width, max_rows)
  spec contact = cut.has_contact(y)
  spec counted = total + Int((contact and countdown == 0) or cut.changes_side(y))

  require top <= y < top + max_rows, follows(cut, top, y, line_width, countdown, total, is_whole)

  claim follows(
    cut,
    top,
    y + 1,
    line_width,
    next_countdown(countdown, contact, period),
    counted,
    is_whole and contact,
  )
}

spec fn next_countdown(countdown: Int, contact: Bool, period: Int) -> Int {
  if not contact { 0 } else if countdown == 0 { period - 1 } else { countdown - 1 }
}

spec fn follows_all<digits>(
  rows: Band,
  offset: Int,
  y: Int,
  line_width: LineWidth,
  countdown: [[u8; 64]; digits],
  totals: [[u8; 64]; 4],
  unbroken: [u8; 64],
) -> Bool {
  every i in 0..256 {
    if is_inner(rows.dots(), 4 * offset + i) {
      follows(
        before_column(rows.dots(), 4 * offset + i),
        rows.top,
        y,
        line_width,
        rows_left(countdown, i),
        totals[i % 4][i / 4],
        lane(unbroken, i),
      )
    }
  }
}

spec fn has_counts(
  columns: [u8],
  picture: Bitmap,
  top: Int,
  bottom: Int,
  line_width: LineWidth,
  end: Int,
) -> Bool {
  every column in 0..end {
    if is_inner(picture, column) {
      column < columns.size
        and columns[column] == before_column(picture, column).lines_cut(top, bottom, line_width)
    }
  }
}

spec fn is_crossed(picture: Bitmap, column: Int, y: Int) -> Bool {
  is_inner(picture, column) and crosses(before_column(picture, column), y)
}

spec fn has_arriving(pieces: [Piece], picture: Bitmap, top: Int, bottom: Int, end: Int) -> Bool {
  opaque
  (every piece in pieces {
    piece.length == before_column(picture, piece.column).first_contact(top, bottom)
  })
    and every column: Size {
      pieces.count(piece => piece.column == column)
        == Int(column < end and is_crossed(picture, column, top))
    }
}

// Whether a contact starts in the rows from `top` up to `bottom`, and goes on below them.
spec fn is_leaving(picture: Bitmap, column: Int, top: Int, bottom: Int) -> Bool {
  cut = before_column(picture, column)
  is_crossed(picture, column, bottom)
    and (cut.last_contact(top, bottom) < bottom - top or not cut.has_contact(top - 1))
}

spec fn are_leaving(pieces: [Piece], picture: Bitmap, top: Int, bottom: Int) -> Bool {
  every piece in pieces {
    is_leaving(picture, piece.column, top, bottom)
      and piece.length == before_column(picture, piece.column).last_contact(top, bottom)
  }
}

spec fn has_leaving(pieces: [Piece], picture: Bitmap, top: Int, bottom: Int, end: Int) -> Bool {
  opaque
  are_leaving(pieces, picture, top, bottom) and every column in 0..end {
    if is_leaving(picture, column, top, bottom) {
      any piece in pieces { piece.column == column }
    }
  }
}

// Whether it's right about the columns up to `end`.
spec fn BandCounts.has_columns(
  self,
  picture: Bitmap,
  top: Int,
  bottom: Int,
  line_width: LineWidth,
  end: Int,
) -> Bool {
  has_counts(@columns, picture, top, bottom, line_width, end)
    and has_arriving(@arriving, picture, top, bottom, end)
    and has_leaving(@leaving, picture, top, bottom, end)
}

spec fn shows_unbroken(unbroken: [u8; 64], rows: Band, offset: Int) -> Bool {
  opaque
  every i in 0..256 {
    if is_inner(rows.dots(), 4 * offset + i) and lane(unbroken, i) {
      before_column(rows.dots(), 4 * offset + i).last_contact(rows.top, rows.bottom)
        == rows.bottom - rows.top
    }
  }
}

spec fn is_marked_in(marks: u8, first: Int, width: Int, column: Int) -> Bool {
  first <= column < first + 4
    and 0 < cell_width * column < width
    and is_set(marks, 2 * (column - first))
}
