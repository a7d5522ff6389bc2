// The cells on one sheet, which are a view of those of several sheets side by side.
part proofs/page

import masks
import cpu/simd512
import ./band { Band, load, store }
import ./bitmap { has_bit }
import ./braille { Encoding, used_height, used_width, vector_cells }
import ./breaks { Span }
import ./cells { CellHeight, block_cells, drawn_cell }

// A cell's position on its page.
pub data Spot { column: Size, line: Size }

// A column of the drawing, or of the paper beyond it, which may be further out than an Int can say.
pub type Column = i128

// Each line ends with this many zeros, so that a vector can start at any cell.
const slack = 64

// The most line ends that fit in a vector.
const vector_lines = 32

// Some columns of one row of pages. It's reused for the next ones, so that it stays in the cache.
pub type Grid { pub readonly columns: Span = Span { start: 0, end: 0 }, lines: List<List<u8>> = [] }
  claim every line in @lines { has_blank_slack(line) }

spec fn has_blank_slack(line: [u8]) -> Bool {
  every i, byte in line { i < line.size - slack or byte == 0 }
}

// The size is that of the part of the sheet that may be used, which ends at a page break. Anything
// past the end of a line, or below the last one, is free, so large paper takes no memory. `number`
// is where the cells for the page's number start, which may be beyond a break.
pub type Page {
  pub readonly width: Int,
  pub readonly height: Int,
  pub readonly number: Spot?,
  left: Size,
  lines: [List<u8>],
}
  claim every line in @lines { has_blank_slack(line) }

pub fn Grid.new() -> Grid { Grid {} }

pub spec fn Grid.line_count(self) -> Int { @lines.size }

// The column is one of the whole drawing, and the line counts from the top of the page.
pub spec fn Grid.cell(self, column: Int, line: Int) -> u8 {
  opaque

  claim if not 0 <= line < @line_count() { result == 0 }

  at = column - @columns.start
  if 0 <= line < @lines.size and 0 <= at < @lines[line].size - slack { @lines[line][at] } else { 0 }
}

// Replaces all that it holds with the lines `down` of the drawing, and at least the columns
// `across`. Those that aren't among the `needed` lines are left with any contents.
pub simd fn Grid.fill(
  edit self,
  rows: Band,
  cell_height: CellHeight,
  across: Span,
  down: Span,
  needed: Span,
) {
  claim @columns.start <= across.start, across.end <= @columns.end
  claim @line_count() == down.end - down.start
  claim every line in max(down.start, needed.start) - down.start
      ..min(down.end, needed.end) - down.start {
    every column: Column {
      @cell(column, line)
        == if @columns.has(column) {
          drawn_cell(rows.dots(), cell_height, column, down.start + line)
        } else {
          0
        }
    }
  }

  simd512.enable()
  start = across.start / 4 * 4
  size = (across.end - start).round_up(block_cells)
  @columns = Span { start, end: start + size }
  @lines.truncate(down.end - down.start)
  @lines.grow_to(down.end - down.start, [])
  for index, edit line in @lines {
    invariant every done in 0..index {
      if needed.has(down.start + done) {
        @lines[done].size == size + slack and every i in 0..size {
          @lines[done][i] == drawn_cell(rows.dots(), cell_height, start + i, down.start + done)
        }
      }
    }

    if line.size != size + slack {
      line.truncate(size)
      line.grow_to(size + slack, 0)
    }

    if not needed.start <= down.start + index < needed.end { continue }
    if cell_height == 3 {
      cells.pack_line<3>(rows, down.start + index, start / 4, edit line[..size])
    } else {
      cells.pack_line<4>(rows, down.start + index, start / 4, edit line[..size])
    }
  }
}

// `left` is a column of the whole drawing, here and below.
pub fn Grid.page(self, left: Size, width: Int, height: Int, number: Spot? = none) -> Page {
  claim result.number == number
  claim result.width == width, result.height == height, result.line_count() == @line_count()
  claim every line: Int {
    every column: Int {
      result.cell(column, line) == if 0 <= column < width { @cell(left + column, line) } else { 0 }
    }
  }

  Page { width, height, number, left: left - @columns.start, lines: @lines }
}

// Replaces all that it holds with just one page, which then starts at column 0.
pub fn Grid.copy_page(edit self, sheet: Page) {
  claim @line_count() == sheet.line_count()
  claim every line: Int {
    every column: Column { @cell(column, line) == sheet.cell(column, line) }
  }

  @columns = Span { start: 0, end: 0 }
  @lines.truncate(sheet.lines.size)
  @lines.grow_to(sheet.lines.size, [])
  for index, edit line in @lines {
    size = sheet.stored_width(sheet.lines[index])
    line.clear()
    if size > 0 {
      line.extend(sheet.lines[index][sheet.left..sheet.left + size])
    }

    line.grow_by(slack, 0)
  }
}

// Writes a label on the page that starts at `left`.
pub fn Grid.put(edit self, left: Size, start: Spot, text: [u8]) {
  claim @columns == old @columns, @line_count() == max((old self).line_count(), start.line + 1)

  // It changes no other cell.
  claim every line: Int {
    every column: Column {
      offset = column - left - start.column
      @cell(column, line)
        == if line == start.line and 0 <= offset < text.size {
          text[offset]
        } else {
          (old self).cell(column, line)
        }
    }
  }

  at = @make_room(left, start, text.size)
  @lines[start.line][at..at + text.size].copy_from(text)
}

// Marks a label's cells as taken. A space inside it has no dots, but isn't free for another to use.
pub fn Grid.reserve(edit self, left: Size, start: Spot, size: Size) {
  claim @columns == old @columns
  claim every line: Int {
    every column: Column {
      offset = column - left - start.column
      @cell(column, line)
        == if line == start.line and 0 <= offset < size {
          0xff
        } else {
          (old self).cell(column, line)
        }
    }
  }

  at = @make_room(left, start, size)
  @lines[start.line][at..at + size].fill(0xff)
}

// Returns where the cells start in their line.
inline fn Grid.make_room(edit self, left: Size, start: Spot, size: Size) -> Int {
  claim @columns == old @columns, @lines.size == max(old @lines.size, start.line + 1)
  claim result == left - @columns.start + start.column,
    result + size + slack <= @lines[start.line].size
  claim every line: Int {
    every column: Column { @cell(column, line) == (old self).cell(column, line) }
  }

  at = left - @columns.start + start.column
  @lines.grow_to(start.line + 1, [])
  @lines[start.line].grow_to(at + size + slack, 0)
  at
}

pub spec fn Page.line_count(self) -> Int { @lines.size }

pub spec fn Page.cells(self) -> List<List<u8>> {
  opaque

  claim result.size == max(@height, 0)
  claim every line in result { line.size == max(@width, 0) }
  claim every line in 0..@height {
    every column in 0..@width { result[line][column] == @cell(column, line) }
  }

  range_list(0, @height).map(line => range_list(0, @width).map(column => @cell(column, line)))
}

pub spec fn Page.cell(self, column: Int, line: Int) -> u8 {
  if 0 <= line < @lines.size and 0 <= column < min(@width, @lines[line].size - slack - @left) {
    @lines[line][@left + column]
  } else {
    0
  }
}

inline fn Page.stored_width(self, line: [u8]) -> Int {
  min(@width, max(line.size - slack - @left, 0))
}

// How many of a line's cells a label may use, if it's to keep a cell away from the number.
pub inline fn Page.usable_width(self, line: Size) -> Int {
  if @number is some(start) and line + 1 >= start.line {
    min(@width, start.column - 1)
  } else {
    @width
  }
}

// Whether a label of `size` cells fits at `start`, with a free cell all around it. Without that
// margin, a finger would read the drawing's dots as part of the label.
pub spec fn Page.has_room(self, start: Spot, size: Size) -> Bool {
  start.column + size <= @usable_width(start.line)
    and start.line < @height
    and every column in start.column - 1..start.column + size + 1 {
      not @is_taken(column, start.line)
    }
}

// Whether there are dots in this cell, or in the one above or below it.
pub spec fn Page.is_taken(self, column: Int, line: Int) -> Bool {
  @cell(column, line - 1) != 0 or @cell(column, line) != 0 or @cell(column, line + 1) != 0
}

// Returns the first column from `start` up to `end` that `is_taken`.
pub inline fn Page.first_taken(self, line: Size, start: Int, end: Int) -> Int? {
  claim if result is some(column) {
    start <= column < end and @is_taken(column, line)
  } else {
    every column in start..end { not @is_taken(column, line) }
  }

  var from = max(start, 0)
  stop = min(end, @width)
  while from < stop {
    taken = @taken_bits(line, from, stop)
    if taken != 0 { return from + taken.trailing_zeros() }
    from += 64
  }

  none
}

pub inline fn Page.last_taken(self, line: Size, start: Int, end: Int) -> Int? {
  claim if result is some(column) {
    start <= column < end and @is_taken(column, line)
  } else {
    every column in start..end { not @is_taken(column, line) }
  }

  first = max(start, 0)
  var stop = min(end, @width)
  while first < stop {
    from = max(stop - 64, first)
    taken = @taken_bits(line, from, stop)
    proof highest_bit_is_set(taken)
    if taken != 0 { return from + taken.bit_width() - 1 }
    stop = from
  }

  none
}

// Has a bit for each of the first 64 columns from `start` up to `end`.
inline fn Page.taken_bits(self, line: Size, start: Size, end: Int) -> u64 {
  claim every k in 0..64 {
    has_bit(result, k) == (start + k < end and @is_taken(start + k, line))
  }

  var taken = u64(0)
  for near in max(line - 1, 0)..min(line + 2, @lines.size) {
    invariant every k in 0..64 {
      has_bit(taken, k)
        == (start + k < end and any other in line - 1..near { @cell(start + k, other) != 0 })
    }

    taken |= @line_bits(near, start, end)
  }

  taken
}

inline fn Page.line_bits(self, line: Size, start: Size, end: Int) -> u64 {
  claim every k in 0..64 {
    has_bit(result, k) == (start + k < end and @cell(start + k, line) != 0)
  }

  count = min(end, @stored_width(@lines[line])) - start
  if count <= 0 { return 0 }
  used_bits(load<64>(@lines[line], @left + start)) & lowest_bits(count)
}

// Has a bit for each cell, from the lowest, which is set if it has dots.
inline fn used_bits(block: [u8; 64]) -> u64 {
  claim every k in 0..64 { has_bit(result, k) == (block[k] != 0) }

  masks.bitmask_x64(k => block[k] != 0)
}

proof fn highest_bit_is_set(mask: u64) {
  claim if mask != 0 { has_bit(mask, mask.bit_width() - 1) }
}

inline fn lowest_bits(count: Int) -> u64 {
  if count >= 64 { ~u64(0) } else { (u64(1) << count) - 1 }
}

// Text that's written a vector at a time, and so needs spare bytes after its end.
pub data Output { bytes: List<u8>, size: Size = 0 }

pub fn Output.text(self) -> [u8] {
  claim result == @written()

  @bytes[..@size]
}

pub spec fn Output.written(self) -> [u8] { @bytes[..min(@size, @bytes.size)] }

pub fn Page.write(self, encoding: Encoding, edit output: Output) {
  proved require @is_writable(), output.size <= output.bytes.size
  claim output.size <= output.bytes.size
  claim output.written() == (old output).written() + encoding.page_text(@cells())

  cell_count = if @width <= vector_cells and @lines.size <= vector_lines {
    @width * @lines.size
  } else {
    @lines.sum(line => @stored_width(line))
  }

  needed = output.size + encoding.cell_bytes * cell_count + 2 * @lines.size + 2 * slack
  if output.bytes.size < needed { output.bytes.grow_to(needed + 4096, 0) }
  output.size += @store_text(encoding, edit output.bytes[output.size..])
  output.bytes[output.size] = braille.form_feed
  output.size += 1
}

pub spec fn Page.is_writable(self) -> Bool { @width >= 1 and 1 <= @line_count() <= @height }

// Returns the text's size. Each encoding gets its own copies of the loop.
simd fn Page.store_text(self, encoding: Encoding, edit text: [u8]) -> Size {
  proved require @is_writable()
  claim encoding.has_lines(text, result, @cells(), max(used_height(@cells()), 1))

  simd512.enable()
  match (encoding, @width > vector_cells or @lines.size > vector_lines) {
    (:unicode, false) => @store_narrow(:unicode, edit text)
    (:brf, false) => @store_narrow(:brf, edit text)
    (:unicode, true) => @store_any(:unicode, edit text)
    (:brf, true) => @store_any(:brf, edit text)
  }
}

// Visits only the lines that have dots, and follows each with enough line ends for all the rest.
inline fn Page.store_narrow(self, encoding: Encoding, edit text: [u8]) -> Size {
  require @lines.size <= vector_lines
  proved require @is_writable(), @width <= vector_cells
  claim encoding.has_lines(text, result, @cells(), max(used_height(@cells()), 1))

  used = @used_in_lines()
  var waiting = masks.bitmask_x32(k => used[k] != 0)
  var line_ends = [u8(0); 64], cell_count = 0, index = 0
  for k in 0..64 { line_ends[k] = encoding.line_end[k % encoding.line_end.size] }
  prove encoding.has_line_ends(line_ends, 0, vector_lines)
  store(edit text, 0, line_ends)
  spec var done = 0
  while waiting != 0 {
    invariant 0 <= done <= @lines.size, index == max(done - 1, 0), cell_count >= 0
    invariant every k in 0..vector_lines {
      ((waiting >> k) & 1 == 1) == (k >= done and used[k] != 0)
    }

    // The lines so far are written, and are followed by line ends for all the rest.
    invariant is_padded(encoding, text, @cells(), done, cell_count)

    index = waiting.trailing_zeros()
    proof takes_lowest_bit(waiting)
    prove done <= index < @lines.size, used[index] != 0, every k in done..index { used[k] == 0 }
    proof skips_blank_lines(encoding, text, @cells(), done, index, cell_count)
    @store_line(encoding, index, used[index].bit_width(), line_ends, edit cell_count, edit text)
    waiting &= waiting - 1
    spec done = index + 1
  }

  proof @ends_at(done)
  (index + 1) * encoding.line_end.size + encoding.cell_bytes * cell_count
}

// Returns the `used_bits` of each line of a narrow page.
inline fn Page.used_in_lines(self) -> [u64; vector_lines] {
  require @lines.size <= vector_lines
  proved require @is_writable(), @width <= vector_cells
  claim every k in 0..@lines.size { result[k].bit_width() == used_width(@cells()[k]) }
  claim every k in @lines.size..vector_lines { result[k] == 0 }

  (left, on_page) = (@left, lowest_bits(@width))
  var used = [u64(0); vector_lines]
  for index, line in @lines {
    invariant every k in 0..index { used[k].bit_width() == used_width(@cells()[k]) }

    if line.size >= left + slack { used[index] = used_bits(load<64>(line, left)) & on_page }
    proof @last_used(index, 0, used[index])
  }

  used
}

// `cell_count` is how many cells have been stored, and `size` is how many this line adds.
inline fn Page.store_line(
  self,
  encoding: Encoding,
  index: Size,
  size: Size,
  line_ends: [u8; 64],
  edit cell_count: Int,
  edit text: [u8],
) {
  proved require @is_writable(), @width <= vector_cells, index < min(@lines.size, vector_lines)
  proved require size == used_width(@cells()[index]),
    encoding.has_line_ends(line_ends, 0, vector_lines)
  proved require is_padded(encoding, text, @cells(), index, cell_count)
  claim is_padded(encoding, text, @cells(), index + 1, cell_count), cell_count >= old cell_count

  earlier_ends = index * encoding.line_end.size
  at = earlier_ends + encoding.cell_bytes * cell_count
  @store_block(encoding, index, 0, load<64>(@lines[index], @left), at, edit text)
  cell_count += size
  store(edit text, earlier_ends + encoding.cell_bytes * cell_count, line_ends)
  proof encoding.adds_line(old text, text, at, @cells(), index)
}

// Stores the cells from `column` on, of a line whose text starts at `at`.
inline fn Page.store_block(
  self,
  encoding: Encoding,
  index: Size,
  column: Size,
  block: [u8; 64],
  at: Size,
  edit text: [u8],
) {
  proved require @is_writable(), index < @lines.size, column < @width
  proved require @left + column + 64 <= @lines[index].size
  proved require every k in 0..64 { block[k] == @lines[index][@left + column + k] }
  proved require encoding.has_cells(text, at, @cells()[index], column)
  claim encoding.has_cells(text, at, @cells()[index], min(column + vector_cells, @width))
  claim at <= text.size, text[..at] == (old text)[..at]

  encoding.store_cells(block, edit text, at + encoding.cell_bytes * column)
  prove every k in column..min(column + vector_cells, @width) {
    encoding.has_cell(text, at, k, @cells()[index][k])
  }
}

inline fn Page.store_any(self, encoding: Encoding, edit text: [u8]) -> Size {
  proved require @is_writable()
  claim encoding.has_lines(text, result, @cells(), max(used_height(@cells()), 1))

  var at = 0, end: Int = encoding.line_end.size
  spec var kept = 0
  for index in 0..@lines.size {
    invariant 0 <= kept <= index, kept == 0 or used_width(@cells()[kept - 1]) > 0
    invariant every k in kept..index { used_width(@cells()[k]) == 0 }
    invariant if index == 0 {
      at == 0 and end == encoding.line_end.size
    } else {
      end <= at and encoding.has_lines(text, end, @cells(), max(kept, 1))
    }

    spec (before, start) = (text, at)
    used = @store_wide_line(encoding, index, at, edit text)
    at += encoding.cell_bytes * used
    encoding.store_line_end(edit text, at)
    proof encoding.adds_line(before, text, start, @cells(), index)
    at += encoding.line_end.size
    if used > 0 {
      end = at
      spec kept = index + 1
    }
  }

  end
}

// Returns how many of the line's cells count.
inline fn Page.store_wide_line(
  self,
  encoding: Encoding,
  index: Size,
  at: Size,
  edit text: [u8],
) -> Int {
  proved require @is_writable(), index < @lines.size, at <= text.size
  claim result == used_width(@cells()[index]), encoding.has_cells(text, at, @cells()[index], result)
  claim text[..at] == (old text)[..at]

  line = @lines[index]
  var used = 0, column = 0
  while column < @stored_width(line) {
    invariant encoding.has_cells(text, at, @cells()[index], min(column, @width))
    invariant used >= 0, used == 0 or @cell(used - 1, index) != 0
    invariant every k in used..column { @cell(k, index) == 0 }

    block = load<64>(line, @left + column)
    @store_block(encoding, index, column, block, at, edit text)
    bits = used_bits(block) & lowest_bits(@width - column)
    prove every k in 0..64 { has_bit(bits, k) == (@cell(column + k, index) != 0) }
    proof @last_used(index, column, bits)
    if bits != 0 { used = column + bits.bit_width() }
    column += vector_cells
  }

  used
}
