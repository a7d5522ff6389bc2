// The cells on one sheet, which are a view of those of several sheets side by side.
import masks
import cpu/simd512
import ./band { Band, load, store }
import ./braille { Encoding, vector_cells }
import ./breaks { Span }
import ./cells { CellHeight, block_cells, drawn_cell }

// A cell's position on its page.
pub data Spot { column: Size, line: Size }

// Each line ends with this many zeros, so that a vector can start at any cell.
const slack = 64

// The most line ends that fit in a vector.
const vector_lines = 32

// Some columns of one row of pages. It's reused for the next ones, so that it stays in the cache.
pub type Grid { pub readonly columns: Span = Span { start: 0, end: 0 }, lines: List<List<u8>> = [] }
  claim every line in @lines { has_blank_slack(line) }

spec fn has_blank_slack(line: [u8]) -> Bool {
  every i, byte in line { i < line.size - slack or byte == 0 }
}

// The size is that of the part of the sheet that may be used, which ends at a page break. Anything
// past the end of a line, or below the last one, is free, so large paper takes no memory.
pub type Page { pub readonly width: Int, pub readonly height: Int, left: Size, lines: [List<u8>] }

pub fn Grid.new() -> Grid { Grid {} }

pub spec fn Grid.line_count(self) -> Int { @lines.size }

// The column is one of the whole drawing, and the line counts from the top of the page.
pub spec fn Grid.cell(self, column: Int, line: Int) -> u8 {
  opaque

  claim if not 0 <= line < @line_count() { result == 0 }

  at = column - @columns.start
  if 0 <= line < @lines.size and 0 <= at < @lines[line].size - slack { @lines[line][at] } else { 0 }
}

// Replaces all that it holds with the lines `down` of the drawing, and at least the columns
// `across`. Those that aren't among the `needed` lines are left with any contents.
pub simd fn Grid.fill(
  edit self,
  rows: Band,
  cell_height: CellHeight,
  across: Span,
  down: Span,
  needed: Span,
) {
  claim @columns.start <= across.start, across.end <= @columns.end
  claim @line_count() == down.end - down.start
  claim every line in max(down.start, needed.start) - down.start
      ..min(down.end, needed.end) - down.start {
    every column: i128 {
      @cell(column, line)
        == if @columns.has(column) {
          drawn_cell(rows.dots(), cell_height, column, down.start + line)
        } else {
          0
        }
    }
  }

  simd512.enable()
  start = across.start / 4 * 4
  size = (across.end - start).round_up(block_cells)
  @columns = Span { start, end: start + size }
  @lines.truncate(down.end - down.start)
  @lines.grow_to(down.end - down.start, [])
  for index, edit line in @lines {
    invariant every other in @lines { has_blank_slack(other) }
    invariant every done in 0..index {
      if needed.has(down.start + done) {
        @lines[done].size == size + slack and every i in 0..size {
          @lines[done][i] == drawn_cell(rows.dots(), cell_height, start + i, down.start + done)
        }
      }
    }

    if line.size != size + slack {
      line.truncate(size)
      line.grow_to(size + slack, 0)
    }

    if not needed.start <= down.start + index < needed.end { continue }
    if cell_height == 3 {
      cells.pack_line<3>(rows, down.start + index, start / 4, edit line[..size])
    } else {
      cells.pack_line<4>(rows, down.start + index, start / 4, edit line[..size])
    }
  }
}

// `left` is a column of the whole drawing, here and in `put`.
pub fn Grid.page(self, left: Size, width: Int, height: Int) -> Page {
  Page { width, height, left: left - @columns.start, lines: @lines }
}

// Makes room for `size` cells of the page that starts at `left`, and has `change` set them.
pub fn Grid.put(edit self, left: Size, start: Spot, size: Size, change: fn(edit [u8])) {
  at = left - @columns.start + start.column
  @lines.grow_to(start.line + 1, [])
  edit line = @lines[start.line]
  line.grow_to(at + size + slack, 0)
  change(edit line[at..at + size])
}

pub fn Page.cell(self, column: Int, line: Int) -> u8 {
  if 0 <= line < @lines.size and 0 <= column < @stored_width(@lines[line]) {
    @lines[line][@left + column]
  } else {
    0
  }
}

inline fn Page.stored_width(self, line: [u8]) -> Int {
  min(@width, max(line.size - slack - @left, 0))
}

// Whether a label of `size` cells fits at `start`, with a free cell all around it. Without that
// margin, a finger would read the drawing's dots as part of the label.
pub spec fn Page.has_room(self, start: Spot, size: Size) -> Bool {
  start.column + size <= @width
    and start.line < @height
    and every column in start.column - 1..start.column + size + 1 {
      not @is_taken(column, start.line)
    }
}

// Whether there are dots in this cell, or in the one above or below it.
pub spec fn Page.is_taken(self, column: Int, line: Int) -> Bool {
  @cell(column, line - 1) != 0 or @cell(column, line) != 0 or @cell(column, line + 1) != 0
}

// Returns the first column from `start` up to `end` that `is_taken`.
pub inline fn Page.first_taken(self, line: Size, start: Int, end: Int) -> Int? {
  claim if result is some(column) {
    start <= column < end and @is_taken(column, line)
  } else {
    every column in start..end { not @is_taken(column, line) }
  }

  var from = max(start, 0)
  stop = min(end, @width)
  while from < stop {
    taken = @taken_bits(line, from, stop)
    if taken != 0 { return from + taken.trailing_zeros() }
    from += 64
  }

  none
}

pub inline fn Page.last_taken(self, line: Size, start: Int, end: Int) -> Int? {
  claim if result is some(column) {
    start <= column < end and @is_taken(column, line)
  } else {
    every column in start..end { not @is_taken(column, line) }
  }

  first = max(start, 0)
  var stop = min(end, @width)
  while first < stop {
    invariant stop <= end and every column in stop..end { not @is_taken(column, line) }

    from = max(stop - 64, first)
    taken = @taken_bits(line, from, stop)
    proof highest_bit_is_set(taken)
    if taken != 0 { return from + taken.bit_width() - 1 }
    stop = from
  }

  none
}

// Has a bit for each of the first 64 columns from `start` up to `end`.
inline fn Page.taken_bits(self, line: Size, start: Size, end: Int) -> u64 {
  claim every k in 0..64 {
    has_bit(result, k) == (start + k < end and @is_taken(start + k, line))
  }

  var taken = u64(0)
  for near in max(line - 1, 0)..min(line + 2, @lines.size) {
    count = min(end, @stored_width(@lines[near])) - start
    if count > 0 {
      taken |= used_bits(load<64>(@lines[near], @left + start)) & first_bits(count)
    }
  }

  taken
}

// Has a bit for each cell, from the lowest, which is set if it has dots.
inline fn used_bits(block: [u8; 64]) -> u64 {
  claim every k in 0..64 { has_bit(result, k) == (block[k] != 0) }

  masks.bitmask_x64(k => block[k] != 0)
}

proof fn highest_bit_is_set(mask: u64) {
  claim if mask != 0 { has_bit(mask, mask.bit_width() - 1) }
}

spec fn has_bit(mask: u64, k: Int) -> Bool { (mask >> k) & 1 == 1 }

inline fn first_bits(count: Int) -> u64 {
  if count >= 64 { ~u64(0) } else { (u64(1) << count) - 1 }
}

// Text that's written a vector at a time, and so needs spare bytes after its end.
pub data Output { bytes: List<u8>, size: Size = 0 }

pub fn Output.text(self) -> [u8] { @bytes[..@size] }

// Leaves out the blanks at the end of each line and of the page, and ends with a form feed. A blank
// page keeps one empty line, since some embossers ignore a form feed at the top of a sheet.
pub fn Page.write(self, encoding: Encoding, edit output: Output) {
  cell_count = if @width <= vector_cells {
    @width * @lines.size
  } else {
    @lines.sum(line => @stored_width(line))
  }

  needed = output.size + encoding.cell_bytes * cell_count + 2 * @lines.size + 2 * slack
  if output.bytes.size < needed { output.bytes.grow_to(needed + 4096, 0) }
  output.size += @store_text(encoding, edit output.bytes[output.size..])
  output.bytes[output.size] = braille.form_feed
  output.size += 1
}

// Returns the text's size. Each encoding gets its own copies of the loop.
simd fn Page.store_text(self, encoding: Encoding, edit text: [u8]) -> Size {
  simd512.enable()
  match (encoding, @width > vector_cells or @lines.size > vector_lines) {
    (:unicode, false) => @store_narrow(:unicode, edit text)
    (:brf, false) => @store_narrow(:brf, edit text)
    (:unicode, true) => @store_any(:unicode, edit text)
    (:brf, true) => @store_any(:brf, edit text)
  }
}

// Visits only the lines that have dots, and follows each with enough line ends for all the rest.
inline fn Page.store_narrow(self, encoding: Encoding, edit text: [u8]) -> Size {
  require @lines.size <= vector_lines

  (left, on_page) = (@left, first_bits(@width))
  var used = [u64(0); vector_lines]
  for index, line in @lines {
    if line.size >= left + slack { used[index] = used_bits(load<64>(line, left)) & on_page }
  }

  var waiting = masks.bitmask_x32(k => used[k] != 0)
  var line_ends = [u8(0); 64], cell_count = 0, index = 0
  for k in 0..64 { line_ends[k] = encoding.line_end[k % encoding.line_end.size] }
  store(edit text, 0, line_ends)
  while waiting != 0 {
    index = waiting.trailing_zeros()
    earlier_ends = index * encoding.line_end.size
    block = load<64>(@lines[index], left)
    encoding.store_cells(block, edit text, earlier_ends + encoding.cell_bytes * cell_count)
    cell_count += used[index].bit_width()
    store(edit text, earlier_ends + encoding.cell_bytes * cell_count, line_ends)
    waiting &= waiting - 1
  }

  (index + 1) * encoding.line_end.size + encoding.cell_bytes * cell_count
}

inline fn Page.store_any(self, encoding: Encoding, edit text: [u8]) -> Size {
  var at = 0, end: Int = encoding.line_end.size
  for line in @lines {
    var used = 0
    for column in 0..@stored_width(line) by vector_cells {
      block = load<64>(line, @left + column)
      encoding.store_cells(block, edit text, at + encoding.cell_bytes * column)
      bits = used_bits(block) & first_bits(@width - column)
      if bits != 0 { used = column + bits.bit_width() }
    }

    at += encoding.cell_bytes * used
    for index, byte in encoding.line_end.bytes { text[at + index] = byte }
    at += encoding.line_end.size
    if used > 0 { end = at }
  }

  end
}
