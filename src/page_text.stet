// Writes a page's cells as text, a vector at a time.
part of page

// The most line ends that fit in a vector.
const vector_lines = 32

// Text that's written a vector at a time, and so needs spare bytes after its end.
pub data Output { bytes: List<u8>, size: Size = 0 }

pub fn Output.text(self) -> [u8] {
  claim result == @written()

  @bytes[..@size]
}

pub spec fn Output.written(self) -> [u8] { @bytes[..min(@size, @bytes.size)] }

pub fn Page.write(self, encoding: Encoding, edit output: Output) {
  proved require @is_writable(), output.size <= output.bytes.size
  claim output.size <= output.bytes.size
  claim output.written() == (old output).written() + encoding.page_text(@cells())

  cell_count = if @width <= vector_cells and @lines.size <= vector_lines {
    @width * @lines.size
  } else {
    @lines.sum(line => @stored_width(line))
  }

  needed = output.size + encoding.cell_bytes * cell_count + 2 * @lines.size + 2 * slack
  if output.bytes.size < needed { output.bytes.grow_to(needed + 4096, 0) }
  output.size += @store_text(encoding, edit output.bytes[output.size..])
  output.bytes[output.size] = braille.form_feed
  output.size += 1
}

pub spec fn Page.is_writable(self) -> Bool { @width >= 1 and 1 <= @line_count() <= @height }

// Returns the text's size. Each encoding gets its own copies of the loop.
simd fn Page.store_text(self, encoding: Encoding, edit text: [u8]) -> Size {
  proved require @is_writable()
  claim encoding.has_lines(text, result, @cells(), max(used_height(@cells()), 1))

  simd512.enable()
  match (encoding, @width > vector_cells or @lines.size > vector_lines) {
    (:unicode, false) => @store_narrow(:unicode, edit text)
    (:brf, false) => @store_narrow(:brf, edit text)
    (:unicode, true) => @store_any(:unicode, edit text)
    (:brf, true) => @store_any(:brf, edit text)
  }
}

// Visits only the lines that have dots, and follows each with enough line ends for all the rest.
inline fn Page.store_narrow(self, encoding: Encoding, edit text: [u8]) -> Size {
  require @lines.size <= vector_lines
  proved require @is_writable(), @width <= vector_cells
  claim encoding.has_lines(text, result, @cells(), max(used_height(@cells()), 1))

  used = @used_in_lines()
  var waiting = masks.bitmask_x32(k => used[k] != 0)
  var line_ends = [u8(0); 64], cell_count = 0, index = 0
  for k in 0..64 { line_ends[k] = encoding.line_end[k % encoding.line_end.size] }
  prove encoding.has_line_ends(line_ends, 0, vector_lines)
  store(edit text, 0, line_ends)
  spec var done = 0
  while waiting != 0 {
    invariant 0 <= done <= @lines.size, index == max(done - 1, 0), cell_count >= 0
    invariant every k in 0..vector_lines {
      ((waiting >> k) & 1 == 1) == (k >= done and used[k] != 0)
    }

    // The lines so far are written, and are followed by line ends for all the rest.
    invariant is_padded(encoding, text, @cells(), done, cell_count)

    index = waiting.trailing_zeros()
    proof takes_lowest_bit(waiting)
    prove done <= index < @lines.size, used[index] != 0, every k in done..index { used[k] == 0 }
    proof skips_blank_lines(encoding, text, @cells(), done, index, cell_count)
    @store_line(encoding, index, used[index].bit_width(), line_ends, edit cell_count, edit text)
    waiting &= waiting - 1
    spec done = index + 1
  }

  proof @ends_at(done)
  (index + 1) * encoding.line_end.size + encoding.cell_bytes * cell_count
}

// Returns the `used_bits` of each line of a narrow page.
inline fn Page.used_in_lines(self) -> [u64; vector_lines] {
  require @lines.size <= vector_lines
  proved require @is_writable(), @width <= vector_cells
  claim every k in 0..@lines.size { result[k].bit_width() == used_width(@cells()[k]) }
  claim every k in @lines.size..vector_lines { result[k] == 0 }

  (left, on_page) = (@left, lowest_bits(@width))
  var used = [u64(0); vector_lines]
  for index, line in @lines {
    invariant every k in 0..index { used[k].bit_width() == used_width(@cells()[k]) }

    if line.size >= left + slack { used[index] = used_bits(load<64>(line, left)) & on_page }
    proof @last_used(index, 0, used[index])
  }

  used
}

// `cell_count` is how many cells have been stored, and `size` is how many this line adds.
inline fn Page.store_line(
  self,
  encoding: Encoding,
  index: Size,
  size: Size,
  line_ends: [u8; 64],
  edit cell_count: Int,
  edit text: [u8],
) {
  proved require @is_writable(), @width <= vector_cells, index < min(@lines.size, vector_lines)
  proved require size == used_width(@cells()[index]),
    encoding.has_line_ends(line_ends, 0, vector_lines)
  proved require is_padded(encoding, text, @cells(), index, cell_count)
  claim is_padded(encoding, text, @cells(), index + 1, cell_count), cell_count >= old cell_count

  earlier_ends = index * encoding.line_end.size
  at = earlier_ends + encoding.cell_bytes * cell_count
  @store_block(encoding, index, 0, load<64>(@lines[index], @left), at, edit text)
  cell_count += size
  store(edit text, earlier_ends + encoding.cell_bytes * cell_count, line_ends)
  proof encoding.adds_line(old text, text, at, @cells(), index)
}

// Stores the cells from `column` on, of a line whose text starts at `at`.
inline fn Page.store_block(
  self,
  encoding: Encoding,
  index: Size,
  column: Size,
  block: [u8; 64],
  at: Size,
  edit text: [u8],
) {
  proved require @is_writable(), index < @lines.size, column < @width
  proved require @left + column + 64 <= @lines[index].size
  proved require every k in 0..64 { block[k] == @lines[index][@left + column + k] }
  proved require encoding.has_cells(text, at, @cells()[index], column)
  claim encoding.has_cells(text, at, @cells()[index], min(column + vector_cells, @width))
  claim at <= text.size, text[..at] == (old text)[..at]

  encoding.store_cells(block, edit text, at + encoding.cell_bytes * column)
  prove every k in column..min(column + vector_cells, @width) {
    encoding.has_cell(text, at, k, @cells()[index][k])
  }
}

inline fn Page.store_any(self, encoding: Encoding, edit text: [u8]) -> Size {
  proved require @is_writable()
  claim encoding.has_lines(text, result, @cells(), max(used_height(@cells()), 1))

  var at = 0, end: Int = encoding.line_end.size
  spec var kept = 0
  for index in 0..@lines.size {
    invariant 0 <= kept <= index, kept == 0 or used_width(@cells()[kept - 1]) > 0
    invariant every k in kept..index { used_width(@cells()[k]) == 0 }
    invariant if index == 0 {
      at == 0 and end == encoding.line_end.size
    } else {
      end <= at and encoding.has_lines(text, end, @cells(), max(kept, 1))
    }

    spec (before, start) = (text, at)
    used = @store_wide_line(encoding, index, at, edit text)
    at += encoding.cell_bytes * used
    encoding.store_line_end(edit text, at)
    proof encoding.adds_line(before, text, start, @cells(), index)
    at += encoding.line_end.size
    if used > 0 {
      end = at
      spec kept = index + 1
    }
  }

  end
}

// Returns how many of the line's cells count.
inline fn Page.store_wide_line(
  self,
  encoding: Encoding,
  index: Size,
  at: Size,
  edit text: [u8],
) -> Int {
  proved require @is_writable(), index < @lines.size, at <= text.size
  claim result == used_width(@cells()[index]), encoding.has_cells(text, at, @cells()[index], result)
  claim text[..at] == (old text)[..at]

  line = @lines[index]
  var used = 0, column = 0
  while column < @stored_width(line) {
    invariant encoding.has_cells(text, at, @cells()[index], min(column, @width))
    invariant used >= 0, used == 0 or @cell(used - 1, index) != 0
    invariant every k in used..column { @cell(k, index) == 0 }

    block = load<64>(line, @left + column)
    @store_block(encoding, index, column, block, at, edit text)
    bits = used_bits(block) & lowest_bits(@width - column)
    prove every k in 0..64 { has_bit(bits, k) == (@cell(column + k, index) != 0) }
    proof @last_used(index, column, bits)
    if bits != 0 { used = column + bits.bit_width() }
    column += vector_cells
  }

  used
}
