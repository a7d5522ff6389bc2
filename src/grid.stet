// The cells of several sheets side by side, as the drawing is packed and its labels are added.
part of page

// A column of the drawing, or of the paper beyond it, which may be further out than an Int can say.
pub type Column = i128

// Some columns of one row of pages. It's reused for the next ones, so that it stays in the cache.
pub type Grid { pub readonly columns: Span = Span { start: 0, end: 0 }, lines: List<List<u8>> = [] }
  claim every line in @lines { has_blank_slack(line) }

pub fn Grid.new() -> Grid { Grid {} }

pub spec fn Grid.line_count(self) -> Int { @lines.size }

// The column is one of the whole drawing, and the line counts from the top of the page.
pub spec fn Grid.cell(self, column: Int, line: Int) -> u8 {
  opaque

  claim if not 0 <= line < @line_count() { result == 0 }

  at = column - @columns.start
  if 0 <= line < @lines.size and 0 <= at < @lines[line].size - slack { @lines[line][at] } else { 0 }
}

// Replaces all that it holds with the lines `down` of the drawing, and at least the columns
// `across`. Those that aren't among the `needed` lines are left with any contents.
pub simd fn Grid.fill(
  edit self,
  rows: Band,
  cell_height: CellHeight,
  across: Span,
  down: Span,
  needed: Span,
) {
  claim @columns.start <= across.start, across.end <= @columns.end
  claim @line_count() == down.end - down.start
  claim every line in max(down.start, needed.start) - down.start
      ..min(down.end, needed.end) - down.start {
    every column: Column {
      @cell(column, line)
        == if @columns.has(column) {
          drawn_cell(rows.dots(), cell_height, column, down.start + line)
        } else {
          0
        }
    }
  }

  simd512.enable()
  start = across.start / 4 * 4
  size = (across.end - start).round_up(block_cells)
  @columns = Span { start, end: start + size }
  @lines.truncate(down.end - down.start)
  @lines.grow_to(down.end - down.start, [])
  for index, edit line in @lines {
    invariant every done in 0..index {
      if needed.has(down.start + done) {
        @lines[done].size == size + slack and every i in 0..size {
          @lines[done][i] == drawn_cell(rows.dots(), cell_height, start + i, down.start + done)
        }
      }
    }

    if line.size != size + slack {
      line.truncate(size)
      line.grow_to(size + slack, 0)
    }

    if not needed.start <= down.start + index < needed.end { continue }
    if cell_height == 3 {
      cells.pack_line<3>(rows, down.start + index, start / 4, edit line[..size])
    } else {
      cells.pack_line<4>(rows, down.start + index, start / 4, edit line[..size])
    }
  }
}

// `left` is a column of the whole drawing, here and below.
pub fn Grid.page(self, left: Size, width: Int, height: Int, number: Spot? = none) -> Page {
  claim result.number == number
  claim result.width == width, result.height == height, result.line_count() == @line_count()
  claim every line: Int {
    every column: Int {
      result.cell(column, line) == if 0 <= column < width { @cell(left + column, line) } else { 0 }
    }
  }

  Page { width, height, number, left: left - @columns.start, lines: @lines }
}

// Replaces all that it holds with just one page, which then starts at column 0.
pub fn Grid.copy_page(edit self, sheet: Page) {
  claim @line_count() == sheet.line_count()
  claim every line: Int {
    every column: Column { @cell(column, line) == sheet.cell(column, line) }
  }

  @columns = Span { start: 0, end: 0 }
  @lines.truncate(sheet.lines.size)
  @lines.grow_to(sheet.lines.size, [])
  for index, edit line in @lines {
    size = sheet.stored_width(sheet.lines[index])
    line.clear()
    if size > 0 {
      line.extend(sheet.lines[index][sheet.left..sheet.left + size])
    }

    line.grow_by(slack, 0)
  }
}

// Writes a label on the page that starts at `left`.
pub fn Grid.put(edit self, left: Size, start: Spot, text: [u8]) {
  claim @columns == old @columns, @line_count() == max((old self).line_count(), start.line + 1)

  // It changes no other cell.
  claim every line: Int {
    every column: Column {
      offset = column - left - start.column
      @cell(column, line)
        == if line == start.line and 0 <= offset < text.size {
          text[offset]
        } else {
          (old self).cell(column, line)
        }
    }
  }

  at = @make_room(left, start, text.size)
  @lines[start.line][at..at + text.size].copy_from(text)
}

// Marks a label's cells as taken. A space inside it has no dots, but isn't free for another to use.
pub fn Grid.reserve(edit self, left: Size, start: Spot, size: Size) {
  claim @columns == old @columns
  claim every line: Int {
    every column: Column {
      offset = column - left - start.column
      @cell(column, line)
        == if line == start.line and 0 <= offset < size {
          0xff
        } else {
          (old self).cell(column, line)
        }
    }
  }

  at = @make_room(left, start, size)
  @lines[start.line][at..at + size].fill(0xff)
}

// Returns where the cells start in their line.
inline fn Grid.make_room(edit self, left: Size, start: Spot, size: Size) -> Int {
  claim @columns == old @columns, @lines.size == max(old @lines.size, start.line + 1)
  claim result == left - @columns.start + start.column,
    result + size + slack <= @lines[start.line].size
  claim every line: Int {
    every column: Column { @cell(column, line) == (old self).cell(column, line) }
  }

  at = left - @columns.start + start.column
  @lines.grow_to(start.line + 1, [])
  @lines[start.line].grow_to(at + size + slack, 0)
  at
}
