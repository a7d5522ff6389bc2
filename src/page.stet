// The cells on one sheet.
import ./braille { Encoding }
import ./cells

// A space inside a label has no dots, but it isn't free for another label to use.
pub data Cell { dots: u8, is_label: Bool = false }

pub const free = Cell { dots: 0 }

// A cell's position on its page.
pub data Spot { column: Size, line: Size }

// The size is that of the part of the sheet that may be used, which ends at a page break. Anything
// past the end of a line, or below the last one, is free, so large paper takes no memory.
pub type Page { pub readonly width: Int, pub readonly height: Int, lines: List<List<Cell>> }

// Copies a rectangle from the lines of a whole drawing. It may reach past their ends.
pub fn Page.crop(grid: [List<u8>], left: Size, top: Size, width: Int, height: Int) -> Page {
  require width >= 0, height >= 0
  claim result.width == width and result.height == height
  claim every column: Size, line: Size {
    result.cell(column, line)
      == if column < width and line < height {
        Cell { dots: cells.cell_at(grid, left + column, top + line) }
      } else {
        free
      }
  }

  lines = grid[top..].first_items(height)
    .map(line => line[left..].first_items(width).map(dots => Cell { dots }))
  Page { width, height, lines }
}

pub fn Page.cell(self, column: Int, line: Int) -> Cell {
  if 0 <= line < @lines.size and 0 <= column < @lines[line].size {
    @lines[line][column]
  } else {
    free
  }
}

// Whether a label of `size` cells fits at `start`, with a free cell all around it. Without that
// margin, a finger would read the drawing's dots as part of the label.
pub fn Page.has_room(self, start: Spot, size: Size) -> Bool {
  start.column + size <= @width
    and start.line < @height
    and every line in start.line - 1..start.line + 2 {
      every column in start.column - 1..start.column + size + 1 { @cell(column, line) == free }
    }
}

// Whether the whole of a label is on this page, at `start`.
pub spec fn Page.shows(self, start: Spot, label: [u8]) -> Bool {
  start.column + label.size <= @width and start.line < @height and every offset, dots in label {
    @cell(start.column + offset, start.line) == Cell { dots, is_label: true }
  }
}

// Whether each cell that differs from the earlier page's was free, and now belongs to a label.
pub spec fn Page.only_adds_labels_to(self, earlier: Page) -> Bool {
  @width == earlier.width and @height == earlier.height and every column: Int, line: Int {
    @cell(column, line) == earlier.cell(column, line)
      or (earlier.cell(column, line) == free and @cell(column, line).is_label)
  }
}

pub fn Page.add_label(edit self, start: Spot, label: [u8]) {
  proved require @has_room(start, label.size)
  claim @shows(start, label)
  claim @only_adds_labels_to(old self)
  claim every column: Int, line: Int {
    (line == start.line and start.column <= column < start.column + label.size)
      or @cell(column, line) == (old self).cell(column, line)
  }

  @lines.grow_to(start.line + 1, [])
  edit line = @lines[start.line]
  line.grow_to(start.column + label.size, free)
  for offset, dots in label { line[start.column + offset] = Cell { dots, is_label: true } }
}

// Leaves out the blanks at the end of each line and of the page, and ends with a form feed. A blank
// page keeps one empty line, since some embossers ignore a form feed at the top of a sheet.
pub fn Page.write(self, encoding: Encoding, edit output: List<u8>) {
  line_count = (@lines.find_last_where(line => used_width(line) > 0) else 0) + 1
  for line in @lines.first_items(line_count) {
    for cell in line[..used_width(line)] { encoding.write(cell.dots, edit output) }
    output.extend(encoding.line_end)
  }

  output.push(braille.form_feed)
}

fn used_width(line: [Cell]) -> Size {
  if line.find_last_where(cell => cell.dots != 0) is some(last) { last + 1 } else { 0 }
}
