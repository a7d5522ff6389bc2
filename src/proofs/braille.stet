// How text that's stored a vector at a time comes to be a page's.
part of braille

// Whether the first `size` bytes are the text of the first `count` lines.
pub spec fn Encoding.has_lines(self, text: [u8], size: Int, lines: [List<u8>], count: Int) -> Bool {
  0 <= size <= text.size and text[..size] == @lines_text(lines, count)
}

// Whether a line that starts at `at` has the first `count` of the cells.
pub spec fn Encoding.has_cells(self, text: [u8], at: Int, cells: [u8], count: Int) -> Bool {
  0 <= count <= cells.size
    and every column in 0..count { @has_cell(text, at, column, cells[column]) }
}

pub spec fn Encoding.has_cell(self, text: [u8], at: Int, column: Int, dots: u8) -> Bool {
  opaque
  match self {
    :unicode => text.get(at + 3 * column) == 0xe2
      and text.get(at + 3 * column + 1) == 0xa0 | (dots >> 6)
      and text.get(at + 3 * column + 2) == 0x80 | (dots & 0x3f)
    :brf => text.get(at + column) == ascii_vector[dots & 0x3f]
  }
}

pub spec fn Encoding.has_line_ends(self, text: [u8], at: Int, count: Int) -> Bool {
  0 <= at
    and at + count * @line_end.size <= text.size
    and every i in at..at + count * @line_end.size {
      text[i] == if self is :brf and (i - at) % 2 == 0 { '\r' } else { '\n' }
    }
}

pub proof fn Encoding.has_no_lines(self, text: [u8], lines: [List<u8>]) {
  claim @has_lines(text, 0, lines, 0)
}

pub proof fn Encoding.adds_line(
  self,
  before: [u8],
  text: [u8],
  at: Int,
  lines: [List<u8>],
  index: Int,
) {
  spec end = at + @cell_bytes * used_width(lines[index])

  require 0 <= index < lines.size, @has_lines(before, at, lines, index)
  require at <= text.size, text[..at] == before[..at]
  require @has_cells(text, at, lines[index], used_width(lines[index])), @has_line_ends(text, end, 1)

  claim @has_lines(text, end + @line_end.size, lines, index + 1)

  @spells_cells(text, at, lines[index], used_width(lines[index]))
}

proof fn Encoding.spells_cells(self, text: [u8], at: Int, cells: [u8], count: Int) {
  spec end = at + @cell_bytes * count

  require @has_cells(text, at, cells, count), 0 <= at, end <= text.size
  decreases count

  claim text[at..end] == @cells_text(cells[..count])

  if count > 0 {
    @spells_cells(text, at, cells, count - 1)
    @spells_cell(text, at, count - 1, cells[count - 1])
  }
}

proof fn Encoding.spells_cell(self, text: [u8], at: Int, column: Int, dots: u8) {
  spec start = at + @cell_bytes * column

  require @has_cell(text, at, column, dots)

  claim 0 <= start,
    start + @cell_bytes <= text.size,
    text[start..start + @cell_bytes] == @cell_text(dots)
}
