// The ways to write a cell in a file.
part proofs/braille

import ./band { load, store }

// Unicode's braille patterns can hold eight dots. A BRF file is in Braille ASCII, which has six.
pub table Encoding | cell_bytes: Size | line_end: Str {
  unicode          | 3                | "\n"
  brf              | 1                | "\r\n"
}

pub const form_feed: u8 = 0x0c

// The character for each six-dot cell.
const braille_ascii = " A1B'K2L@CIF/MSP\"E3H9O6R^DJG>NTQ,*5<-U8V.%[$+X!&;:4\\0Z7(_?W]#Y)="

pub spec fn Encoding.cell_text(self, dots: u8) -> [u8] {
  match self {
    :unicode => [0xe2, 0xa0 + dots / 64, 0x80 + dots % 64]  // U+2800 + dots, in UTF-8
    :brf => [braille_ascii[dots % 64]]
  }
}

// Leaves out the blanks at the end of each line and of the page, and ends with a form feed. A blank
// page keeps one empty line, since some embossers ignore a form feed at the top of a sheet.
pub spec fn Encoding.page_text(self, lines: [List<u8>]) -> [u8] {
  opaque
  @lines_text(lines, max(used_height(lines), 1)) + [form_feed]
}

// The text of the first `count` lines.
pub spec fn Encoding.lines_text(self, lines: [List<u8>], count: Int) -> [u8] {
  opaque
  if not 0 < count <= lines.size { return [] }
  line = lines[count - 1]
  @lines_text(lines, count - 1) + @cells_text(line[..used_width(line)]) + @line_end.bytes
}

pub spec fn Encoding.cells_text(self, cells: [u8]) -> [u8] {
  last = cells.last() else return []
  @cells_text(cells[..cells.size - 1]) + @cell_text(last)
}

// How many cells there are up to the last that has dots.
pub spec fn used_width(cells: [u8]) -> Int {
  opaque

  claim 0 <= result <= cells.size, result == 0 or cells[result - 1] != 0
  claim every column in result..cells.size { cells[column] == 0 }

  if cells.find_last_where(dots => dots != 0) is some(last) { last + 1 } else { 0 }
}

pub spec fn used_height(lines: [List<u8>]) -> Int {
  opaque

  claim 0 <= result <= lines.size, result == 0 or used_width(lines[result - 1]) > 0
  claim every line in result..lines.size { used_width(lines[line]) == 0 }

  if lines.find_last_where(cells => used_width(cells) > 0) is some(last) { last + 1 } else { 0 }
}

pub fn Encoding.write(self, dots: u8, edit output: List<u8>) {
  require self is :unicode or dots < 64
  claim output == old output + @cell_text(dots)

  match self {
    :unicode => output.extend([0xe2, 0xa0 | (dots >> 6), 0x80 | (dots & 0x3f)])  // U+2800 + dots
    :brf => output.push(braille_ascii[dots])
  }
}

// The most cells whose Unicode fits in two vectors.
pub const vector_cells = 42

const ascii_vector = to_vector(braille_ascii)

fn to_vector(text: Str) -> [u8; 64] { load<64>(text, 0) }

// Stores the text for the first `vector_cells` of the cells, and may overwrite 128 bytes in all.
pub inline fn Encoding.store_cells(self, cells: [u8; 64], edit output: [u8], at: Size) {
  claim at + @cell_bytes * vector_cells <= output.size, output[..at] == (old output)[..at]
  claim every k in 0..vector_cells { @has_cell(output, at, k, cells[k]) }

  match self {
    :unicode => {
      var text = [u8(0); 192]
      for k in 0..64 {
        text[3 * k] = 0xe2
        text[3 * k + 1] = 0xa0 | (cells[k] >> 6)
        text[3 * k + 2] = 0x80 | (cells[k] & 0x3f)
      }

      store(edit output, at, load<128>(text, 0))
    }
    :brf => {
      var text = [u8(0); 64]
      for k in 0..64 { text[k] = ascii_vector[cells[k] & 0x3f] }
      store(edit output, at, text)
    }
  }
}

pub inline fn Encoding.store_line_end(self, edit output: [u8], at: Size) {
  claim @has_line_ends(output, at, 1), output[..at] == (old output)[..at]

  for index, byte in @line_end.bytes { output[at + index] = byte }
}

pub fn from_unicode(char: Char) -> u8? { u8.of(Int(char) - 0x2800) }
