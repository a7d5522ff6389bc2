// Why a page's text may skip its blank lines, and where it ends.
part of page

// Whether the text has the first `done` lines, and then a line end for each of the others.
spec fn is_padded(
  encoding: Encoding,
  text: [u8],
  lines: [List<u8>],
  done: Int,
  cell_count: Int,
) -> Bool {
  size = done * encoding.line_end.size + encoding.cell_bytes * cell_count
  encoding.has_lines(text, size, lines, done)
    and encoding.has_line_ends(text, size, vector_lines - done)
}

proof fn skips_blank_lines(
  encoding: Encoding,
  text: [u8],
  lines: [List<u8>],
  done: Int,
  next: Int,
  cell_count: Int,
) {
  require 0 <= done <= next <= min(lines.size, vector_lines)
  require is_padded(encoding, text, lines, done, cell_count)
  require every line in done..next { used_width(lines[line]) == 0 }
  decreases next - done
  claim is_padded(encoding, text, lines, next, cell_count)

  if done < next {
    skips_blank_lines(encoding, text, lines, done + 1, next, cell_count)
  }
}

proof fn Page.ends_at(self, count: Int) {
  require @is_writable(), 0 <= count <= @lines.size
  require count == 0 or used_width(@cells()[count - 1]) > 0
  require every line in count..@lines.size { used_width(@cells()[line]) == 0 }
  claim used_height(@cells()) == count
}

// The highest of the bits for 64 cells shows the last of them that has dots.
proof fn Page.last_used(self, line: Int, start: Int, bits: u64) {
  require every k in 0..64 { has_bit(bits, k) == (@cell(start + k, line) != 0) }
  claim bits == 0 or @cell(start + bits.bit_width() - 1, line) != 0
  claim every column in start + bits.bit_width()..start + 64 { @cell(column, line) == 0 }
}

proof fn takes_lowest_bit(mask: u32) {
  spec lowest = mask.trailing_zeros()

  require mask != 0

  claim lowest < 32, (mask >> lowest) & 1 == 1
  claim every k in 0..32 { k >= lowest or (mask >> k) & 1 != 1 }
  claim every k in 0..32 {
    (((mask & (mask - 1)) >> k) & 1 == 1) == (k > lowest and (mask >> k) & 1 == 1)
  }
}
