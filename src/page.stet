// The cells on one sheet.
import ./braille { Encoding }

// The size is that of the part of the sheet that may be used, which ends at a page break. Anything
// past the end of a line, or below the last one, is blank, so large paper takes no memory.
pub type Page { pub readonly width: Size, pub readonly height: Size, lines: List<List<u8>> }

// Copies a rectangle from the lines of a whole drawing. It may reach past their ends.
pub fn Page.crop(grid: [List<u8>], left: Size, top: Size, width: Size, height: Size) -> Page {
  lines = grid[top..].first_items(height).map(line => copy line[left..].first_items(width))
  Page { width, height, lines }
}

// Leaves out the blanks at the end of each line and of the page, and ends with a form feed. A blank
// page keeps one empty line, since some embossers ignore a form feed at the top of a sheet.
pub fn Page.write(self, encoding: Encoding, edit output: List<u8>) {
  line_count = (@lines.find_last_where(line => used_width(line) > 0) else 0) + 1
  for line in @lines.first_items(line_count) {
    for dots in line[..used_width(line)] { encoding.write(dots, edit output) }
    output.extend(encoding.line_end)
  }

  output.push(braille.form_feed)
}

fn used_width(line: [u8]) -> Size {
  if line.find_last_where(dots => dots != 0) is some(last) { last + 1 } else { 0 }
}
