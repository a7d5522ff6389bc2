// Reads a file of labels, which has a line such as "12 30 ⠍⠁⠽" for each.
import ./braille

pub type LabelCells = List<u8> where it.size >= 1

// `x` and `y` are the dot of the drawing that the label names.
pub data Label { line_number: Int, x: Int, y: Int, cells: LabelCells }

pub table Problem | message: Str {
  not_utf8        | "the line isn't UTF-8"
  bad_point       | "expected two whole numbers, x and y, and then the label"
  not_braille     | "the label has a character that isn't Unicode braille"
  too_many_dots   | "the label uses dot 7 or 8, which needs --dots 8"
  blank           | "the label has no dots"
}

pub data BadLine { line_number: Int, problem: Problem }

const byte_order_mark = "\u{feff}"
const separators = ascii_set(" \t")

// Blank lines, and those that start with #, are skipped.
pub fn parse(file: [u8], has_eight_dots: Bool) -> List<Label> fails BadLine {
  var found = List<Label>(), line_number = 0
  for untrimmed in (file.strip_prefix(byte_order_mark) else file).split('\n') {
    line_number += 1
    line = untrimmed.trim()
    if line.is_empty() or line.starts_with("#") { continue }
    label = parse_line(line, line_number, has_eight_dots) catch problem {
      fail BadLine { line_number, problem }
    }

    found.push(label)
  }

  found
}

fn parse_line(line: [u8], line_number: Int, has_eight_dots: Bool) -> Label fails Problem {
  (x, after_x) = read_number(line.utf8() else fail :not_utf8)
  (y, text) = read_number(after_x)
  var cells = List<u8>()
  for char in text.chars {
    dots = if char == ' ' { 0 } else { braille.from_unicode(char) else fail :not_braille }
    if dots >= 64 and not has_eight_dots { fail :too_many_dots }
    cells.push(dots)
  }

  if cells.all(dots => dots == 0) { fail :blank }
  Label { line_number, x, y, cells }
}

// Returns the first word as a number, and the words that follow it.
fn read_number(text: Str) -> (Int, Str) fails Problem {
  end = text.find_in(separators) else text.size
  (text[..end].to_int() else fail :bad_point, text[end..].trim_start())
}

pub fn Label.text(self) -> Text {
  var output = List<u8>()
  for dots in @cells { braille.Encoding.unicode.write(dots, edit output) }
  output.utf8_lossy()
}
