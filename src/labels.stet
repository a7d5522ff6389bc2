// Reads a file of labels, which has a line such as "12 30 ⠍⠁⠽" for each.
import io
import ./braille

// `x` and `y` are the dot of the drawing that a label names.
pub data Point { line_number: Int, x: Int, y: Int }

// A label goes by its index. The cells of all of them are in one list, and `ends` divides it.
pub type Labels {
  pub readonly points: List<Point> = [],
  ends: List<Size> = [],
  all_cells: List<u8> = [],
}
  claim @ends.size == @points.size
  claim every index, end in @ends {
    (if index == 0 { 0 } else { @ends[index - 1] }) < end <= @all_cells.size
  }

// A run of cells that aren't blank.
pub type Word = List<u8>

pub table Problem | message: Str {
  not_utf8        | "the line isn't UTF-8"
  bad_line_end    | "each line has to end in LF or CR LF"
  bad_point       | "expected two whole numbers, x and y, and then the label"
  not_braille     | "the label has a character that isn't Unicode braille"
  too_many_dots   | "the label uses dot 7 or 8, which needs --dots 8"
  blank           | "the label has no dots"
}

pub data BadLine { line_number: Int, problem: Problem }

const byte_order_mark = "\u{feff}"
const separators = ascii_set(" \t")

// An editor may show these as the end of a comment, and what follows as a label.
const other_line_ends: List<Text> = ["\r", "\u{b}", "\u{c}", "\u{85}", "\u{2028}", "\u{2029}"]

const piece_bytes = 32 * 1024

pub fn Labels.new() -> Labels { Labels {} }

pub fn Labels.cells(self, index: Size) -> [u8] {
  // A label has at least one cell.
  claim result.size >= 1
  claim result == @cells_of(index)

  @all_cells[(if index == 0 { 0 } else { @ends[index - 1] })..@ends[index]]
}

// The same for claims, in which a label that doesn't exist has no cells.
pub spec fn Labels.cells_of(self, index: Int) -> [u8] {
  opaque

  claim if 0 <= index < @points.size { result.size >= 1 }
  claim if @has_six_dots() {
    every dots in result { dots < 64 }
  }

  if not 0 <= index < @ends.size { return [] }
  @all_cells[(if index == 0 { 0 } else { @ends[index - 1] })..@ends[index]]
}

pub spec fn Labels.has_six_dots(self) -> Bool {
  every dots in @all_cells { dots < 64 }
}

// Whether each label's first and last cells have dots, so that it's just as wide as it feels.
pub spec fn Labels.has_no_padding(self) -> Bool {
  every index in 0..@points.size {
    @cells_of(index).first() != 0 and @cells_of(index).last() != 0
  }
}

pub spec fn Labels.words_of(self, index: Int) -> List<List<u8>> {
  opaque
  @cells_of(index).split_where(dots => dots == 0).filter(run => not run.is_empty())
}

pub spec fn Labels.has_word(self, word: [u8]) -> Bool {
  any index in 0..@points.size { @words_of(index).has(word) }
}

pub fn Labels.words(self, index: Size) -> List<Word> {
  claim result == @words_of(index)

  @cells(index)
    .split_where(dots => dots == 0)
    .filter(run => not run.is_empty())
    .map(run => copy run)
}

pub fn Labels.text(self, index: Size) -> Text {
  claim result == braille.Encoding.unicode.cells_text(@cells_of(index))

  cells = @cells(index)
  var output = List<u8>()
  for done, dots in cells {
    invariant output == braille.Encoding.unicode.cells_text(cells[..done]), is_utf8(output)

    braille.Encoding.unicode.write(dots, edit output)
  }

  output.into_text_lossy()
}

// Returns the same labels, with other cells for those that the map has.
pub fn Labels.with_cells(self, replacements: Map<Size, List<u8>>) -> Labels {
  proved require every _, cells in replacements { cells.size >= 1 and cells.all(dots => dots < 64) }
  claim result.points == @points, if @has_six_dots() { result.has_six_dots() }
  claim every index in 0..@points.size {
    result.cells_of(index) == (replacements.get(index) else @cells_of(index))
  }

  var changed = Labels.new()
  for index, point in @points {
    changed.add(
      point,
      if replacements.get(index) is some(cells) { cells[..] } else { @cells(index) },
    )
  }

  changed
}

// A line that's refused may leave some behind.
spec fn Labels.has_no_spare_cells(self) -> Bool { (@ends.last() else 0) == @all_cells.size }

spec fn Labels.is_trim(self) -> Bool { @has_no_padding() and @has_no_spare_cells() }

fn Labels.add(edit self, point: Point, cells: [u8]) {
  proved require cells.size >= 1, @has_no_spare_cells()
  claim @has_no_spare_cells()
  claim @points == old @points + [point], @cells_of(old @points.size) == cells
  claim every index in 0..old @points.size { @cells_of(index) == (old self).cells_of(index) }
  claim if (old self).has_six_dots() and cells.all(dots => dots < 64) { @has_six_dots() }

  @all_cells.extend(cells)
  @finish_label(point)
}

// Holds only a piece of the file at a time.
pub fn read(path: Path, has_eight_dots: Bool) -> Labels {
  claim if succeeds and not has_eight_dots { result.has_six_dots() }
  claim if succeeds { result.has_no_padding() }

  var file = io.reader(path), found = Labels.new(), line_count = 0, size: Int = piece_bytes
  while file.fill(size) >= size {
    if file.buffered().find_last('\n') is some(end) {
      line_count = found.add_lines(file.buffered()[..end + 1], line_count, has_eight_dots)
      file.skip(end + 1)
    } else {
      size *= 2
    }
  }

  _ = found.add_lines(file.buffered(), line_count, has_eight_dots)
  found
}

// Reads the lines that follow the first `earlier` of a file, and returns the number of the last.
// Blank lines, and those that start with #, are skipped.
pub fn Labels.add_lines(edit self, bytes: [u8], earlier: Int, has_eight_dots: Bool) -> Int
    fails BadLine {
  claim if not has_eight_dots and (old self).has_six_dots() { @has_six_dots() }
  claim if succeeds and (old self).is_trim() { @is_trim() }

  lines = if earlier == 0 { bytes.strip_prefix(byte_order_mark) else bytes } else { bytes }
  var line_number = earlier, at = 0
  while at < lines.size {
    line_number += 1
    if @add_usual_line(lines[at..], line_number, has_eight_dots) is some(size) {
      at += size
      continue
    }

    // A file that's cut short could otherwise give 1 for 100.
    end = at + (lines[at..].find('\n') else fail BadLine { line_number, problem: :bad_line_end })
    line = lines[at..end].trim()
    at = end + 1
    is_comment = line.starts_with("#")
    if is_comment and other_line_ends.any(ending => line.contains(ending)) {
      fail BadLine { line_number, problem: :bad_line_end }
    }

    if line.is_empty() or is_comment { continue }
    @add_line(line, line_number, has_eight_dots) catch problem {
      fail BadLine { line_number, problem }
    }
  }

  line_number
}

// A shortcut for a good line with two short numbers, a single space after each, and dots at both
// ends of its label. Returns its size with its ending, or adds nothing and returns none.
inline fn Labels.add_usual_line(
  edit self,
  bytes: [u8],
  line_number: Int,
  has_eight_dots: Bool,
) -> Int? {
  claim if not has_eight_dots and (old self).has_six_dots() { @has_six_dots() }
  claim if succeeds and (old self).is_trim() { @is_trim() }

  (x, after_x) = try short_number(bytes, 0)
  (y, start) = try short_number(bytes, after_x)
  first_cell = @all_cells.size
  var at = start, all_dots = u8(0)
  while bytes.le32(at) is some(word) {
    invariant all_dots >= 64 or every i in first_cell..@all_cells.size { @all_cells[i] < 64 }

    if word & 0xc0fcff == 0x80a0e2 {  // U+2800 to U+28FF
      dots = u8(((word >> 2) & 0xc0) | ((word >> 16) & 0x3f))
      @all_cells.push(dots)
      all_dots |= dots
      at += 3
    } else if word & 0xffff == 0xe220 and at > start {  // a space, before what may be a cell
      @all_cells.push(0)
      at += 1
    } else {
      break
    }
  }

  at += Int(bytes.get(at) == '\r')
  ends_in_dots = all_dots != 0 and @all_cells[first_cell] != 0 and @all_cells.last() != 0
  if bytes.get(at) != '\n' or not ends_in_dots or (all_dots >= 64 and not has_eight_dots) {
    @all_cells.truncate(first_cell)
    return none
  }

  @finish_label(Point { line_number, x, y })
  at + 1
}

// Reads one to seven digits and a space, and returns the number and where the space ends.
inline fn short_number(bytes: [u8], start: Int) -> (Int, Int)? {
  word = try bytes.slice(start, start + 8)
  var number = 0
  for k in 0..8 {
    if not word[k].is_digit() {
      return if k > 0 and word[k] == ' ' { (number, start + k + 1) } else { none }
    }

    number = 10 * number + Int(word[k] - '0')
  }

  none
}

fn Labels.add_line(edit self, line: [u8], line_number: Int, has_eight_dots: Bool) fails Problem {
  claim if not has_eight_dots and (old self).has_six_dots() { @has_six_dots() }
  claim if succeeds and (old self).is_trim() { @is_trim() }

  (x, after_x) = read_number(line.utf8() else fail :not_utf8)
  (y, text) = read_number(after_x)
  first_cell = @all_cells.size
  for char in text.chars {
    invariant @all_cells.size >= first_cell, @all_cells[..first_cell] == old @all_cells
    invariant @all_cells.get(first_cell) != 0

    dots = if char == ' ' { 0 } else { braille.from_unicode(char) else fail :not_braille }
    if dots >= 64 and not has_eight_dots { fail :too_many_dots }
    if dots != 0 or @all_cells.size > first_cell { @all_cells.push(dots) }
  }

  last = @all_cells[first_cell..].find_last_where(dots => dots != 0) else fail :blank
  @all_cells.truncate(first_cell + last + 1)
  @finish_label(Point { line_number, x, y })
}

inline fn Labels.finish_label(edit self, point: Point) {
  proved require (@ends.last() else 0) < @all_cells.size

  @points.push(point)
  @ends.push(@all_cells.size)
}

// Returns the first word as a number, and the words that follow it.
fn read_number(text: Str) -> (Int, Str) fails Problem {
  end = text.find_in(separators) else text.size
  (text[..end].to_int() else fail :bad_point, text[end..].trim_start())
}
