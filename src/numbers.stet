// The braille number in a sheet's bottom right corner. A page goes by its index among all that are
// written, so its number is one more.
import ./braille { Encoding }
import ./chart { Settings }
import ./page { Grid, Output, Page, Spot }

const sign: u8 = 0x3c  // ⠼

// The cells for 0 to 9.
const digits: [u8; 10] = [0x1a, 0x01, 0x03, 0x09, 0x19, 0x11, 0x0b, 0x1b, 0x13, 0x0a]

pub table Reason | message: Str {
  too_wide       | "it's wider than the paper"
  on_drawing     | "it would cover part of the drawing"
  on_entry       | "it would run into a key's entry"
}

// What becomes of one page's number.
pub type Outcome = written | left_out(Reason)

pub spec fn spelled(number: Int) -> [u8] {
  claim result.size >= 1, result[0] == sign, every dots in result { 0 < dots < 64 }

  if number <= 0 { [sign] } else { spelled(number / 10) + [digits[number % 10]] }
}

// A reader gets the number back from its cells, so no two sheets have the same ones.
pub proof fn reads_back(number: Size) {
  claim value_of(spelled(number)) == number

  if number > 0 { reads_back(number / 10) }
}

spec fn value_of(cells: [u8]) -> Int {
  if cells.size <= 1 { return 0 }
  digit = digits.find_where(dots => dots == cells[cells.size - 1]) else 0
  10 * value_of(cells[..cells.size - 1]) + digit
}

fn spell(number: Size) -> List<u8> {
  claim result == spelled(number)

  if number == 0 { [sign] } else { spell(number / 10) + [digits[number % 10]] }
}

fn width(number: Size) -> Size {
  claim result == spelled(number).size

  if number == 0 { 1 } else { width(number / 10) + 1 }
}

// It's negative if the number is wider than the paper.
pub spec fn first_column(page: Int, settings: Settings) -> Int {
  settings.page_width - spelled(page + 1).size
}

// Returns none if the number is wider than the paper.
pub fn start(page: Size, settings: Settings) -> Spot? {
  claim if result is some(spot) {
    spot.column == first_column(page, settings) and spot.line == settings.page_height - 1
  } else {
    first_column(page, settings) < 0
  }

  column = settings.page_width - width(page + 1)
  if column < 0 { none } else { Spot { column, line: settings.page_height - 1 } }
}

pub spec fn covers(page: Int, settings: Settings, column: Int, line: Int) -> Bool {
  line == settings.page_height - 1 and first_column(page, settings) <= column < settings.page_width
}

// Whether all of the page's number is on the paper's last line, and ends in its last cell.
pub spec fn ends_sheet(lines: [List<u8>], page: Int, settings: Settings) -> Bool {
  last = lines.last() else return false
  number = spelled(page + 1)
  lines.size == settings.page_height
    and last.size == settings.page_width
    and number.size <= last.size
    and every i, dots in number { last[last.size - number.size + i] == dots }
}

// The cells of a whole sheet that has these lines at its top left, and the number over them.
pub spec fn on_sheet(lines: [List<u8>], page: Int, settings: Settings) -> List<List<u8>> {
  opaque

  claim result.size == settings.page_height,
    every line in result { line.size == settings.page_width }
  claim every line in 0..settings.page_height {
    every column in 0..settings.page_width {
      result[line][column] == cell(lines, page, settings, column, line)
    }
  }

  range_list(0, settings.page_height).map(line => {
    range_list(0, settings.page_width).map(column => cell(lines, page, settings, column, line))
  })
}

spec fn cell(lines: [List<u8>], page: Int, settings: Settings, column: Int, line: Int) -> u8 {
  if covers(page, settings, column, line) {
    return spelled(page + 1)[column - first_column(page, settings)]
  }

  if lines.get(line) is some(cells) { cells.get(column) else 0 } else { 0 }
}

// Writes a page with its number, which has to fit the paper. That may be beyond the page's break,
// where its own grid has the next page, so it's copied to the `spare` one first.
pub fn write(
  sheet: Page,
  page: Size,
  settings: Settings,
  encoding: Encoding,
  edit spare: Grid,
  edit output: Output,
) {
  proved require sheet.is_writable(), sheet.height <= settings.page_height
  proved require output.size <= output.bytes.size
  claim output.size <= output.bytes.size
  claim output.written()
    == (old output).written() + encoding.page_text(on_sheet(sheet.cells(), page, settings))

  corner = start(page, settings) else panic("the number was found to fit")
  spare.copy_page(sheet)
  spare.put(0, corner, spell(page + 1))
  spare.page(0, settings.page_width, settings.page_height).write(encoding, edit output)
}
