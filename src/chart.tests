import ./batches
import ./drawing { Drawing }
import ./plain
import ./sketches {
  Label, ShortPage, chart_of, on_paper, parse_labels, random_labels, scatter, sketch, strokes,
}
import ./source { Source }

type Side = Int where 1 <= it <= 60

data Paper { width: ShortPage, height: ShortPage, cell_height: CellHeight, min_fill: Percent }

fn Paper.settings(self, with_numbers: Bool = false) -> Settings {
  on_paper(@width, @height, @cell_height, @min_fill, reach: 3, with_numbers: with_numbers)
}

data Embossed { laid_out: Chart, placed: List<Placed>, unplaced: List<Unplaced>, text: List<u8> }

fn emboss(
  picture: Drawing,
  wanted: [Label],
  settings: Settings,
  encoding: Encoding = :unicode,
) -> Embossed {
  (held, parsed) = (Source.of(picture), parse_labels(wanted))
  laid_out = chart_of(picture, parsed, settings)
  (planned, unplaced) = batches.place_labels(held, laid_out, parsed, 2)
  text = planned.flat_map(batch => batch.text(held, laid_out, parsed, encoding).text().list())
  Embossed { laid_out, placed: planned.flat_map(batch => batch.placed), unplaced, text }
}

// The x and y within a cell of each of its bits.
const offsets = [(0, 0), (0, 1), (0, 2), (1, 0), (1, 1), (1, 2), (0, 3), (1, 3)]

// Reads the written pages as if they lay side by side, and returns each raised dot as (y, x).
fn embossed_dots(embossed: Embossed, paper: Paper) -> List<(Int, Int)> {
  laid_out = embossed.laid_out
  pages = embossed.text.split(0x0c).list()
  var dots = List<(Int, Int)>(), index = 0
  for row in laid_out.rows {
    for column in laid_out.columns {
      output = pages[index]
      index += 1
      for down, line in output.utf8_lossy().lines() {
        for across, cell in line.char_list() {
          expect across < paper.width and down < paper.height
          for bit, (x, y) in offsets {
            if ((Int(cell) - 0x2800) >> bit) & 1 == 0 { continue }
            dots.push(((row.start + down) * paper.cell_height + y, (column.start + across) * 2 + x))
          }
        }
      }
    }
  }

  expect index == pages.size - 1 and pages[index].is_empty()
  dots.sorted()
}

fn drawn_dots(picture: Drawing) -> List<(Int, Int)> {
  plain.all_dots(picture).map(((x, y)) => (y, x))
}

// Finds a dot's page by counting the breaks before it.
fn page_at(laid_out: Chart, paper: Paper, x: Int, y: Int) -> Int {
  across = laid_out.columns[1..].count(span => span.start * 2 <= x)
  down = laid_out.rows[1..].count(span => span.start * paper.cell_height <= y)
  down * laid_out.columns.size + across
}

fn expect_plain_pages(picture: Drawing, settings: Settings, seed: u32) {
  wanted = random_labels(picture.width, picture.height, seed)
  for encoding in Encoding.all {
    if encoding is :brf and settings.cell_height == 4 { continue }
    Embossed { laid_out, text, unplaced, .. } = emboss(picture, wanted, settings, encoding)
    expected = plain.emboss(picture, laid_out, wanted, encoding)
    expect (text, unplaced) == (expected.text, expected.unplaced)
  }
}

test "every dot is embossed once, in its place" (
  width: Side,
  height: Side,
  paper: Paper,
  seed: u32,
) {
  picture = scatter(width, height, seed)
  expect embossed_dots(emboss(picture, [], paper.settings()), paper) == drawn_dots(picture)
}

test "a placed label is whole, on its point's page, and clear of all else there" (
  width: Side,
  height: Side,
  paper: Paper,
  seed: u32,
) {
  picture = scatter(width, height, seed)
  wanted = random_labels(width, height, seed)
  embossed = emboss(picture, wanted, paper.settings())
  laid_out = embossed.laid_out
  accounted =
    embossed.placed.map(entry => entry.label) + embossed.unplaced.map(entry => entry.label)
  expect accounted.sorted() == List.filled_by(wanted.size, number => Size(number))

  var expected = drawn_dots(picture)
  for Placed { label: number, page: index, start } in embossed.placed {
    label = wanted[number].trimmed()
    left = laid_out.columns[index % laid_out.columns.size].start + start.column
    line = laid_out.rows[index / laid_out.columns.size].start + start.line
    (right, top) = (left + label.cells.size - 1, line * paper.cell_height)
    expect page_at(laid_out, paper, label.x, label.y) == index
    expect page_at(laid_out, paper, right * 2, top) == index
    expect left - 3 <= label.x / 2 <= right + 3 and (label.y / paper.cell_height - line).abs() <= 3

    for (y, x) in expected {
      touches = left - 1 <= x / 2 <= right + 1 and (y / paper.cell_height - line).abs() <= 1
      expect not touches or page_at(laid_out, paper, x, y) != index
    }

    for offset, dots in label.cells {
      for bit, (x, y) in offsets {
        if (dots >> bit) & 1 == 1 { expected.push((top + y, (left + offset) * 2 + x)) }
      }
    }
  }

  expect embossed_dots(embossed, paper) == expected.sorted()
}

test "the spaces inside a label aren't clear space" {
  settings = on_paper(5, 1, min_fill: 1, reach: 5)
  spaced = Label { line_number: 1, x: 4, y: 0, cells: [1, 0, 0, 0, 1] }
  embossed = emboss(Drawing.blank(10, 3), [spaced, Label { ..spaced, cells: [1] }], settings)
  expect embossed.unplaced == [Unplaced { label: 1, reason: :no_room }]
}

test "the pages match the plain version's" (width: Side, height: Side, paper: Paper, seed: u32) {
  expect_plain_pages(strokes(width, height, seed), paper.settings(), seed)
}

test "they match on wide paper, and where a row of pages is packed in several parts" {
  (page_width, cell_height) = (each(40, 42, 43, 65, 300, Int.max_value()), each(3, 4))
  settings = on_paper(page_width, 3, cell_height: cell_height, min_fill: 90, reach: 9)
  expect_plain_pages(strokes(each(2047, 2301), 14, 1), settings, 1)
}

test "they match on tall paper, and after as many blank lines as fit in a vector" {
  page_height = each(31, 32, 33, 70)
  settings = on_paper(4, page_height, min_fill: 100, reach: 0)
  var picture = Drawing.blank(17, 3 * page_height)
  picture.raise(16, 3 * page_height - 1)
  expect_plain_pages(picture, settings, u32(each(0..3)))
}

test "a number hides none of the drawing's dots, and shares no cell with them" (
  width: Side,
  height: Side,
  paper: Paper,
  seed: u32,
) {
  picture = scatter(width, height, seed)
  bare = emboss(picture, [], paper.settings()).text.utf8_lossy()
  numbered = emboss(picture, [], paper.settings(with_numbers: true))
  pages = numbered.text.split(0x0c).map(output => output.utf8_lossy())
  for index, output in bare.split('\u{c}').list() {
    lines = pages[index].lines().map(line => line.char_list())
    for down, line in output.lines() {
      for across, cell in line.char_list() {
        expect cell == '\u{2800}' or lines[down][across] == cell
      }
    }
  }

  expected = plain.emboss(picture, numbered.laid_out, [], :unicode)
  expect (numbered.text, numbered.laid_out.numbering) == (expected.text, expected.numbering)
}

test "numbered pages match the plain version's, with their labels" (
  width: Side,
  height: Side,
  paper: Paper,
  seed: u32,
) {
  settings = paper.settings(with_numbers: true)
  expect_plain_pages(strokes(width, height, seed), settings, seed)
}

// Generated drawings seldom have both a dot in a number's cells and clear space beside them.
test "they match where the drawing costs most pages their numbers" {
  (page_height, seed) = (each(1, 2, 3), u32(each(0..8)))
  var picture = Drawing.blank(48, 18)
  for y in 3 * page_height - 1..18 by 3 * page_height {
    for x in [15, 28] { picture.raise(x, y) }
  }

  settings = on_paper(8, page_height, min_fill: 100, reach: 3, with_numbers: true)

  expect_plain_pages(picture, settings, seed)
}

test "they match on numbered paper that's wide or tall" {
  (page_width, page_height) = (each(42, 43, 300), each(1, 32, 33))
  settings = on_paper(page_width, page_height, min_fill: 90, reach: 9, with_numbers: true)

  expect_plain_pages(strokes(2301, 8, 1), settings, 1)
}

test "a label keeps a cell away from a number that's just beyond its break" {
  settings = on_paper(6, 1, min_fill: 50, reach: 2, with_numbers: true)

  wanted = [Label { line_number: 1, x: 7, y: 0, cells: [5] }]
  embossed = emboss(sketch("........######"), wanted, settings, :brf)
  expect embossed.text.utf8_lossy() == "  K #A\r\n\u{c}CCC #B\r\n\u{c}"
}
