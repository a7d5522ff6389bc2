import random
import ./sketches { count_cuts, scatter }

type Side = Int where 1 <= it <= 60
type ShortPage = Int where 1 <= it <= 16

data Paper { width: ShortPage, height: ShortPage, cell_height: CellHeight, min_fill: Percent }

fn Paper.settings(self) -> Settings {
  Settings {
    page_width: @width,
    page_height: @height,
    cell_height: @cell_height,
    min_fill: @min_fill,
    reach: 3,
  }
}

// The x and y within a cell of each of its bits.
const offsets = [(0, 0), (0, 1), (0, 2), (1, 0), (1, 1), (1, 2), (0, 3), (1, 3)]

// Reads the written pages as if they lay side by side, and returns each raised dot as (y, x).
fn embossed_dots(laid_out: Chart, paper: Paper) -> List<(Int, Int)> {
  var dots = List<(Int, Int)>(), index = 0
  for row in laid_out.rows {
    for column in laid_out.columns {
      var output = List<u8>()
      laid_out.pages[index].write(:unicode, edit output)
      index += 1
      expect output.pop() == 0x0c
      for down, line in output.utf8_lossy().lines() {
        for across, cell in line.char_list() {
          expect across < paper.width and down < paper.height
          for bit, (x, y) in offsets {
            if ((Int(cell) - 0x2800) >> bit) & 1 == 0 { continue }
            dots.push(((row.start + down) * paper.cell_height + y, (column.start + across) * 2 + x))
          }
        }
      }
    }
  }

  expect index == laid_out.pages.size
  dots.sorted()
}

fn drawn_dots(picture: Drawing) -> List<(Int, Int)> {
  var dots = List<(Int, Int)>()
  for y in 0..picture.height {
    for x in 0..picture.width {
      if picture.has_dot(x, y) { dots.push((y, x)) }
    }
  }

  dots
}

test "every dot is embossed once, in its place" (
  width: Side,
  height: Side,
  paper: Paper,
  seed: u32,
) {
  picture = scatter(width, height, seed)
  expect embossed_dots(
    lay_out(picture, count_cuts(picture, paper.cell_height, 4), [], paper.settings()).0,
    paper,
  ) == drawn_dots(picture)
}

fn random_labels(width: Side, height: Side, seed: u32) -> List<Label> {
  var rng = random.new(seed), wanted = List<Label>()
  for line_number in 1..=8 {
    var text: List<u8> = [63]
    for _ in 0..rng.below(5) { text.push(u8(rng.below(64))) }
    wanted.push(Label {
      line_number,
      x: rng.below(width + 1),
      y: rng.below(height + 1),
      cells: text,
    })
  }

  wanted
}

test "a placed label is whole, on its point's page, and clear of all else there" (
  width: Side,
  height: Side,
  paper: Paper,
  seed: u32,
) {
  picture = scatter(width, height, seed)
  wanted = random_labels(width, height, seed)
  (laid_out, outcomes) =
    lay_out(picture, count_cuts(picture, paper.cell_height, 4), wanted, paper.settings())
  expect outcomes.size == wanted.size

  var expected = drawn_dots(picture)
  for number, label in wanted {
    :placed(index, start) = outcomes[number] else continue
    left = laid_out.columns[index % laid_out.columns.size].start + start.column
    line = laid_out.rows[index / laid_out.columns.size].start + start.line
    (right, top) = (left + label.cells.size - 1, line * paper.cell_height)
    expect page_at(laid_out, paper, label.x, label.y) == index
    expect page_at(laid_out, paper, right * 2, top) == index
    expect left - 3 <= label.x / 2 <= right + 3 and (label.y / paper.cell_height - line).abs() <= 3

    for (y, x) in expected {
      touches = left - 1 <= x / 2 <= right + 1 and (y / paper.cell_height - line).abs() <= 1
      expect not touches or page_at(laid_out, paper, x, y) != index
    }

    for offset, dots in label.cells {
      for bit, (x, y) in offsets {
        if (dots >> bit) & 1 == 1 { expected.push((top + y, (left + offset) * 2 + x)) }
      }
    }
  }

  expect embossed_dots(laid_out, paper) == expected.sorted()
}

// Finds a dot's page by counting the breaks before it.
fn page_at(laid_out: Chart, paper: Paper, x: Int, y: Int) -> Int {
  across = laid_out.columns[1..].count(span => span.start * 2 <= x)
  down = laid_out.rows[1..].count(span => span.start * paper.cell_height <= y)
  down * laid_out.columns.size + across
}
