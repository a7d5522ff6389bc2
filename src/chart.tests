import ./sketches { scatter }

type Side = Int where 1 <= it <= 60
type ShortPage = Int where 1 <= it <= 16

data Paper { width: ShortPage, height: ShortPage, cell_height: CellHeight, min_fill: Percent }

fn Paper.settings(self) -> Settings {
  Settings {
    page_width: @width,
    page_height: @height,
    cell_height: @cell_height,
    min_fill: @min_fill,
    line_width: 4,
  }
}

// Reads the written pages as if they lay side by side, and returns each raised dot as (y, x).
fn embossed_dots(laid_out: Chart, paper: Paper) -> List<(Int, Int)> {
  offsets = [(0, 0), (0, 1), (0, 2), (1, 0), (1, 1), (1, 2), (0, 3), (1, 3)]
  var dots = List<(Int, Int)>(), index = 0
  for row in laid_out.rows {
    for column in laid_out.columns {
      var output = List<u8>()
      laid_out.pages[index].write(:unicode, edit output)
      index += 1
      expect output.pop() == 0x0c
      for down, line in output.utf8_lossy().lines() {
        for across, cell in line.char_list() {
          expect across < paper.width and down < paper.height
          for bit, (x, y) in offsets {
            if ((Int(cell) - 0x2800) >> bit) & 1 == 0 { continue }
            dots.push(((row.start + down) * paper.cell_height + y, (column.start + across) * 2 + x))
          }
        }
      }
    }
  }

  expect index == laid_out.pages.size
  dots.sorted()
}

fn drawn_dots(picture: Drawing) -> List<(Int, Int)> {
  var dots = List<(Int, Int)>()
  for y in 0..picture.height {
    for x in 0..picture.width {
      if picture.has_dot(x, y) { dots.push((y, x)) }
    }
  }

  dots
}

test "every dot is embossed once, in its place" (
  width: Side,
  height: Side,
  paper: Paper,
  seed: u32,
) {
  picture = scatter(width, height, seed)
  expect embossed_dots(lay_out(picture, paper.settings()), paper) == drawn_dots(picture)
}
