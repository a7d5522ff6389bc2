// Lays a drawing and its labels out on pages.
import ./breaks { PageLength, Percent, Span }
import ./cells { CellHeight, cell_width }
import ./cuts { Axis, LineWidth }
import ./drawing { Drawing }
import ./labels { Label }
import ./page { Page, Spot }
import ./placement { Reach }

pub data Settings {
  page_width: PageLength,
  page_height: PageLength,
  cell_height: CellHeight,
  min_fill: Percent,
  line_width: LineWidth,
  reach: Reach,
}

pub type Outcome = placed(page: Size, start: Spot) | unplaced(Reason)

pub table Reason | message: Str {
  outside        | "its point is outside the drawing"
  too_wide       | "it's wider than the page that has its point"
  no_room        | "there's no clear space within reach of its point"
}

// The pages are in reading order: left to right, and then top to bottom.
pub data Chart { columns: List<Span>, rows: List<Span>, pages: List<Page> }

// Also returns what became of each label. An earlier label has the first choice of a spot.
pub fn lay_out(picture: Drawing, wanted: [Label], settings: Settings) -> (Chart, List<Outcome>) {
  var laid_out = paginate(picture, settings), outcomes = List<Outcome>()
  for label in wanted {
    is_inside = picture.contains(label.x, label.y)
    outcomes.push(if is_inside { laid_out.place(label, settings) } else { :unplaced(:outside) })
  }

  (laid_out, outcomes)
}

fn paginate(picture: Drawing, settings: Settings) -> Chart {
  columns = breaks.split(picture, settings.break_rules(:x))
  rows = breaks.split(picture, settings.break_rules(:y))
  grid = cells.pack(picture, settings.cell_height)
  pages = List.filled_by(rows.size * columns.size, index => {
    (row, column) = (index / columns.size, index % columns.size)
    width = room(columns, column, settings.page_width)
    height = room(rows, row, settings.page_height)
    Page.crop(grid, columns[column].start, rows[row].start, width, height)
  })

  Chart { columns, rows, pages }
}

fn Chart.place(edit self, label: Label, settings: Settings) -> Outcome {
  (index, point) = @locate(label.x / cell_width, label.y / settings.cell_height)
  edit sheet = @pages[index]
  size = label.cells.size
  if size > sheet.width { return :unplaced(:too_wide) }
  start = placement.find_spot(sheet, size, point, settings.reach) else return :unplaced(:no_room)
  sheet.add_label(start, label.cells)
  :placed(index, start)
}

// For one of the whole drawing's cells, returns the index of its page and its spot there.
pub fn Chart.locate(self, column: Size, line: Size) -> (Size, Spot) {
  across = @columns.partition_point(span => span.end <= column)
  down = @rows.partition_point(span => span.end <= line)
  spot = Spot { column: column - @columns[across].start, line: line - @rows[down].start }
  (down * @columns.size + across, spot)
}

pub fn Settings.break_rules(self, axis: Axis) -> breaks.Rules {
  breaks.Rules {
    axis,
    cell_length: if axis is :x { cell_width } else { @cell_height },
    page_length: if axis is :x { @page_width } else { @page_height },
    min_fill: @min_fill,
    line_width: @line_width,
  }
}

// A page ends at its break. The last one has none, so it has the whole sheet.
fn room(spans: [Span], index: Size, page_length: PageLength) -> Int {
  if index == spans.size - 1 { page_length } else { spans[index].end - spans[index].start }
}
