// Lays a drawing and its labels out on pages.
part chart_rules

import ./breaks { PageLength, Percent, Span }
import ./cells { CellHeight, cell_width }
import ./cuts { Axis, Counts }
import ./drawing { Drawing }
import ./labels { Label }
import ./page { Page, Spot }
import ./placement { Reach }

pub data Settings {
  page_width: PageLength,
  page_height: PageLength,
  cell_height: CellHeight,
  min_fill: Percent,
  reach: Reach,
}

pub type Outcome = placed(page: Size, start: Spot) | unplaced(Reason)

pub table Reason | message: Str {
  outside        | "its point is outside the drawing"
  too_wide       | "it's wider than the page that has its point"
  no_room        | "there's no clear space within reach of its point"
}

// The pages are in reading order: left to right, and then top to bottom.
pub data Chart { columns: List<Span>, rows: List<Span>, pages: List<Page> }

// Also returns what became of each label. An earlier label has the first choice of a spot.
pub fn lay_out(
  picture: Drawing,
  counts: Counts,
  wanted: [Label],
  settings: Settings,
) -> (Chart, List<Outcome>) {
  require counts.columns.size == picture.width.ceil_div(cell_width)
  require counts.lines.size == picture.height.ceil_div(settings.cell_height)
  claim result.0.is_split_well(counts, settings)
  claim result.0.holds_drawing(picture, settings)
  claim result.1.size == wanted.size
  claim every i, label in wanted { result.0.bears_out(result.1[i], label, settings) }

  // No dot falls off the last page, or off the paper.
  claim picture.width <= 2 * result.0.columns[result.0.columns.size - 1].end
  claim picture.height <= settings.cell_height * result.0.rows[result.0.rows.size - 1].end
  claim every span in result.0.columns { span.end - span.start <= settings.page_width }
  claim every span in result.0.rows { span.end - span.start <= settings.page_height }
  claim every sheet in result.0.pages {
    sheet.width <= settings.page_width and sheet.height <= settings.page_height
  }

  var laid_out = paginate(picture, counts, settings), outcomes = List<Outcome>()
  for done, label in wanted {
    invariant outcomes.size == done
    invariant every i in 0..done { laid_out.bears_out(outcomes[i], wanted[i], settings) }

    outcomes.push(laid_out.place(label, picture, counts, settings))
  }

  (laid_out, outcomes)
}

fn paginate(picture: Drawing, counts: Counts, settings: Settings) -> Chart {
  claim result.is_split_well(counts, settings)
  claim result.holds_drawing(picture, settings)

  columns = breaks.split(counts.columns, settings.break_rules(:x))
  rows = breaks.split(counts.lines, settings.break_rules(:y))
  grid = cells.pack(picture, settings.cell_height)
  pages = List.filled_by(rows.size * columns.size, index => {
    (row, column) = (index / columns.size, index % columns.size)
    width = room(columns, column, settings.page_width)
    height = room(rows, row, settings.page_height)
    Page.crop(grid, columns[column].start, rows[row].start, width, height)
  })

  Chart { columns, rows, pages }
}

fn Chart.place(
  edit self,
  label: Label,
  picture: Drawing,
  counts: Counts,
  settings: Settings,
) -> Outcome {
  proved require @is_split_well(counts, settings), @holds_drawing(picture, settings)
  claim @columns == old @columns and @rows == old @rows and @pages.size == old @pages.size
  claim every i, sheet in @pages { sheet.only_adds_labels_to((old @pages)[i]) }
  claim @bears_out(result, label, settings)

  if not picture.contains(label.x, label.y) { return :unplaced(:outside) }
  (index, point) = @locate(label.x / cell_width, label.y / settings.cell_height)
  edit sheet = @pages[index]
  size = label.cells.size
  if size > sheet.width { return :unplaced(:too_wide) }
  start = placement.find_spot(sheet, size, point, settings.reach) else return :unplaced(:no_room)
  sheet.add_label(start, label.cells)
  :placed(index, start)
}

// For one of the whole drawing's cells, returns the index of its page and its spot there.
pub fn Chart.locate(self, column: Size, line: Size) -> (Size, Spot) {
  across = breaks.find_span(@columns, column)
  down = breaks.find_span(@rows, line)
  spot = Spot { column: column - @columns[across].start, line: line - @rows[down].start }
  (down * @columns.size + across, spot)
}

pub fn Settings.break_rules(self, axis: Axis) -> breaks.Rules {
  breaks.Rules {
    page_length: if axis is :x { @page_width } else { @page_height },
    min_fill: @min_fill,
  }
}

// A page ends at its break. The last one has none, so it has the whole sheet.
fn room(spans: [Span], index: Size, page_length: PageLength) -> Int {
  if index == spans.size - 1 { page_length } else { spans[index].end - spans[index].start }
}
