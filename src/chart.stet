// Lays a drawing and its labels out on pages, a few rows of pages at a time.
import ./band { Band }
import ./braille { Encoding }
import ./breaks { PageLength, Percent, Span }
import ./cells { CellHeight, cell_width }
import ./cuts { Axis, Counts }
import ./labels { Labels }
import ./page { Grid, Output, Page, Spot }
import ./placement { Reach }

pub data Settings {
  page_width: PageLength,
  page_height: PageLength,
  cell_height: CellHeight,
  min_fill: Percent,
  reach: Reach,
}

pub table Reason | message: Str {
  outside        | "its point is outside the drawing"
  too_wide       | "it's wider than the page that has its point"
  no_room        | "there's no clear space within reach of its point"
}

// A label goes by its index among those that are wanted.
pub data Placed { label: Size, page: Size, start: Spot }
pub data Unplaced { label: Size, reason: Reason }

data Located { label: Size, page: Size, point: Spot }

// The pages are numbered in reading order: left to right, and then top to bottom.
pub data Chart { settings: Settings, columns: List<Span>, rows: List<Span> }

// How many cells of each line are packed at once for writing.
const packed_columns = 1020

pub fn Chart.new(counts: Counts, settings: Settings) -> Chart {
  claim breaks.is_best_split(result.columns, counts.columns, settings.break_rules(:x))
  claim breaks.is_best_split(result.rows, counts.lines, settings.break_rules(:y))

  // No cell falls off the last page, or off the paper.
  claim result.columns[result.columns.size - 1].end == counts.columns.size
  claim result.rows[result.rows.size - 1].end == counts.lines.size
  claim every span in result.columns { span.end - span.start <= settings.page_width }
  claim every span in result.rows { span.end - span.start <= settings.page_height }

  Chart {
    settings,
    columns: breaks.split(counts.columns, settings.break_rules(:x)),
    rows: breaks.split(counts.lines, settings.break_rules(:y)),
  }
}

// Places the chosen labels, for which the band has to have the `lines_near`. An earlier one has the
// first choice of a spot. Those that are placed come back in the order of their pages.
pub fn Chart.place(
  self,
  rows: Band,
  wanted: Labels,
  chosen: [Size],
) -> (List<Placed>, List<Unplaced>) {
  tested claim result.0.size + result.1.size == chosen.size
  tested claim every entry in result.0 { @is_on_its_page(entry, wanted) }

  var points = chosen.map(label => {
    (index, point) = @locate(wanted.points[label].x, wanted.points[label].y)
    Located { label, page: index, point }
  })

  points.sort_by_int(entry => entry.page)

  var placed = List<Placed>(), unplaced = List<Unplaced>(), grid = Grid.new()
  placed.reserve_exact(chosen.size)
  for on_page in points.chunks_by(entry => entry.page) {
    index = on_page[0].page
    (column, row) = (index % @columns.size, index / @columns.size)
    (across, down) = (@columns[column], @rows[row])

    // Only the lines that a search can look at are packed.
    var first: Int = down.end, last = 0
    for entry in on_page {
      line = down.start + entry.point.line
      (first, last) = (min(first, line), max(last, line))
    }

    grid.fill(rows, @settings.cell_height, across, down, @lines_near(first, last))
    for Located { label, point, .. } in on_page {
      size = wanted.cells(label).size
      sheet = @page(grid, column, row)
      if size > sheet.width {
        unplaced.push(Unplaced { label, reason: :too_wide })
      } else if placement.find_spot(sheet, size, point, @settings.reach) is some(start) {
        // A space inside a label has no dots, but it isn't free for another label to use.
        grid.put(across.start, start, size, (edit taken) => taken.fill(0xff))
        placed.push(Placed { label, page: index, start })
      } else {
        unplaced.push(Unplaced { label, reason: :no_room })
      }
    }
  }

  (placed, unplaced)
}

// Whether the whole of a label is on the page that has its point.
spec fn Chart.is_on_its_page(self, entry: Placed, wanted: Labels) -> Bool {
  (column, row) = (entry.page % @columns.size, entry.page / @columns.size)
  point = wanted.points[entry.label]
  @columns[column].has(point.x / cell_width)
    and @rows[row].has(point.y / @settings.cell_height)
    and entry.start.column + wanted.cells(entry.label).size
      <= room(@columns, column, @settings.page_width)
    and entry.start.line < room(@rows, row, @settings.page_height)
}

// Returns the lines that matter to labels whose points are on those from `first` to `last`.
pub fn Chart.lines_near(self, first: Size, last: Size) -> Span {
  Span { start: max(first - @settings.reach - 1, 0), end: last + @settings.reach + 2 }
}

// Adds the text of some rows of pages, which have to be inside the band.
pub fn Chart.write(
  self,
  rows: Band,
  page_rows: Span,
  wanted: Labels,
  placed: [Placed],
  encoding: Encoding,
  edit output: Output,
) {
  var grid = Grid.new(), waiting = placed
  column_count = @columns[@columns.size - 1].end
  for row in page_rows.start..page_rows.end {
    for column, across in @columns {
      if column == 0 or across.end > grid.columns.end {
        end = min(max(across.end, across.start + packed_columns), column_count)
        grid.fill(
          rows,
          @settings.cell_height,
          Span { start: across.start, end },
          @rows[row],
          @rows[row],
        )
      }

      while waiting is [next, ..] and next.page == row * @columns.size + column {
        text = wanted.cells(next.label)
        grid.put(across.start, next.start, text.size, (edit taken) => taken.copy_from(text))
        waiting = waiting[1..]
      }

      @page(grid, column, row).write(encoding, edit output)
    }
  }
}

fn Chart.page(self, grid: Grid, column: Size, row: Size) -> Page {
  width = room(@columns, column, @settings.page_width)
  grid.page(@columns[column].start, width, room(@rows, row, @settings.page_height))
}

// For one of the drawing's dots, returns the index of its page and the spot of its cell there.
pub fn Chart.locate(self, x: Size, y: Size) -> (Size, Spot) {
  (column, line) = (x / cell_width, y / @settings.cell_height)
  across = breaks.find_span(@columns, column)
  down = breaks.find_span(@rows, line)
  spot = Spot { column: column - @columns[across].start, line: line - @rows[down].start }
  (down * @columns.size + across, spot)
}

pub fn Settings.break_rules(self, axis: Axis) -> breaks.Rules {
  breaks.Rules {
    page_length: if axis is :x { @page_width } else { @page_height },
    min_fill: @min_fill,
  }
}

// A page ends at its break. The last one has none, so it has the whole sheet.
fn room(spans: [Span], index: Size, page_length: PageLength) -> Int {
  if index == spans.size - 1 { page_length } else { spans[index].end - spans[index].start }
}
