// Lays a drawing and its labels out on pages, a few rows of pages at a time.
part sheets, proofs/chart

import ./band { Band }
import ./bitmap { Bitmap }
import ./braille { Encoding }
import ./breaks { PageLength, Percent, Span }
import ./cells { CellHeight, cell_width, drawn_cell }
import ./cuts { Axis, Counts }
import ./labels { Labels }
import ./page { Column, Grid, Output, Page, Spot }
import ./placement { Reach }

pub data Settings {
  page_width: PageLength,
  page_height: PageLength,
  cell_height: CellHeight,
  min_fill: Percent,
  reach: Reach,
}

pub table Reason | message: Str {
  outside        | "its point is outside the drawing"
  too_wide       | "it's wider than the page that has its point"
  no_room        | "there's no clear space within reach of its point"
}

// A label goes by its index among those that are wanted.
pub data Placed { label: Size, page: Size, start: Spot }
pub data Unplaced { label: Size, reason: Reason }

data Located { label: Size, page: Size, point: Spot }

// The pages are numbered in reading order: left to right, and then top to bottom.
pub type Chart {
  pub readonly settings: Settings,
  pub readonly columns: List<Span>,
  pub readonly rows: List<Span>,
}
  // Each cell is on just one page, and no page has more of them than fit on the paper.
  claim @columns.size > 0, breaks.covers(@columns, @columns[@columns.size - 1].end)
  claim @rows.size > 0, breaks.covers(@rows, @rows[@rows.size - 1].end)
  claim every span in @columns { span.length() <= @settings.page_width }
  claim every span in @rows { span.length() <= @settings.page_height }

// How many cells of each line are packed at once for writing.
const packed_columns = 1020

pub fn Chart.new(counts: Counts, settings: Settings) -> Chart {
  claim result.settings == settings
  claim breaks.is_best_split(result.columns, counts.columns, settings.break_rules(:x))
  claim breaks.is_best_split(result.rows, counts.lines, settings.break_rules(:y))

  // No cell falls off the last page, or off the paper.
  claim result.columns[result.columns.size - 1].end == counts.columns.size
  claim result.rows[result.rows.size - 1].end == counts.lines.size
  claim every span in result.columns { span.end - span.start <= settings.page_width }
  claim every span in result.rows { span.end - span.start <= settings.page_height }

  Chart {
    settings,
    columns: breaks.split(counts.columns, settings.break_rules(:x)),
    rows: breaks.split(counts.lines, settings.break_rules(:y)),
  }
}

// Places the chosen labels, for which the band has to have the `lines_near`. An earlier one has the
// first choice of a spot. Those that are placed come back in the order of their pages.
pub fn Chart.place(
  self,
  rows: Band,
  wanted: Labels,
  chosen: [Size],
) -> (List<Placed>, List<Unplaced>) {
  tested claim result.0.size + result.1.size == chosen.size
  tested claim every entry in result.0 { @is_on_its_page(entry, wanted) }

  var points = chosen.map(label => {
    (index, point) = @locate(wanted.points[label].x, wanted.points[label].y)
    Located { label, page: index, point }
  })

  points.sort_by_int(entry => entry.page)

  var placed = List<Placed>(), unplaced = List<Unplaced>(), grid = Grid.new()
  placed.reserve_exact(chosen.size)
  for on_page in points.chunks_by(entry => entry.page) {
    index = on_page[0].page
    (column, row) = (index % @columns.size, index / @columns.size)
    (across, down) = (@columns[column], @rows[row])

    // Only the lines that a search can look at are packed.
    var first: Int = down.end, last = 0
    for entry in on_page {
      line = down.start + entry.point.line
      (first, last) = (min(first, line), max(last, line))
    }

    grid.fill(rows, @settings.cell_height, across, down, @lines_near(first, last))
    for Located { label, point, .. } in on_page {
      size = wanted.cells(label).size
      sheet = @page(grid, column, row)
      if size > sheet.width {
        unplaced.push(Unplaced { label, reason: :too_wide })
      } else if placement.find_spot(sheet, size, point, @settings.reach) is some(start) {
        grid.reserve(across.start, start, size)
        placed.push(Placed { label, page: index, start })
      } else {
        unplaced.push(Unplaced { label, reason: :no_room })
      }
    }
  }

  (placed, unplaced)
}

// Whether the whole of a label is on the page that has its point.
spec fn Chart.is_on_its_page(self, entry: Placed, wanted: Labels) -> Bool {
  (column, row) = (entry.page % @columns.size, entry.page / @columns.size)
  point = wanted.points[entry.label]
  @columns[column].has(point.x / cell_width)
    and @rows[row].has(point.y / @settings.cell_height)
    and entry.start.column + wanted.cells(entry.label).size
      <= room(@columns, column, @settings.page_width)
    and entry.start.line < room(@rows, row, @settings.page_height)
}

// Returns the lines that matter to labels whose points are on those from `first` to `last`.
pub fn Chart.lines_near(self, first: Size, last: Size) -> Span {
  Span { start: max(first - @settings.reach - 1, 0), end: last + @settings.reach + 2 }
}

// Writes the text of some rows of pages, which have to be inside the band.
pub fn Chart.write(
  self,
  rows: Band,
  page_rows: Span,
  wanted: Labels,
  placed: [Placed],
  encoding: Encoding,
  edit output: Output,
) {
  spec first = @first_page(page_rows.start)
  proved require @can_write(page_rows, wanted, placed), cell_width * @column_count() >= rows.width
  proved require output.size == 0
  claim output.written()
    == @pages_text(rows.dots(), wanted, placed, encoding, first, @first_page(page_rows.end))

  var grid = Grid.new(), next: Size = 0
  for row in page_rows.start..page_rows.end {
    invariant output.size <= output.bytes.size, comes_next(placed, next, @first_page(row))
    invariant output.written()
      == @pages_text(rows.dots(), wanted, placed, encoding, first, @first_page(row))

    for column in 0..@columns.size {
      spec number = @first_page(row) + column

      invariant output.size <= output.bytes.size, comes_next(placed, next, number)
      invariant output.written()
        == @pages_text(rows.dots(), wanted, placed, encoding, first, number)
      invariant if 0 < column < @columns.size {
        @is_ready(grid, rows.dots(), @area_at(column, row))
      }

      proof @numbers_pages(column, row)
      if column == 0 or @columns[column].end > grid.columns.end {
        @pack(rows, column, row, edit grid)
      }

      @add_labels(rows, column, row, wanted, placed, edit next, edit grid)
      sheet = @page(grid, column, row)
      proof @ends_sheet(grid, rows.dots(), wanted, placed, next, number, sheet.cells())
      sheet.write(encoding, edit output)
      prove number >= first
      proof unfold @pages_text(rows.dots(), wanted, placed, encoding, first, number + 1)
    }
  }
}

// Packs a page, and some of those to its right.
inline fn Chart.pack(self, rows: Band, column: Size, row: Size, edit grid: Grid) {
  require column < @columns.size, row < @rows.size
  claim @is_ready(grid, rows.dots(), @area_at(column, row)),
    @columns[column].end <= grid.columns.end

  (across, down) = (@columns[column], @rows[row])
  end = min(max(across.end, across.start + packed_columns), @columns[@columns.size - 1].end)
  grid.fill(rows, @settings.cell_height, Span { start: across.start, end }, down, down)
}

// Writes a page's labels in the grid. They start at `next`, which is moved past them.
inline fn Chart.add_labels(
  self,
  rows: Band,
  column: Size,
  row: Size,
  wanted: Labels,
  placed: [Placed],
  edit next: Size,
  edit grid: Grid,
) {
  spec number = @first_page(row) + column
  spec area = @area(number)
  require column < @columns.size, row < @rows.size
  proved require area == @area_at(column, row), cell_width * @column_count() >= rows.width
  proved require is_in_page_order(placed), every entry in placed { @is_whole(wanted, entry) }
  proved require comes_next(placed, next, number)
  proved require holds_area(grid, area),
    @is_untouched(grid, rows.dots(), area.down, area.across.start)
  claim comes_next(placed, next, number + 1), holds_area(grid, area)
  claim @has_sheet(grid, rows.dots(), wanted, placed[..next], number)

  // The pages to its right share the grid, and are left alone.
  claim if column + 1 < @columns.size {
    @is_untouched(grid, rows.dots(), area.down, area.across.end)
  }

  proof @starts_sheet(grid, rows.dots(), wanted, placed[..next], number)
  while placed.get(next) is some(entry) and entry.page == row * @columns.size + column {
    invariant old next <= next <= placed.size, every i in 0..next { placed[i].page <= number }
    invariant holds_area(grid, area), @has_sheet(grid, rows.dots(), wanted, placed[..next], number)
    invariant if column + 1 < @columns.size {
      @is_untouched(grid, rows.dots(), area.down, area.across.end)
    }

    grid.put(@columns[column].start, entry.start, wanted.cells(entry.label))
    next += 1
  }
}

fn Chart.page(self, grid: Grid, column: Size, row: Size) -> Page {
  width = room(@columns, column, @settings.page_width)
  grid.page(@columns[column].start, width, room(@rows, row, @settings.page_height))
}

// For one of the drawing's dots, returns the index of its page and the spot of its cell there.
pub fn Chart.locate(self, x: Size, y: Size) -> (Size, Spot) {
  (column, line) = (x / cell_width, y / @settings.cell_height)
  across = breaks.find_span(@columns, column)
  down = breaks.find_span(@rows, line)
  spot = Spot { column: column - @columns[across].start, line: line - @rows[down].start }
  (down * @columns.size + across, spot)
}

pub fn Settings.break_rules(self, axis: Axis) -> breaks.Rules {
  breaks.Rules {
    page_length: if axis is :x { @page_width } else { @page_height },
    min_fill: @min_fill,
  }
}

// A page ends at its break. The last one has none, so it has the whole sheet.
fn room(spans: [Span], index: Size, page_length: PageLength) -> Int {
  if index == spans.size - 1 { page_length } else { spans[index].end - spans[index].start }
}
