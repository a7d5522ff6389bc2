// Lays a drawing and its labels out on pages, a few rows of pages at a time.
part numbering, rules, sheets, proofs/chart, proofs/placing

import ./band { Band }
import ./bitmap { Bitmap }
import ./braille { Encoding }
import ./breaks { PageLength, Percent, Span }
import ./cells { CellHeight, cell_width, drawn_cell }
import ./closeness { Dot }
import ./cuts { Axis, Counts }
import ./labels { Labels, Point }
import ./numbers
import ./page { Column, Grid, Output, Page, Spot }
import ./placement { Reach }
import ./points { OnPage, Points }
import ./sides
import ./source { Source }

pub data Settings {
  page_width: PageLength,
  page_height: PageLength,
  cell_height: CellHeight,
  min_fill: Percent,
  reach: Reach,
  with_numbers: Bool = false,
}

pub table Reason    | message: Str {
  outside           | "its point is outside the drawing"
  too_wide          | "it's wider than the page that has its point"
  no_room           | "there's no clear space within reach of its point"
  across_line       | "all the clear space within reach is across a line from its point"
  nearer_to_another | "all the clear space on its side is nearer to another label's point"
  too_long          | "it's too long for a key page"
}

// A label goes by its index among those that are wanted.
pub data Placed { label: Size, page: Size, start: Spot }
pub data Unplaced { label: Size, reason: Reason }

// What came of trying to place some labels.
pub data Tried { placed: List<Placed>, unplaced: List<Unplaced> }

data Located { label: Size, page: Size, point: Spot }

// The pages are numbered in reading order: left to right, and then top to bottom.
pub type Chart {
  pub readonly settings: Settings,
  pub readonly columns: List<Span>,
  pub readonly rows: List<Span>,
  pub readonly numbering: List<numbers.Outcome>,  // One for each page, if numbers are asked for.
  pub readonly points: Points,  // Those of all the labels, whatever becomes of them.
}
  // Each cell is on just one page, and no page has more of them than fit on the paper.
  claim @columns.size > 0, breaks.covers(@columns, @columns[@columns.size - 1].end)
  claim @rows.size > 0, breaks.covers(@rows, @rows[@rows.size - 1].end)
  claim every span in @columns { span.length() <= @settings.page_width }
  claim every span in @rows { span.length() <= @settings.page_height }

// How many cells of each line are packed at once for writing.
const packed_columns = 1020

// Chooses the breaks, finds the labels' points and numbers the pages, so that labels can be placed.
pub fn Chart.new(picture: Source, counts: Counts, wanted: Labels, settings: Settings) -> Chart {
  claim if succeeds { result.settings == settings }
  claim if succeeds {
    breaks.is_best_split(result.columns, counts.columns, settings.break_rules(:x))
      and breaks.is_best_split(result.rows, counts.lines, settings.break_rules(:y))
  }

  // No cell falls off the last page, or off the paper.
  claim if succeeds {
    result.column_count() == counts.columns.size
      and result.line_count() == counts.lines.size
      and (every span in result.columns { span.end - span.start <= settings.page_width })
      and every span in result.rows { span.end - span.start <= settings.page_height }
  }

  claim if succeeds {
    result.points.are_of(wanted, picture.width, picture.height, settings.cell_height)
  }

  claim every contents: List<u8> {
    if succeeds and picture.holds(contents) { result.is_well_numbered(picture.dots(contents)) }
  }

  var laid_out = Chart {
    settings,
    columns: breaks.split(counts.columns, settings.break_rules(:x)),
    rows: breaks.split(counts.lines, settings.break_rules(:y)),
    numbering: [],
    points: Points.of(wanted, picture.width, picture.height, settings.cell_height),
  }

  if settings.with_numbers { laid_out.numbering = laid_out.number_pages(picture) }

  // Recording the numbers doesn't change what should become of them.
  prove every contents: List<u8> {
    if picture.holds(contents) { laid_out.is_well_numbered(picture.dots(contents)) }
  }

  laid_out
}

// Reads the band of the drawing that has these lines of cells.
pub inline fn Chart.with_band<R: Owned>(
  self,
  picture: Source,
  lines: Span,
  visit: fn(Band) -> R,
) -> R {
  cell_height = @settings.cell_height
  picture.with_band(lines.start * cell_height, lines.end * cell_height, 0, visit)
}

// Places the chosen labels, for which the band has to have the `lines_near`, around those that are
// `settled`. An earlier one has the first choice of a spot. Those that are placed come back in the
// order of their pages, without the settled ones.
pub fn Chart.place(self, rows: Band, wanted: Labels, settled: [Placed], chosen: [Size]) -> Tried {
  proved require cell_width * @column_count() >= rows.width, @can_place_around(wanted, settled)
  claim every label: Size {
    mentions(result.placed, result.unplaced, label) == chosen.count_of(label)
  }

  claim @is_well_placed(rows.dots(), wanted, result.placed), is_in_page_order(result.placed)
  claim keeps_clear(wanted, settled, result.placed)
  claim every entry in result.unplaced {
    @has_no_spot(rows.dots(), wanted, settled + result.placed, entry.label)
  }

  points = @sort_by_page(wanted, chosen)
  var placed = List<Placed>(), unplaced = List<Unplaced>(), grid = Grid.new(), start: Size = 0
  placed.reserve_exact(chosen.size)
  while start < points.size {
    // Each label on the pages so far is placed or listed, and fairly.
    invariant start <= points.size,
      @has_handled(rows.dots(), wanted, points[..start], settled, placed, unplaced)
    invariant if start < points.size {
      every entry in placed { entry.page < points[start].page }
    }

    (column, row) = @split_page(points[start].page)
    (across, down) = (@columns[column], @rows[row])

    // Only the lines that a search can look at are packed.
    (end, first, last) = same_page(points, start)
    needed = @lines_near(down.start + first, down.start + last)
    grid.fill(rows, @settings.cell_height, across, down, needed)
    spec number = points[start].page
    proof @starts_free(grid, rows.dots(), wanted, placed, number, needed)
    spec bare = grid
    reserve_settled(wanted, settled, points[start].page, across.start, edit grid)
    proof @shows_settled(bare, grid, rows.dots(), wanted, settled, placed, number, needed)
    for index in start..end {
      invariant @has_handled(rows.dots(), wanted, points[..index], settled, placed, unplaced)

      // The grid keeps up with each label that's placed.
      invariant @shows_taken(grid, rows.dots(), wanted, settled + placed, number, needed)

      @place_one(
        rows,
        proof_only(needed),
        wanted,
        proof_only(settled),
        points[index],
        column,
        row,
        edit grid,
        edit placed,
        edit unplaced,
      )
    }

    start = end
  }

  Tried { placed, unplaced }
}

inline fn reserve_settled(
  wanted: Labels,
  settled: [Placed],
  page: Size,
  left: Size,
  edit grid: Grid,
) {
  proved require is_in_page_order(settled)
  claim has_reserved(old grid, grid, wanted, settled, page, left)

  var next = settled.partition_point(entry => entry.page < page)
  while settled.get(next) is some(entry) and entry.page == page {
    grid.reserve(left, entry.start, wanted.cells(entry.label).size)
    next += 1
  }
}

inline fn Chart.sort_by_page(self, wanted: Labels, chosen: [Size]) -> List<Located> {
  claim every label: Size {
    result.count(entry => entry.label == label) == chosen.count_of(label)
  }

  claim every entry in result { @is_located(wanted, entry) }
  claim every i in 1..result.size { result[i - 1].page <= result[i].page }

  var points = List<Located>()
  points.reserve_exact(chosen.size)
  for label in chosen {
    (index, point) = @locate(wanted.points[label].x, wanted.points[label].y)
    points.push(Located { label, page: index, point })
  }

  points.sort_by_int(entry => entry.page)
  points
}

// Returns a page's column and row.
inline fn Chart.split_page(self, index: Size) -> (Size, Size) {
  proved require index < @page_count()
  claim result.0 < @columns.size,
    result.1 < @rows.size,
    @area(index) == @area_at(result.0, result.1),
    index == @first_page(result.1) + result.0

  (index % @columns.size, index / @columns.size)
}

// Returns where the points of one page end, and the first and last line that has any of them.
inline fn same_page(points: [Located], start: Size) -> (Size, Size, Size) {
  claim start < result.0 <= points.size
  claim result.0 == points.size or points[result.0].page != points[start].page
  claim every i in start..result.0 {
    points[i].page == points[start].page and result.1 <= points[i].point.line <= result.2
  }

  var end: Size = start + 1, first = points[start].point.line, last = first
  while points.get(end) is some(next) and next.page == points[start].page {
    (first, last) = (min(first, next.point.line), max(last, next.point.line))
    end += 1
  }

  (end, first, last)
}

inline fn Chart.place_one(
  self,
  rows: Band,
  needed: ProofOnly<Span>,
  wanted: Labels,
  settled: ProofOnly<List<Placed>>,
  next: Located,
  column: Size,
  row: Size,
  edit grid: Grid,
  edit placed: List<Placed>,
  edit unplaced: List<Unplaced>,
) {
  spec picture = rows.dots()
  require column < @columns.size, row < @rows.size
  proved require @area(next.page) == @area_at(column, row),
    next.page == @first_page(row) + column,
    @is_located(wanted, next),
    @has_lines_for(needed, next)
  proved require @can_place_around(wanted, settled)
  proved require @shows_taken(grid, picture, wanted, settled + placed, next.page, needed)
  proved require @is_fair(picture, wanted, settled, placed, unplaced),
    every entry in placed { entry.page <= next.page }
  claim @shows_taken(grid, picture, wanted, settled + placed, next.page, needed)
  claim @is_fair(picture, wanted, settled, placed, unplaced),
    every entry in placed { entry.page <= next.page }
  claim every other: Size {
    mentions(placed, unplaced, other)
      == mentions(old placed, old unplaced, other) + Int(other == next.label)
  }

  Located { label, page: index, point } = next
  size = wanted.cells(label).size
  sheet = @page(grid, column, row)
  side = sides.Side {
    rows,
    height: @settings.cell_height * @rows[@rows.size - 1].end,
    cell_height: @settings.cell_height,
    left: @columns[column].start,
    top: @rows[row].start,
    x: wanted.points[label].x,
    y: wanted.points[label].y,
  }

  others = OnPage { all: @points, across: @columns[column], down: @rows[row] }
  prove every start: Spot {
    spec entry = Placed { label, page: index, start }
    (placement.suits(sheet, start, size, point, @settings.reach)
        and side.has(start, size)
        and others.allow(start, size, point))
      == @may_add(picture, wanted, settled + placed, entry)
  } by {
    @search_sees_page(grid, sheet, picture, wanted, settled + placed, needed, next, size, start)
    @search_sees_points(others, wanted, next, size, start)
  }

  found = placement.find_spot(sheet, size, point, @settings.reach, side, others)
  if found is :spot(start) {
    grid.reserve(@columns[column].start, start, size)
    placed.push(Placed { label, page: index, start })
    proof @stays_fair(picture, wanted, settled, old placed, unplaced, Placed {
      label,
      page: index,
      start,
    })
  } else {
    proof @gives_up_fairly(picture, wanted, settled + placed, next)
    reason: Reason = match found {
      :across_line => :across_line
      :nearer_to_another => :nearer_to_another
      else => if size > sheet.width { :too_wide } else { :no_room }
    }

    unplaced.push(Unplaced { label, reason })
  }
}

// Returns the lines that matter to labels whose points are on those from `first` to `last`.
pub fn Chart.lines_near(self, first: Size, last: Size) -> Span {
  Span { start: max(first - @settings.reach - 1, 0), end: last + @settings.reach + 2 }
}

// Writes the text of some rows of pages, which have to be inside the band.
pub fn Chart.write(
  self,
  rows: Band,
  page_rows: Span,
  wanted: Labels,
  placed: [Placed],
  encoding: Encoding,
  edit output: Output,
) {
  spec first = @first_page(page_rows.start)
  proved require @can_write(page_rows, wanted, placed), cell_width * @column_count() >= rows.width
  proved require output.size == 0
  claim output.written()
    == @pages_text(rows.dots(), wanted, placed, encoding, first, @first_page(page_rows.end))

  var grid = Grid.new(), spare = Grid.new(), next: Size = 0
  for row in page_rows.start..page_rows.end {
    invariant output.size <= output.bytes.size, comes_next(placed, next, @first_page(row))

    for column in 0..@columns.size {
      spec number = @first_page(row) + column

      invariant output.written()
        == @pages_text(rows.dots(), wanted, placed, encoding, first, number)
      invariant if 0 < column < @columns.size {
        @is_ready(grid, rows.dots(), @area_at(column, row))
      }

      proof @indexes_pages(column, row)
      if column == 0 or @columns[column].end > grid.columns.end {
        @pack(rows, column, row, edit grid)
      }

      @add_labels(rows, column, row, wanted, placed, edit next, edit grid)
      sheet = @page(grid, column, row)
      proof @ends_sheet(grid, rows.dots(), wanted, placed, next, number, sheet.cells())
      index = row * @columns.size + column
      if @numbering.get(index) is some(:written) {
        numbers.write(sheet, index, @settings, encoding, edit spare, edit output)
      } else {
        sheet.write(encoding, edit output)
      }
    }
  }
}

// Packs a page, and some of those to its right.
inline fn Chart.pack(self, rows: Band, column: Size, row: Size, edit grid: Grid) {
  require column < @columns.size, row < @rows.size
  claim @is_ready(grid, rows.dots(), @area_at(column, row)),
    @columns[column].end <= grid.columns.end

  (across, down) = (@columns[column], @rows[row])
  end = min(max(across.end, across.start + packed_columns), @columns[@columns.size - 1].end)
  grid.fill(rows, @settings.cell_height, Span { start: across.start, end }, down, down)
}

// Writes a page's labels in the grid. They start at `next`, which is moved past them.
inline fn Chart.add_labels(
  self,
  rows: Band,
  column: Size,
  row: Size,
  wanted: Labels,
  placed: [Placed],
  edit next: Size,
  edit grid: Grid,
) {
  spec number = @first_page(row) + column
  spec area = @area(number)
  require column < @columns.size, row < @rows.size
  proved require area == @area_at(column, row), cell_width * @column_count() >= rows.width
  proved require is_in_page_order(placed), every entry in placed { @is_whole(wanted, entry) }
  proved require comes_next(placed, next, number)
  proved require holds_area(grid, area),
    @is_untouched(grid, rows.dots(), area.down, area.across.start)
  claim comes_next(placed, next, number + 1), holds_area(grid, area)
  claim @has_sheet(grid, rows.dots(), wanted, placed[..next], number)

  // The pages to its right share the grid, and are left alone.
  claim if column + 1 < @columns.size {
    @is_untouched(grid, rows.dots(), area.down, area.across.end)
  }

  proof @starts_sheet(grid, rows.dots(), wanted, placed[..next], number)
  while placed.get(next) is some(entry) and entry.page == row * @columns.size + column {
    invariant holds_area(grid, area), @has_sheet(grid, rows.dots(), wanted, placed[..next], number)

    grid.put(@columns[column].start, entry.start, wanted.cells(entry.label))
    next += 1
  }
}

fn Chart.page(self, grid: Grid, column: Size, row: Size) -> Page {
  width = room(@columns, column, @settings.page_width)
  number = @number_start(row * @columns.size + column)
  grid.page(@columns[column].start, width, room(@rows, row, @settings.page_height), number)
}

// A page that goes without its number still keeps the cells for it, if it fits the paper.
inline fn Chart.number_start(self, index: Size) -> Spot? {
  claim @is_number_start(index, result)

  if @settings.with_numbers { numbers.start(index, @settings) } else { none }
}

// For one of the drawing's dots, returns the index of its page and the spot of its cell there.
pub fn Chart.locate(self, x: Size, y: Size) -> (Size, Spot) {
  claim result.0 == @page_with(x, y)
  claim every page: Size { @has_point(page, x, y) == (page == result.0) }
  claim result.1.column == x / cell_width - @area(result.0).across.start
  claim result.1.line == y / @settings.cell_height - @area(result.0).down.start

  (column, line) = (x / cell_width, y / @settings.cell_height)
  across = breaks.find_span(@columns, column)
  down = breaks.find_span(@rows, line)
  spot = Spot { column: column - @columns[across].start, line: line - @rows[down].start }
  proof @indexes_pages(across, down)
  prove every page: Size {
    if @has_point(page, x, y) { page == @first_page(down) + across }
  } by {
    @has_one_page(page, x, y, across, down)
  }

  proof @finds_page(@first_page(down) + across, x, y)
  (down * @columns.size + across, spot)
}

pub fn Settings.break_rules(self, axis: Axis) -> breaks.Rules {
  breaks.Rules {
    page_length: if axis is :x { @page_width } else { @page_height },
    min_fill: @min_fill,
  }
}

// A page ends at its break. The last one has none, so it has the whole sheet.
fn room(spans: [Span], index: Size, page_length: PageLength) -> Int {
  if index == spans.size - 1 { page_length } else { spans[index].end - spans[index].start }
}
