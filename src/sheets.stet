// What a chart's pages should hold, a cell at a time. The claims use it, and it isn't built.
part of chart

// The columns and lines of the drawing that a page has, and the room that it has for labels.
pub spec data Area { across: Span, down: Span, width: Int, height: Int }

pub spec fn Chart.page_count(self) -> Int { @rows.size * @columns.size }

pub spec fn Chart.area(self, page: Int) -> Area {
  opaque

  // No page is larger than the paper, and it has room for its part of the drawing.
  claim 1 <= result.across.length() <= result.width <= @settings.page_width
  claim 1 <= result.down.length() <= result.height <= @settings.page_height

  // Only the last pages have more room than that.
  claim result.width == result.across.length() or result.across.end == @column_count()
  claim result.across.end <= @column_count()

  @area_at(page.floor_mod(@columns.size), (page / @columns.size).clamp(0, @rows.size - 1))
}

spec fn Chart.area_at(self, column: Int, row: Int) -> Area {
  require 0 <= column < @columns.size, 0 <= row < @rows.size

  (across, down) = (@columns[column], @rows[row])
  Area {
    across,
    down,
    width: if column == @columns.size - 1 { @settings.page_width } else { across.length() },
    height: if row == @rows.size - 1 { @settings.page_height } else { down.length() },
  }
}

pub spec fn Chart.column_count(self) -> Int { @columns[@columns.size - 1].end }

pub spec fn Chart.line_count(self) -> Int { @rows[@rows.size - 1].end }

// Whether the pages end with the cells that have the last column and row of a drawing of this size.
pub spec fn Chart.reaches(self, width: Int, height: Int) -> Bool {
  @column_count() == width.ceil_div(cell_width)
    and @line_count() == height.ceil_div(@settings.cell_height)
}

// A page's cell without its labels.
pub spec fn Chart.drawn(self, picture: Bitmap, page: Int, column: Int, line: Int) -> u8 {
  opaque
  Area { across, down, .. } = @area(page)
  if not 0 <= column < across.length() or not 0 <= line < down.length() { return 0 }
  drawn_cell(picture, @settings.cell_height, across.start + column, down.start + line)
}

pub spec fn Placed.end(self, wanted: Labels) -> Int { @start.column + wanted.cells_of(@label).size }

pub spec fn Placed.covers(self, wanted: Labels, page: Int, column: Int, line: Int) -> Bool {
  page == @page and line == @start.line and @start.column <= column < @end(wanted)
}

// A page's cell once the labels have been written, each over whatever was there.
pub spec fn Chart.labeled(
  self,
  picture: Bitmap,
  wanted: Labels,
  placed: [Placed],
  page: Int,
  column: Int,
  line: Int,
) -> u8 {
  opaque
  last = placed.last() else return @drawn(picture, page, column, line)
  if last.covers(wanted, page, column, line) {
    return wanted.cells_of(last.label)[column - last.start.column]
  }

  @labeled(picture, wanted, placed[..placed.size - 1], page, column, line)
}

pub spec fn Chart.sheet(
  self,
  picture: Bitmap,
  wanted: Labels,
  placed: [Placed],
  page: Int,
) -> List<List<u8>> {
  opaque

  claim result.size == @area(page).height, every line in result { line.size == @area(page).width }
  claim every line in 0..@area(page).height {
    every column in 0..@area(page).width {
      result[line][column] == @labeled(picture, wanted, placed, page, column, line)
    }
  }

  range_list(0, @area(page).height).map(line => {
    range_list(0, @area(page).width)
      .map(column => @labeled(picture, wanted, placed, page, column, line))
  })
}

pub spec fn Chart.has_number(self, page: Int) -> Bool { @numbering.get(page) is some(:written) }

// Whether just the pages that should have numbers do.
pub spec fn Chart.is_well_numbered(self, picture: Bitmap) -> Bool {
  @numbering.size == (if @settings.with_numbers { @page_count() } else { 0 })
    and @are_outcomes(picture, 0, @numbering)
}

// Whether these are the `number_outcome` of each page from `first` on.
pub spec fn Chart.are_outcomes(
  self,
  picture: Bitmap,
  first: Int,
  outcomes: [numbers.Outcome],
) -> Bool {
  every i, outcome in outcomes { outcome == @number_outcome(picture, first + i) }
}

// What should become of a page's number, if numbers are asked for.
pub spec fn Chart.number_outcome(self, picture: Bitmap, page: Int) -> numbers.Outcome {
  opaque
  (first, line) = (numbers.first_column(page, @settings), @settings.page_height - 1)
  if first < 0 { return :left_out(:too_wide) }
  is_blank = every column in first..@settings.page_width {
    @drawn(picture, page, column, line) == 0
  }

  if is_blank { :written } else { :left_out(:on_drawing) }
}

// A page's cell once its number has been written too.
pub spec fn Chart.finished(
  self,
  picture: Bitmap,
  wanted: Labels,
  placed: [Placed],
  page: Int,
  column: Int,
  line: Int,
) -> u8 {
  if @is_in_number(page, column, line) {
    return numbers.spelled(page + 1)[column - numbers.first_column(page, @settings)]
  }

  @labeled(picture, wanted, placed, page, column, line)
}

pub spec fn Chart.is_in_number(self, page: Int, column: Int, line: Int) -> Bool {
  @has_number(page) and numbers.covers(page, @settings, column, line)
}

// A page's cells as they're written.
pub spec fn Chart.finished_sheet(
  self,
  picture: Bitmap,
  wanted: Labels,
  placed: [Placed],
  page: Int,
) -> List<List<u8>> {
  lines = @sheet(picture, wanted, placed, page)
  if @has_number(page) { numbers.on_sheet(lines, page, @settings) } else { lines }
}

// The text of the pages from `first` up to `end`.
pub spec fn Chart.pages_text(
  self,
  picture: Bitmap,
  wanted: Labels,
  placed: [Placed],
  encoding: Encoding,
  first: Int,
  end: Int,
) -> [u8] {
  opaque

  decreases end - first

  if end <= first { return [] }
  @pages_text(picture, wanted, placed, encoding, first, end - 1)
    + encoding.page_text(@finished_sheet(picture, wanted, placed, end - 1))
}

// The number of the first page in a row of them.
pub spec fn Chart.first_page(self, row: Int) -> Int { row * @columns.size }

pub spec fn Chart.is_whole(self, wanted: Labels, entry: Placed) -> Bool {
  entry.end(wanted) <= @area(entry.page).width and entry.start.line < @area(entry.page).height
}

pub spec fn Chart.has_point(self, page: Int, x: Int, y: Int) -> Bool {
  0 <= page < @page_count()
    and x >= 0
    and y >= 0
    and @area(page).across.has(x / cell_width)
    and @area(page).down.has(y / @settings.cell_height)
}

pub spec fn Chart.page_with(self, x: Int, y: Int) -> Int {
  opaque
  range_list(0, @page_count()).find_where(page => @has_point(page, x, y)) else 0
}

// Whether all of a label is on the page that has its point, and is within reach of that.
pub spec fn Chart.is_by_its_point(self, wanted: Labels, entry: Placed) -> Bool {
  Point { x, y, .. } = wanted.points.get(entry.label) else return false
  column = x / cell_width - @area(entry.page).across.start
  line = y / @settings.cell_height - @area(entry.page).down.start
  @has_point(entry.page, x, y)
    and @is_whole(wanted, entry)
    and entry.start.column - @settings.reach <= column < entry.end(wanted) + @settings.reach
    and entry.start.line - @settings.reach <= line <= entry.start.line + @settings.reach
}

// Whether the page has none of the drawing's dots in a label's cells, or in those around them.
pub spec fn Chart.is_clear(self, picture: Bitmap, wanted: Labels, entry: Placed) -> Bool {
  every line in entry.start.line - 1..entry.start.line + 2 {
    every column in entry.start.column - 1..entry.end(wanted) + 1 {
      @drawn(picture, entry.page, column, line) == 0
    }
  }
}

// Whether there's a cell between a label and those that are meant for its page's number, if that
// fits the paper. It needn't be written, since a label there would be taken for it.
pub spec fn Chart.is_off_number(self, wanted: Labels, entry: Placed) -> Bool {
  not @settings.with_numbers
    or numbers.first_column(entry.page, @settings) < 0
    or entry.start.line + 1 < @settings.page_height - 1
    or entry.end(wanted) < numbers.first_column(entry.page, @settings)
}

pub spec fn Chart.paper(self, picture: Bitmap) -> sides.Paper {
  sides.Paper { picture, height: @settings.cell_height * @line_count() }
}

// Whether a pixel is in one of a label's cells, raised or not.
pub spec fn Chart.is_under(self, wanted: Labels, entry: Placed, x: Int, y: Int) -> Bool {
  Area { across, down, .. } = @area(entry.page)
  (column, line) = (x / cell_width - across.start, y / @settings.cell_height - down.start)
  x >= 0 and y >= 0 and entry.covers(wanted, entry.page, column, line)
}

// Of all the pixels that a label's cells cover, the one that's nearest to `x`, `y`.
pub spec fn Chart.nearest_pixel(self, wanted: Labels, entry: Placed, x: Int, y: Int) -> (Int, Int) {
  Area { across, down, .. } = @area(entry.page)
  left = cell_width * (across.start + entry.start.column)
  right = cell_width * (across.start + entry.end(wanted)) - 1
  top = @settings.cell_height * (down.start + entry.start.line)
  bottom = top + @settings.cell_height - 1
  (min(max(x, left), right), min(max(y, top), bottom))
}

// Whether a route from a label's point to its nearest pixel is open.
pub spec fn Chart.is_on_its_side(self, picture: Bitmap, wanted: Labels, entry: Placed) -> Bool {
  Point { x, y, .. } = wanted.points.get(entry.label) else return false
  (to_x, to_y) = @nearest_pixel(wanted, entry, x, y)
  @paper(picture).has_route(x, y, to_x, to_y)
}

// The square of the distance from one of the drawing's cells to a label's nearest cell.
pub spec fn Chart.distance(self, wanted: Labels, entry: Placed, column: Int, line: Int) -> Int {
  opaque
  Area { across, down, .. } = @area(entry.page)
  nearest =
    min(max(column, across.start + entry.start.column), across.start + entry.end(wanted) - 1)
  (columns, lines) = (nearest - column, down.start + entry.start.line - line)
  columns * columns + lines * lines
}

// Whether none of the chart's `points` on its page is nearer to a label than its own. This is the
// rule as the search sees it, and is part of `fits`.
pub spec fn Chart.is_off_other_points(self, wanted: Labels, entry: Placed) -> Bool {
  own = wanted.points.get(entry.label) else return false
  every other in @points.cells {
    if @area(entry.page).across.has(other.column) and @area(entry.page).down.has(other.line) {
      @distance(wanted, entry, own.x / cell_width, own.y / @settings.cell_height)
        <= @distance(wanted, entry, other.column, other.line)
    }
  }
}

// The same rule as the user sees it, for the labels' points that are inside a drawing of this size.
// It goes by the labels themselves, so it would be false if the chart's `points` missed one, where
// `is_off_other_points` could still be true. `keeps_labels_by_their_own` leads from that to this.
pub spec fn Chart.names_its_point(
  self,
  width: Int,
  height: Int,
  wanted: Labels,
  entry: Placed,
) -> Bool {
  opaque
  own = wanted.points.get(entry.label) else return false
  every other in wanted.points {
    if other.x < width and other.y < height and @has_point(entry.page, other.x, other.y) {
      @distance(wanted, entry, own.x / cell_width, own.y / @settings.cell_height)
        <= @distance(wanted, entry, other.x / cell_width, other.y / @settings.cell_height)
    }
  }
}

pub spec fn Chart.fits(self, picture: Bitmap, wanted: Labels, entry: Placed) -> Bool {
  opaque

  claim if result { @is_by_its_point(wanted, entry) }

  @is_by_its_point(wanted, entry)
    and @is_clear(picture, wanted, entry)
    and @is_off_number(wanted, entry)
    and @is_on_its_side(picture, wanted, entry)
    and @is_off_other_points(wanted, entry)
}

// Whether two labels have a cell between them, or are on different pages.
pub spec fn are_apart(wanted: Labels, one: Placed, other: Placed) -> Bool {
  one.page != other.page
    or one.start.line + 1 < other.start.line
    or other.start.line + 1 < one.start.line
    or one.end(wanted) < other.start.column
    or other.end(wanted) < one.start.column
}

pub spec fn Chart.is_well_placed(self, picture: Bitmap, wanted: Labels, placed: [Placed]) -> Bool {
  (every entry in placed { @fits(picture, wanted, entry) }) and every later in 0..placed.size {
    every earlier in 0..later { are_apart(wanted, placed[earlier], placed[later]) }
  }
}

// Whether every spot that would do for a label is too near one that's placed.
pub spec fn Chart.has_no_spot(
  self,
  picture: Bitmap,
  wanted: Labels,
  placed: [Placed],
  label: Int,
) -> Bool {
  opaque
  every other: Placed {
    if other.label == label and @fits(picture, wanted, other) {
      any entry in placed { not are_apart(wanted, entry, other) }
    }
  }
}

pub spec fn Chart.can_place_around(self, wanted: Labels, settled: [Placed]) -> Bool {
  is_in_page_order(settled) and every entry in settled {
    entry.label < wanted.points.size and @is_whole(wanted, entry)
  }
}

pub spec fn keeps_clear(wanted: Labels, settled: [Placed], placed: [Placed]) -> Bool {
  every entry in placed {
    every earlier in settled { are_apart(wanted, earlier, entry) }
  }
}

pub spec fn Chart.is_fair(
  self,
  picture: Bitmap,
  wanted: Labels,
  settled: [Placed],
  placed: [Placed],
  unplaced: [Unplaced],
) -> Bool {
  opaque
  @is_well_placed(picture, wanted, placed)
    and is_in_page_order(placed)
    and keeps_clear(wanted, settled, placed)
    and every entry in unplaced { @has_no_spot(picture, wanted, settled + placed, entry.label) }
}

// How many times a label is placed, or is listed as unplaced.
pub spec fn mentions(placed: [Placed], unplaced: [Unplaced], label: Int) -> Int {
  placed.count(entry => entry.label == label) + unplaced.count(entry => entry.label == label)
}

pub spec fn is_in_page_order(placed: [Placed]) -> Bool {
  every later in 0..placed.size {
    every earlier in 0..later { placed[earlier].page <= placed[later].page }
  }
}

// Whether the labels are ready to be written on these rows of pages.
pub spec fn Chart.can_write(self, page_rows: Span, wanted: Labels, placed: [Placed]) -> Bool {
  page_rows.start < page_rows.end <= @rows.size
    and is_in_page_order(placed)
    and every entry in placed {
      @first_page(page_rows.start) <= entry.page < @first_page(page_rows.end)
        and @is_whole(wanted, entry)
    }
}
