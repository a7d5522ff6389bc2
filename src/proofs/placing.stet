// Why a spot that's free in the searched grid is free on the page, though only some lines are
// packed.
part of chart

spec fn Chart.is_located(self, wanted: Labels, entry: Located) -> Bool {
  opaque

  claim if result { entry.page < @page_count() }

  Point { x, y, .. } = wanted.points.get(entry.label) else return false
  @has_point(entry.page, x, y)
    and (every page: Size { page == entry.page or not @has_point(page, x, y) })
    and entry.point.column == x / cell_width - @area(entry.page).across.start
    and entry.point.line == y / @settings.cell_height - @area(entry.page).down.start
}

proof fn Chart.has_one_page(self, page: Int, x: Size, y: Size, column: Size, row: Size) {
  require column < @columns.size, @columns[column].has(x / cell_width)
  require row < @rows.size, @rows[row].has(y / @settings.cell_height)
  require @has_point(page, x, y)
  claim page == @first_page(row) + column

  @indexes_pages(page % @columns.size, page / @columns.size)
  breaks.are_in_order(@columns, @column_count(), column, page % @columns.size)
  breaks.are_in_order(@columns, @column_count(), page % @columns.size, column)
}

proof fn Chart.finds_page(self, page: Int, x: Int, y: Int) {
  require @has_point(page, x, y)
  claim 0 <= @page_with(x, y) <= page, @has_point(@page_with(x, y), x, y)

  prove range_list(0, @page_count())[page] == page
}

spec fn Chart.has_handled(
  self,
  picture: Bitmap,
  wanted: Labels,
  points: [Located],
  settled: [Placed],
  placed: [Placed],
  unplaced: [Unplaced],
) -> Bool {
  @is_fair(picture, wanted, settled, placed, unplaced) and every label: Size {
    mentions(placed, unplaced, label) == points.count(entry => entry.label == label)
  }
}

spec fn Chart.has_lines_for(self, needed: Span, entry: Located) -> Bool {
  line = @area(entry.page).down.start + entry.point.line
  needed.start <= max(line - @settings.reach - 1, 0) and line + @settings.reach + 2 <= needed.end
}

spec fn Chart.is_taken(
  self,
  picture: Bitmap,
  wanted: Labels,
  placed: [Placed],
  page: Int,
  column: Int,
  line: Int,
) -> Bool {
  opaque
  @drawn(picture, page, column, line) != 0
    or any entry in placed { entry.covers(wanted, page, column, line) }
}

// Whether the grid shows which cells of a page are taken, on the `needed` lines of the drawing.
spec fn Chart.shows_taken(
  self,
  grid: Grid,
  picture: Bitmap,
  wanted: Labels,
  placed: [Placed],
  page: Int,
  needed: Span,
) -> Bool {
  opaque
  area = @area(page)
  every line in needed.start - area.down.start..needed.end - area.down.start {
    every column in 0..area.width {
      (grid.cell(area.across.start + column, line) != 0)
        == @is_taken(picture, wanted, placed, page, column, line)
    }
  }
}

proof fn Chart.starts_free(
  self,
  grid: Grid,
  picture: Bitmap,
  wanted: Labels,
  placed: [Placed],
  page: Int,
  needed: Span,
) {
  spec area = @area(page)
  spec down = area.down

  require cell_width * @column_count() >= picture.width,
    holds_area(grid, area),
    grid.line_count() == down.length()
  require every line in max(down.start, needed.start) - down.start
      ..min(down.end, needed.end) - down.start {
    every column: Column {
      grid.cell(column, line)
        == if grid.columns.has(column) {
          drawn_cell(picture, @settings.cell_height, column, down.start + line)
        } else {
          0
        }
    }
  }

  require every entry in placed { entry.page != page }

  claim @shows_taken(grid, picture, wanted, placed, page, needed)
}

// Whether the cells under a page's labels have been marked as taken, and no others.
spec fn has_reserved(
  bare: Grid,
  grid: Grid,
  wanted: Labels,
  settled: [Placed],
  page: Int,
  left: Int,
) -> Bool {
  every line: Int {
    every column: Column {
      (grid.cell(column, line) != 0)
        == (bare.cell(column, line) != 0
          or any entry in settled { entry.covers(wanted, page, column - left, line) })
    }
  }
}

proof fn Chart.shows_settled(
  self,
  bare: Grid,
  grid: Grid,
  picture: Bitmap,
  wanted: Labels,
  settled: [Placed],
  placed: [Placed],
  page: Int,
  needed: Span,
) {
  require @shows_taken(bare, picture, wanted, placed, page, needed)
  require has_reserved(bare, grid, wanted, settled, page, @area(page).across.start)
  claim @shows_taken(grid, picture, wanted, settled + placed, page, needed)
}

spec fn Chart.may_add(
  self,
  picture: Bitmap,
  wanted: Labels,
  placed: [Placed],
  entry: Placed,
) -> Bool {
  opaque
  @fits(picture, wanted, entry) and every earlier in placed { are_apart(wanted, earlier, entry) }
}

spec fn Chart.is_number_start(self, page: Int, start: Spot?) -> Bool {
  keeps_cells = @settings.with_numbers and numbers.first_column(page, @settings) >= 0
  spot = start else return not keeps_cells
  keeps_cells
    and spot.column == numbers.first_column(page, @settings)
    and spot.line == @settings.page_height - 1
}

proof fn Chart.search_sees_page(
  self,
  grid: Grid,
  sheet: Page,
  picture: Bitmap,
  wanted: Labels,
  placed: [Placed],
  needed: Span,
  next: Located,
  size: Size,
  start: Spot,
) {
  spec area = @area(next.page)
  spec entry = Placed { label: next.label, page: next.page, start }

  require @is_located(wanted, next),
    @has_lines_for(needed, next),
    size == wanted.cells_of(next.label).size
  require @shows_taken(grid, picture, wanted, placed, next.page, needed)
  require every earlier in placed {
    earlier.label < wanted.points.size and @is_whole(wanted, earlier)
  }

  require sheet.width == area.width,
    sheet.height == area.height,
    @is_number_start(next.page, sheet.number)
  require every line: Int {
    every column: Int {
      sheet.cell(column, line)
        == if 0 <= column < area.width { grid.cell(area.across.start + column, line) } else { 0 }
    }
  }

  claim (placement.suits(sheet, start, size, next.point, @settings.reach)
      and @is_on_its_side(picture, wanted, entry)
      and @is_off_other_points(wanted, entry))
    == @may_add(picture, wanted, placed, entry)

  if @is_by_its_point(wanted, entry) {
    prove every line in start.line - 1..start.line + 2 {
      every column in start.column - 1..start.column + size + 1 {
        (sheet.cell(column, line) != 0)
          == @is_taken(picture, wanted, placed, next.page, column, line)
      }
    }

    @free_means_apart(picture, wanted, placed, entry)
  }
}

proof fn Chart.search_sees_points(
  self,
  others: OnPage,
  wanted: Labels,
  next: Located,
  size: Size,
  start: Spot,
) {
  spec area = @area(next.page)
  spec entry = Placed { label: next.label, page: next.page, start }

  require @is_located(wanted, next), size == wanted.cells_of(next.label).size
  require others.all.cells == @points.cells, others.across == area.across, others.down == area.down

  claim others.allow(start, size, next.point) == @is_off_other_points(wanted, entry)

  prove every other: Spot {
    points.distance(start, size, other)
      == @distance(wanted, entry, area.across.start + other.column, area.down.start + other.line)
  } by {
    @measures_alike(wanted, entry, other)
  }

  if others.allow(start, size, next.point) {
    prove every cell in @points.cells {
      if area.across.has(cell.column) and area.down.has(cell.line) {
        points.distance(start, size, next.point) <= @distance(wanted, entry, cell.column, cell.line)
      }
    } by {
      other = Spot { column: cell.column - area.across.start, line: cell.line - area.down.start }
      prove others.has(other)
      @measures_alike(wanted, entry, other)
    }
  }
}

proof fn Chart.measures_alike(self, wanted: Labels, entry: Placed, point: Spot) {
  spec area = @area(entry.page)

  require 1 <= wanted.cells_of(entry.label).size <= 1 << 56

  claim points.distance(entry.start, wanted.cells_of(entry.label).size, point)
    == @distance(wanted, entry, area.across.start + point.column, area.down.start + point.line)
}

spec fn Chart.is_free(
  self,
  picture: Bitmap,
  wanted: Labels,
  placed: [Placed],
  entry: Placed,
) -> Bool {
  every line in entry.start.line - 1..entry.start.line + 2 {
    every column in entry.start.column - 1..entry.end(wanted) + 1 {
      not @is_taken(picture, wanted, placed, entry.page, column, line)
    }
  }
}

proof fn Chart.free_means_apart(
  self,
  picture: Bitmap,
  wanted: Labels,
  placed: [Placed],
  entry: Placed,
) {
  require entry.end(wanted) > entry.start.column,
    every earlier in placed { earlier.end(wanted) > earlier.start.column }
  claim @is_free(picture, wanted, placed, entry)
    == (@is_clear(picture, wanted, entry)
      and every earlier in placed { are_apart(wanted, earlier, entry) })

  if @is_free(picture, wanted, placed, entry) {
    prove every earlier in placed { are_apart(wanted, earlier, entry) } by {
      nearest = max(earlier.start.column, entry.start.column - 1)
      prove @is_taken(picture, wanted, placed, entry.page, nearest, earlier.start.line)
    }
  }
}

proof fn Chart.stays_fair(
  self,
  picture: Bitmap,
  wanted: Labels,
  settled: [Placed],
  placed: [Placed],
  unplaced: [Unplaced],
  entry: Placed,
) {
  require @is_fair(picture, wanted, settled, placed, unplaced),
    @may_add(picture, wanted, settled + placed, entry)
  require every earlier in placed { earlier.page <= entry.page }
  claim @is_fair(picture, wanted, settled, placed + [entry], unplaced)
}

proof fn Chart.gives_up_fairly(
  self,
  picture: Bitmap,
  wanted: Labels,
  placed: [Placed],
  next: Located,
) {
  require @is_located(wanted, next)
  require every start: Spot {
    not @may_add(picture, wanted, placed, Placed { label: next.label, page: next.page, start })
  }

  claim @has_no_spot(picture, wanted, placed, next.label)
}

proof fn Chart.is_blank_under(
  self,
  picture: Bitmap,
  wanted: Labels,
  entry: Placed,
  x: Int,
  y: Int,
) {
  require cell_width * @column_count() >= picture.width
  require @fits(picture, wanted, entry), @is_under(wanted, entry, x, y)
  claim not @paper(picture).has_dot(x, y)

  (height, area) = (@settings.cell_height, @area(entry.page))
  prove @drawn(picture, entry.page, x / 2 - area.across.start, y / height - area.down.start) == 0
}
