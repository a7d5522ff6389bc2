// What a grid holds while its pages are written, and why a page needs only its own lines.
part of chart

proof fn Chart.indexes_pages(self, column: Int, row: Int) {
  spec page = @first_page(row) + column

  require 0 <= column < @columns.size, 0 <= row < @rows.size

  claim @area(page) == @area_at(column, row), 0 <= page < @page_count()
}

// A page has some of the lines of these rows of pages if it's one of them, and otherwise has none.
pub proof fn Chart.is_in_rows(self, page_rows: Span, page: Int) {
  spec down = @area(page).down

  require page_rows.start < page_rows.end <= @rows.size

  claim if @first_page(page_rows.start) <= page < @first_page(page_rows.end) {
    @rows[page_rows.start].start <= down.start and down.end <= @rows[page_rows.end - 1].end
  } else if 0 <= page < @page_count() {
    every row in page_rows.start..page_rows.end {
      down.end <= @rows[row].start or @rows[row].end <= down.start
    }
  } else {
    true
  }

  if 0 <= page < @page_count() {
    own = page / @columns.size
    prove every row in 0..own { @rows[row].end <= down.start }

    prove every row in own + 1..@rows.size { down.end <= @rows[row].start }
  }
}

// Whether the grid has just the drawing's cells, from the column `left` on.
spec fn Chart.is_untouched(self, grid: Grid, picture: Bitmap, down: Span, left: Int) -> Bool {
  opaque
  every line: Int {
    every column: Column {
      if column >= left {
        grid.cell(column, line)
          == if column < grid.columns.end and 0 <= line < down.length() {
            drawn_cell(picture, @settings.cell_height, column, down.start + line)
          } else {
            0
          }
      }
    }
  }
}

// Whether the grid has all of a page's columns, and no more lines than fit on it.
spec fn holds_area(grid: Grid, area: Area) -> Bool {
  grid.columns.start <= area.across.start
    and area.across.end <= grid.columns.end
    and area.down.length() <= grid.line_count() <= area.height
}

// Whether the grid will do for a page, if it goes far enough to the right.
spec fn Chart.is_ready(self, grid: Grid, picture: Bitmap, area: Area) -> Bool {
  grid.columns.start <= area.across.start
    and area.down.length() <= grid.line_count() <= area.height
    and @is_untouched(grid, picture, area.down, area.across.start)
}

// Whether the labels before `next` are just those of the earlier pages.
spec fn comes_next(placed: [Placed], next: Int, page: Int) -> Bool {
  0 <= next <= placed.size and every i, entry in placed { (entry.page < page) == (i < next) }
}

spec fn Chart.has_sheet(
  self,
  grid: Grid,
  picture: Bitmap,
  wanted: Labels,
  placed: [Placed],
  page: Int,
) -> Bool {
  opaque
  every line in 0..@area(page).height {
    every column in 0..@area(page).width {
      grid.cell(@area(page).across.start + column, line)
        == @labeled(picture, wanted, placed, page, column, line)
    }
  }
}

// The labels after the first `count` don't matter to a cell that none of them covers.
proof fn Chart.ignores_others(
  self,
  picture: Bitmap,
  wanted: Labels,
  placed: [Placed],
  count: Int,
  page: Int,
  column: Int,
  line: Int,
) {
  require 0 <= count <= placed.size
  require every i in count..placed.size { not placed[i].covers(wanted, page, column, line) }
  decreases placed.size
  claim @labeled(picture, wanted, placed, page, column, line)
    == @labeled(picture, wanted, placed[..count], page, column, line)
  claim if count == 0 {
    @labeled(picture, wanted, placed, page, column, line) == @drawn(picture, page, column, line)
  }

  if count < placed.size {
    @ignores_others(picture, wanted, placed[..placed.size - 1], count, page, column, line)
  }
}

proof fn Chart.starts_sheet(
  self,
  grid: Grid,
  picture: Bitmap,
  wanted: Labels,
  placed: [Placed],
  page: Int,
) {
  spec area = @area(page)

  require cell_width * @column_count() >= picture.width, holds_area(grid, area)
  require @is_untouched(grid, picture, area.down, area.across.start)
  require every entry in placed { entry.page != page }

  claim @has_sheet(grid, picture, wanted, placed, page)
}

proof fn Chart.ends_sheet(
  self,
  grid: Grid,
  picture: Bitmap,
  wanted: Labels,
  placed: [Placed],
  count: Int,
  page: Int,
  lines: [List<u8>],
) {
  spec area = @area(page)
  spec expected = @sheet(picture, wanted, placed, page)

  require 0 <= count <= placed.size, @has_sheet(grid, picture, wanted, placed[..count], page)
  require every i in count..placed.size { placed[i].page != page }
  require lines.size == area.height, every line in lines { line.size == area.width }
  require every line in 0..area.height {
    every column in 0..area.width {
      lines[line][column] == grid.cell(area.across.start + column, line)
    }
  }

  claim lines == expected

  prove every line in 0..area.height {
    every column in 0..area.width { lines[line][column] == expected[line][column] }
  } by {
    @ignores_others(picture, wanted, placed, count, page, column, line)
  }
}

proof fn has_its_dot(
  picture: Bitmap,
  cell_height: CellHeight,
  column: Int,
  line: Int,
  across: Int,
  down: Int,
) {
  require 0 <= across < 2, 0 <= down < cell_height
  claim has_braille_dot(drawn_cell(picture, cell_height, column, line), across, down)
    == picture.has_dot(2 * column + across, cell_height * line + down)

  unfold drawn_cell(picture, cell_height, column, line)
  cases across, down
}

pub spec fn shows_lines(one: Bitmap, other: Bitmap, laid_out: Chart, lines: Span) -> Bool {
  one.matches(
    other,
    lines.start * laid_out.settings.cell_height,
    lines.end * laid_out.settings.cell_height,
  )
}

pub proof fn is_drawn_alike(
  laid_out: Chart,
  one: Bitmap,
  other: Bitmap,
  lines: Span,
  page: Int,
  column: Int,
  line: Int,
) {
  spec area = laid_out.area(page)

  require shows_lines(one, other, laid_out, lines)
  require lines.has(area.down.start + line) or not area.down.has(area.down.start + line)

  claim laid_out.drawn(one, page, column, line) == laid_out.drawn(other, page, column, line)

  if lines.has(area.down.start + line) {
    cells.same_cell(
      one,
      other,
      laid_out.settings.cell_height,
      lines.start,
      lines.end,
      area.across.start + column,
      area.down.start + line,
    )
  }
}

proof fn is_numbered_alike(laid_out: Chart, one: Bitmap, other: Bitmap, row: Size) {
  spec first = laid_out.first_page(row)

  require row < laid_out.rows.size, shows_lines(one, other, laid_out, laid_out.last_line(row))

  claim every page in first..first + laid_out.columns.size {
    laid_out.number_outcome(one, page) == laid_out.number_outcome(other, page)
  } by {
    line = laid_out.settings.page_height - 1
    prove every column: Int {
      laid_out.drawn(one, page, column, line) == laid_out.drawn(other, page, column, line)
    } by {
      is_drawn_alike(laid_out, one, other, laid_out.last_line(row), page, column, line)
    }
  }
}
