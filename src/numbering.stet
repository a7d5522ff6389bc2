// Finds which of a chart's pages have room for their numbers. That takes only one line of each row
// of pages, so one core does it all.
part of chart

fn Chart.number_pages(self, picture: Source) -> List<numbers.Outcome> {
  claim if succeeds { result.size == @page_count() }
  claim every contents: List<u8> {
    if succeeds and picture.holds(contents) { @are_outcomes(picture.dots(contents), 0, result) }
  }

  var outcomes = List<numbers.Outcome>(), grid = Grid.new()
  for row in 0..@rows.size {
    invariant outcomes.size == @first_page(row)

    outcomes.append(@number_row(picture, row, edit grid))
  }

  outcomes
}

fn Chart.number_row(self, picture: Source, row: Size, edit grid: Grid) -> List<numbers.Outcome> {
  require row < @rows.size
  claim if succeeds { result.size == @columns.size }
  claim every contents: List<u8> {
    if succeeds and picture.holds(contents) {
      @are_outcomes(picture.dots(contents), @first_page(row), result)
    }
  }

  last = @last_line(row)
  @with_band(picture, last, rows => {
    outcomes = @number_band(rows, row, edit grid)
    prove every contents: List<u8> {
      if shows_lines(rows.dots(), picture.dots(contents), self, last) {
        @are_outcomes(picture.dots(contents), @first_page(row), outcomes)
      }
    } by {
      is_numbered_alike(self, rows.dots(), picture.dots(contents), row)
    }

    outcomes
  })
}

// The band has to have the row's `last_line`.
fn Chart.number_band(self, rows: Band, row: Size, edit grid: Grid) -> List<numbers.Outcome> {
  require row < @rows.size
  claim result.size == @columns.size
  claim @are_outcomes(rows.dots(), @first_page(row), result)

  (all, last) = (Span { start: 0, end: @columns[@columns.size - 1].end }, @last_line(row))
  grid.fill(rows, @settings.cell_height, all, last, last)
  List.filled_by(@columns.size, column => @try_number(rows, grid, column, row))
}

inline fn Chart.try_number(
  self,
  rows: Band,
  grid: Grid,
  column: Size,
  row: Size,
) -> numbers.Outcome {
  require column < @columns.size, row < @rows.size
  proved require every at in 0..@column_count() {
    grid.cell(at, 0) == drawn_cell(rows.dots(), @settings.cell_height, at, @rows[row].end - 1)
  }

  proved require grid.line_count() == 1
  claim result == @number_outcome(rows.dots(), @first_page(row) + column)

  proof @indexes_pages(column, row)
  start = numbers.start(row * @columns.size + column, @settings) else return :left_out(:too_wide)
  (across, down) = (@columns[column], @rows[row])
  if down.end - down.start <= start.line { return :written }
  line = grid.page(across.start, across.end - across.start, 1)
  if line.first_taken(0, start.column, line.width) is none {
    :written
  } else {
    :left_out(:on_drawing)
  }
}

fn Chart.last_line(self, row: Size) -> Span {
  Span { start: @rows[row].end - 1, end: @rows[row].end }
}
