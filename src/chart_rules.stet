// What it means for a chart to be laid out correctly. `lay_out` claims all of it.
part of chart

spec fn Chart.is_split_well(self, counts: Counts, settings: Settings) -> Bool {
  breaks.is_best_split(@columns, counts.columns, settings.break_rules(:x))
    and breaks.is_best_split(@rows, counts.lines, settings.break_rules(:y))
}

// Whether there's one page for each column and row, with just the drawing's cells that fall there.
spec fn Chart.holds_drawing(self, picture: Drawing, settings: Settings) -> Bool {
  @columns.size > 0 and @pages.size == @rows.size * @columns.size and every index, sheet in @pages {
    (across, down) = (index % @columns.size, index / @columns.size)
    holds_part(sheet, @columns[across], @rows[down], picture, settings)
      and sheet.width == room(@columns, across, settings.page_width)
      and sheet.height == room(@rows, down, settings.page_height)
  }
}

// A label may only be where the drawing is blank.
spec fn holds_part(
  sheet: Page,
  across: Span,
  down: Span,
  picture: Drawing,
  settings: Settings,
) -> Bool {
  every column: Size, line: Size {
    (x, y) = (across.start + column, down.start + line)
    drawn = if x < across.end and y < down.end {
      cells.drawn_cell(picture, settings.cell_height, x, y)
    } else {
      0
    }

    cell = sheet.cell(column, line)
    drawn == if cell.is_label { 0 } else { cell.dots }
  }
}

// Whether a label that's said to be placed is whole, and on the page that has its point.
spec fn Chart.bears_out(self, outcome: Outcome, label: Label, settings: Settings) -> Bool {
  :placed(index, start) = outcome else return true
  if index >= @pages.size or @columns.is_empty() { return false }
  (across, down) = (index % @columns.size, index / @columns.size)
  down < @rows.size
    and @pages[index].shows(start, label.cells)
    and @columns[across].has(label.x / cell_width)
    and @rows[down].has(label.y / settings.cell_height)
    and ends_before_break(@columns, across, start.column + label.cells.size)
    and ends_before_break(@rows, down, start.line + 1)
}

spec fn ends_before_break(spans: [Span], index: Int, length: Int) -> Bool {
  if 0 <= index < spans.size - 1 {
    spans[index].start + length <= spans[index + 1].start
  } else {
    true
  }
}
