// Lays a drawing out on pages.
import ./breaks { PageLength, Percent, Span }
import ./cells { CellHeight, cell_width }
import ./cuts { Axis, LineWidth }
import ./drawing { Drawing }
import ./page { Page }

pub data Settings {
  page_width: PageLength,
  page_height: PageLength,
  cell_height: CellHeight,
  min_fill: Percent,
  line_width: LineWidth,
}

// The pages are in reading order: left to right, and then top to bottom.
pub data Chart { columns: List<Span>, rows: List<Span>, pages: List<Page> }

pub fn lay_out(picture: Drawing, settings: Settings) -> Chart {
  columns = breaks.split(picture, settings.break_rules(:x))
  rows = breaks.split(picture, settings.break_rules(:y))
  grid = cells.pack(picture, settings.cell_height)
  pages = List.filled_by(rows.size * columns.size, index => {
    (row, column) = (index / columns.size, index % columns.size)
    width = room(columns, column, settings.page_width)
    height = room(rows, row, settings.page_height)
    Page.crop(grid, columns[column].start, rows[row].start, width, height)
  })

  Chart { columns, rows, pages }
}

pub fn Settings.break_rules(self, axis: Axis) -> breaks.Rules {
  breaks.Rules {
    axis,
    cell_length: if axis is :x { cell_width } else { @cell_height },
    page_length: if axis is :x { @page_width } else { @page_height },
    min_fill: @min_fill,
    line_width: @line_width,
  }
}

// A page ends at its break. The last one has none, so it has the whole sheet.
fn room(spans: [Span], index: Size, page_length: PageLength) -> Size {
  if index == spans.size - 1 { page_length } else { spans[index].end - spans[index].start }
}
