// What a reader finds on the finished pages. The claims in main.stet say that the text that's
// written is that of `Chart.finished`, with labels that are well placed, so these hold of it.
part of chart

// Whether a cell has the dot that's this far across and down it. Braille's dot n is bit n - 1.
spec fn has_braille_dot(cell: u8, across: Int, down: Int) -> Bool {
  number = if down == 3 { 7 + across } else { 1 + 3 * across + down }
  1 <= number <= 8 and (cell >> (number - 1)) & 1 == 1
}

// Each position in the drawing is on exactly one page.
pub proof fn Chart.has_each_dot_once(self, width: Size, height: Size, x: Size, y: Size) {
  require @reaches(width, height), x < width, y < height
  claim any page in 0..@page_count() {
    @has_point(page, x, y)
      and every other in 0..@page_count() { other == page or not @has_point(other, x, y) }
  }

  column = breaks.span_with(@columns, x / cell_width)
  row = breaks.span_with(@rows, y / @settings.cell_height)
  @indexes_pages(column, row)
  prove every other in 0..@page_count() {
    if @has_point(other, x, y) { other == @first_page(row) + column }
  } by {
    @has_one_page(other, x, y, column, row)
  }
}

// Outside the labels and the number, a page has a dot just where its part of the drawing has one.
// Inside them, the drawing has none. `x` and `y` count dots from the page's corner.
pub proof fn Chart.shows_the_drawing(
  self,
  picture: Bitmap,
  wanted: Labels,
  placed: [Placed],
  page: Int,
  x: Int,
  y: Int,
) {
  spec height = @settings.cell_height
  spec area = @area(page)
  spec is_raised =
    has_braille_dot(@finished(picture, wanted, placed, page, x / 2, y / height), x % 2, y % height)
  spec is_drawn = x / 2 < area.across.length()
    and y / height < area.down.length()
    and picture.has_dot(2 * area.across.start + x, height * area.down.start + y)

  require @is_well_placed(picture, wanted, placed), @is_well_numbered(picture), x >= 0, y >= 0

  claim if @is_in_number(page, x / 2, y / height)
      or any entry in placed { entry.covers(wanted, page, x / 2, y / height) } {
    not is_drawn
  } else {
    is_raised == is_drawn
  }

  has_its_dot(
    picture,
    height,
    area.across.start + x / 2,
    area.down.start + y / height,
    x % 2,
    y % height,
  )
}

// Once the labels and the number are written, each label is whole, and has blank cells all around
// it.
pub proof fn Chart.shows_each_label(
  self,
  picture: Bitmap,
  wanted: Labels,
  placed: [Placed],
  index: Int,
  column: Int,
  line: Int,
) {
  spec entry = placed[index]
  spec cell = @finished(picture, wanted, placed, entry.page, column, line)

  require @is_well_placed(picture, wanted, placed), @is_well_numbered(picture)
  require 0 <= index < placed.size
  require entry.start.column - 1 <= column <= entry.end(wanted),
    entry.start.line - 1 <= line <= entry.start.line + 1

  claim if entry.covers(wanted, entry.page, column, line) {
    cell == wanted.cells_of(entry.label)[column - entry.start.column]
  } else {
    cell == 0
  }

  if not entry.covers(wanted, entry.page, column, line) {
    @ignores_others(picture, wanted, placed, 0, entry.page, column, line)
  }
}

// A sheet that has a number is as large as the paper, and its last line ends with all of that.
pub proof fn Chart.shows_its_number(
  self,
  picture: Bitmap,
  wanted: Labels,
  placed: [Placed],
  page: Int,
) {
  require @is_well_numbered(picture), @has_number(page)
  claim numbers.ends_sheet(@finished_sheet(picture, wanted, placed, page), page, @settings)
}

// The sheet that's written has the `finished` cells.
pub proof fn Chart.writes_finished_cells(
  self,
  picture: Bitmap,
  wanted: Labels,
  placed: [Placed],
  page: Int,
  column: Int,
  line: Int,
) {
  spec lines = @finished_sheet(picture, wanted, placed, page)

  require @is_well_placed(picture, wanted, placed)
  require 0 <= line < lines.size, 0 <= column < lines[line].size

  claim lines[line][column] == @finished(picture, wanted, placed, page, column, line)

  if column >= @area(page).width or line >= @area(page).height {
    @ignores_others(picture, wanted, placed, 0, page, column, line)
  }
}

// If lines enclose a label's point, and it isn't on one, then all of the label is inside them too.
pub proof fn Chart.keeps_label_inside(
  self,
  picture: Bitmap,
  wanted: Labels,
  placed: [Placed],
  entry: Placed,
  space: SpecSet<Dot>,
  pixel: Dot,
) {
  spec paper = @paper(picture)

  require cell_width * @column_count() >= picture.width
  require @is_well_placed(picture, wanted, placed), placed.has(entry), paper.encloses(space)
  require wanted.points.get(entry.label) is some(named)
    and space.has(Dot { x: named.x, y: named.y })
    and not paper.has_dot(named.x, named.y)
  require @is_under(wanted, entry, pixel.x, pixel.y)

  claim space.has(pixel)

  Point { x, y, .. } = wanted.points[entry.label]
  (near_x, near_y) = @nearest_pixel(wanted, entry, x, y)

  // One route leads to the nearest pixel, and a second goes on through the label's blank cells.
  paper.keeps_route_inside(space, Dot { x, y }, Dot { x: near_x, y: near_y })
  prove every across in min(near_x, pixel.x)..max(near_x, pixel.x) + 1 {
    every down in min(near_y, pixel.y)..max(near_y, pixel.y) + 1 { not paper.has_dot(across, down) }
  } by {
    @is_blank_under(picture, wanted, entry, across, down)
  }

  paper.keeps_route_inside(space, Dot { x: near_x, y: near_y }, pixel)
}

// No other label's point on its page is nearer to a label than its own.
pub proof fn Chart.keeps_labels_by_their_own(
  self,
  picture: Bitmap,
  width: Int,
  height: Int,
  wanted: Labels,
  shown: Labels,
) {
  require @points.are_of(wanted, width, height, @settings.cell_height),
    shown.points == wanted.points
  claim every entry: Placed {
    if @fits(picture, shown, entry) { @names_its_point(width, height, shown, entry) }
  }
}

// No six-dot page has a dot 7 or 8, which BRF would drop.
pub proof fn Chart.keeps_to_six_dots(
  self,
  picture: Bitmap,
  wanted: Labels,
  placed: [Placed],
  page: Int,
  column: Int,
  line: Int,
) {
  require @settings.cell_height == 3, wanted.has_six_dots()
  claim @finished(picture, wanted, placed, page, column, line) < 64

  if placed.size > 0 {
    @keeps_to_six_dots(picture, wanted, placed[..placed.size - 1], page, column, line)
  }
}
