// Why the bands' counts add up to the drawing's.
part of cuts

pub spec fn BandCounts.has_each_line(self, cell_height: CellHeight) -> Bool {
  @top.ceil_div(cell_height) + @lines.size == @bottom.ceil_div(cell_height)
}

pub spec fn BandCounts.describes(
  self,
  picture: Bitmap,
  cell_height: CellHeight,
  line_width: LineWidth,
) -> Bool {
  opaque
  first = @top.ceil_div(cell_height)
  @top < @bottom
    and @columns.get(0) == 0
    and @has_columns(picture, @top, @bottom, line_width, picture.width)
    and @has_each_line(cell_height)
    and every i, count in @lines {
      count == above_row(picture, cell_height * (first + i)).lines_cut(0, picture.width, line_width)
    }
}

// A band's counts depend only on its own rows, and on one more at each side.
pub proof fn BandCounts.describes_alike(
  self,
  one: Bitmap,
  other: Bitmap,
  margin: Int,
  cell_height: CellHeight,
  line_width: LineWidth,
) {
  require @describes(one, cell_height, line_width),
    margin >= 1,
    one.matches(other, @top - margin, @bottom + margin)
  claim @describes(other, cell_height, line_width)

  unfold @describes(one, cell_height, line_width)
  prove one.width == other.width
  prove every y in @top..@bottom {
    above_row(one, y).lines_cut(0, one.width, line_width)
      == above_row(other, y).lines_cut(0, one.width, line_width)
  } by {
    rows_count_alike(one, other, @top - margin, @bottom + margin, y, line_width)
  }

  prove every column: Size {
    are_alike(before_column(one, column), before_column(other, column), @top, @bottom, line_width)
  } by {
    columns_count_alike(one, other, @top, @bottom, margin, column, line_width)
  }

  prove has_counts(@columns, other, @top, @bottom, line_width, other.width)
  prove has_leaving(@leaving, other, @top, @bottom, other.width)
}

spec fn are_alike(one: Cut, other: Cut, start: Int, end: Int, line_width: LineWidth) -> Bool {
  one.lines_cut(start, end, line_width) == other.lines_cut(start, end, line_width)
    and one.first_contact(start, end) == other.first_contact(start, end)
    and one.last_contact(start, end) == other.last_contact(start, end)
    and every along in start - 1..end + 1 { one.has_contact(along) == other.has_contact(along) }
}

proof fn counts_alike(one: Cut, other: Cut, start: Int, end: Int, line_width: LineWidth) {
  require every along in start - 1..end + 1 { has_same_dots(one, other, along) }
  decreases end - start
  claim are_alike(one, other, start, end, line_width)

  if start < end {
    counts_alike(one, other, start, end - 1, line_width)
    counts_alike(one, other, start + 1, end, line_width)
  }
}

spec fn has_same_dots(one: Cut, other: Cut, along: Int) -> Bool {
  one.has_dot_before(along) == other.has_dot_before(along)
    and one.has_dot_after(along) == other.has_dot_after(along)
}

proof fn rows_count_alike(
  one: Bitmap,
  other: Bitmap,
  top: Int,
  bottom: Int,
  y: Int,
  line_width: LineWidth,
) {
  require one.matches(other, top, bottom), top < y < bottom
  claim are_alike(above_row(one, y), above_row(other, y), 0, one.width, line_width)

  counts_alike(above_row(one, y), above_row(other, y), 0, one.width, line_width)
}

proof fn columns_count_alike(
  one: Bitmap,
  other: Bitmap,
  top: Int,
  bottom: Int,
  margin: Int,
  column: Int,
  line_width: LineWidth,
) {
  require margin >= 1, one.matches(other, top - margin, bottom + margin)
  claim are_alike(before_column(one, column), before_column(other, column), top, bottom, line_width)

  counts_alike(before_column(one, column), before_column(other, column), top, bottom, line_width)
}

spec fn bottom_of(bands: [BandCounts]) -> Int { bands.last()?.bottom else 0 }

// This much holds even if the file changes between two bands.
pub spec fn are_stacked(bands: [BandCounts], cell_height: CellHeight) -> Bool {
  every i, one in bands {
    one.top == (if i == 0 { 0 } else { bands[i - 1].bottom }) and one.has_each_line(cell_height)
  }
}

// Whether these are the counts of a drawing's first bands, in order.
pub spec fn are_bands_of(
  bands: [BandCounts],
  picture: Bitmap,
  cell_height: CellHeight,
  line_width: LineWidth,
) -> Bool {
  are_stacked(bands, cell_height)
    and every one in bands { one.describes(picture, cell_height, line_width) }
}

spec fn adds_up(
  counts: Counts,
  contact_tops: [Int],
  bands: [BandCounts],
  width: Int,
  line_width: LineWidth,
) -> Bool {
  opaque
  every picture: Bitmap {
    every cell_height: CellHeight {
      if picture.width == width and are_bands_of(bands, picture, cell_height, line_width) {
        is_tally_of(counts, contact_tops, picture, bottom_of(bands), cell_height, line_width)
      }
    }
  }
}

spec fn is_tally_of(
  counts: Counts,
  contact_tops: [Int],
  picture: Bitmap,
  y: Int,
  cell_height: CellHeight,
  line_width: LineWidth,
) -> Bool {
  opaque

  claim if result { counts.are_of(picture, y, cell_height, line_width) }

  counts.are_of(picture, y, cell_height, line_width)
    and contact_tops.size == counts.columns.size
    and every column, top in contact_tops { is_contact_top(picture, column, y, top) }
}

spec fn is_contact_top(picture: Bitmap, column: Int, y: Int, top: Int) -> Bool {
  if is_crossed(picture, column, y) { top == y - before_column(picture, column).last_contact(0, y) }
}

// What the pieces take off a column whose contact has had this length above them.
spec fn correction(pieces: [Piece], column: Int, above: Int, line_width: LineWidth) -> Int {
  last = pieces.last() else return 0
  correction(pieces[..pieces.size - 1], column, above, line_width)
    + if last.column == column { excess(above, last.length, line_width) } else { 0 }
}

proof fn corrects_once(
  pieces: [Piece],
  column: Int,
  above: Int,
  length: Int,
  line_width: LineWidth,
) {
  spec times = pieces.count(piece => piece.column == column)

  require times <= 1, every piece in pieces { piece.column != column or piece.length == length }

  claim correction(pieces, column, above, line_width)
    == if times == 1 { excess(above, length, line_width) } else { 0 }

  if pieces.size > 0 {
    corrects_once(pieces[..pieces.size - 1], column, above, length, line_width)
  }
}

spec fn has_moved_top(pieces: [Piece], bottom: Int, column: Int, before: Int, after: Int) -> Bool {
  (after == before and every piece in pieces { piece.column != column })
    or any piece in pieces { piece.column == column and after == bottom - piece.length }
}

// What `Tally.add` does to the two lists.
spec fn BandCounts.is_added(
  self,
  before: Counts,
  tops_before: [Int],
  after: Counts,
  tops_after: [Int],
  line_width: LineWidth,
) -> Bool {
  after.lines == before.lines + @lines
    and after.columns.size == before.columns.size == tops_before.size == tops_after.size
    and after.columns.size <= @columns.size
    and every column, total in after.columns {
      total
          == before.columns[column]
            + @columns[column]
            - correction(@arriving, column, @top - tops_before[column], line_width)
        and has_moved_top(@leaving, @bottom, column, tops_before[column], tops_after[column])
    }
}

proof fn cuts_nothing_at_edge(picture: Bitmap, end: Int, line_width: LineWidth) {
  decreases end
  claim before_column(picture, 0).lines_cut(0, end, line_width) == 0

  if end > 0 { cuts_nothing_at_edge(picture, end - 1, line_width) }
}

proof fn BandCounts.adds_column(
  self,
  picture: Bitmap,
  line_width: LineWidth,
  column: Size,
  top_before: Int,
  top_after: Int,
) {
  spec cut = before_column(picture, column)

  require @top < @bottom,
    @columns.get(0) == 0,
    @has_columns(picture, @top, @bottom, line_width, picture.width)
  require cell_width * column < picture.width, column < @columns.size
  require is_contact_top(picture, column, @top, top_before),
    has_moved_top(@leaving, @bottom, column, top_before, top_after)

  claim cut.lines_cut(0, @bottom, line_width)
    == cut.lines_cut(0, @top, line_width)
      + @columns[column]
      - correction(@arriving, column, @top - top_before, line_width)
  claim is_contact_top(picture, column, @bottom, top_after)

  cuts_nothing_at_edge(picture, @bottom, line_width)
  cut.joins(0, @top, @bottom, line_width)
  prove @arriving.count(piece => piece.column == column) == Int(is_crossed(picture, column, @top))
  corrects_once(@arriving, column, @top - top_before, cut.first_contact(@top, @bottom), line_width)
  cut.finds_last_contact(@top, @bottom)
}

proof fn BandCounts.extends_tally(
  self,
  before: Counts,
  tops_before: [Int],
  after: Counts,
  tops_after: [Int],
  picture: Bitmap,
  cell_height: CellHeight,
  line_width: LineWidth,
) {
  require @is_added(before, tops_before, after, tops_after, line_width),
    @describes(picture, cell_height, line_width)
  require is_tally_of(before, tops_before, picture, @top, cell_height, line_width)
  claim is_tally_of(after, tops_after, picture, @bottom, cell_height, line_width)

  prove every column, total in after.columns {
    total == before_column(picture, column).lines_cut(0, @bottom, line_width)
      and is_contact_top(picture, column, @bottom, tops_after[column])
  } by {
    @adds_column(picture, line_width, column, tops_before[column], tops_after[column])
  }
}

proof fn BandCounts.keeps_adding_up(
  self,
  before: Counts,
  tops_before: [Int],
  after: Counts,
  tops_after: [Int],
  bands: [BandCounts],
  width: Int,
  line_width: LineWidth,
) {
  require @is_added(before, tops_before, after, tops_after, line_width),
    adds_up(before, tops_before, bands, width, line_width)
  claim adds_up(after, tops_after, bands + [self], width, line_width)

  prove every picture: Bitmap {
    every cell_height: CellHeight {
      if picture.width == width and are_bands_of(bands + [self], picture, cell_height, line_width) {
        is_tally_of(after, tops_after, picture, @bottom, cell_height, line_width)
      }
    }
  } by {
    @extends_tally(before, tops_before, after, tops_after, picture, cell_height, line_width)
  }
}
