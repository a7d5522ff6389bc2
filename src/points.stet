// Where the labels' points are, so that no label is put nearer to another's point than to its own.
import ./breaks { Span }
import ./cells { CellHeight, cell_width }
import ./labels { Labels, Point }
import ./page { Spot }

// A cell's position in the whole drawing.
pub data Cell { line: Size, column: Size }

Cell is Ordered

// The cells that have a point, in reading order.
pub type Points { pub readonly cells: List<Cell> }
  claim every later in 0..@cells.size {
    every earlier in 0..later { @cells[earlier] <= @cells[later] }
  }

// Leaves out the points that are outside a drawing of this size.
pub fn Points.of(wanted: Labels, width: Size, height: Size, cell_height: CellHeight) -> Points {
  claim result.are_of(wanted, width, height, cell_height)

  var cells = wanted.points
    .filter(point => 0 <= point.x < width and 0 <= point.y < height)
    .map(point => Cell { line: point.y / cell_height, column: point.x / cell_width })
  cells.sort()
  Points { cells }
}

// Whether these are the cells of all the points that are inside the drawing, and no others.
pub spec fn Points.are_of(
  self,
  wanted: Labels,
  width: Int,
  height: Int,
  cell_height: CellHeight,
) -> Bool {
  opaque
  (every point in wanted.points {
    if is_inside(point, width, height) {
      any cell in @cells { cell.has(point, cell_height) }
    }
  })
    and every cell in @cells {
      any point in wanted.points {
        is_inside(point, width, height) and cell.has(point, cell_height)
      }
    }
}

spec fn is_inside(point: Point, width: Int, height: Int) -> Bool {
  0 <= point.x < width and 0 <= point.y < height
}

spec fn Cell.has(self, point: Point, cell_height: CellHeight) -> Bool {
  @column == point.x / cell_width and @line == point.y / cell_height
}

// The square of the distance from a point's cell to the nearest of a label's.
pub inline fn distance(start: Spot, size: Size, point: Spot) -> i128 {
  across = i128(max(max(start.column - point.column, point.column - (start.column + size - 1)), 0))
  down = i128(start.line - point.line)
  across * across + down * down
}

// The points on the page that has these columns and lines of the drawing.
pub data OnPage { all: read Points, across: Span, down: Span }

pub spec fn OnPage.has(self, point: Spot) -> Bool {
  any cell in @all.cells {
    @across.has(cell.column)
      and @down.has(cell.line)
      and point.column == cell.column - @across.start
      and point.line == cell.line - @down.start
  }
}

// Whether none of them is nearer to a label of `size` cells at `start` than its `own` is.
pub spec fn OnPage.allow(self, start: Spot, size: Size, own: Spot) -> Bool {
  every other: Spot {
    if @has(other) { distance(start, size, own) <= distance(start, size, other) }
  }
}

// Returns the point that's nearest to such a label, if it's nearer than the label's own.
pub fn OnPage.rival(self, start: Spot, size: Size, own: Spot) -> Spot? {
  proved require size >= 1
  claim if result is some(other) { @has(other) } else { @allow(start, size, own) }

  // Of many points under a long label, the one by its own rules out the most spots.
  column = own.column.clamp(start.column, start.column + size - 1)
  var nearest = own, apart = 0
  while apart * apart < distance(start, size, nearest) {
    invariant apart >= 0, nearest == own or @has(nearest)
    invariant every other: Spot {
      if @has(other) and -apart < other.line - start.line < apart {
        distance(start, size, nearest) <= distance(start, size, other)
      }
    }

    nearest = @nearest_on(start.line - apart, column, start, size, nearest)
    if apart > 0 {
      nearest = @nearest_on(start.line + apart, column, start, size, nearest)
    }

    apart += 1
  }

  prove every other: Spot {
    if not -apart < other.line - start.line < apart {
      apart * apart <= distance(start, size, other)
    }
  } by {
    squares_grow(apart, (other.line - start.line).abs())
  }

  if nearest == own { none } else { nearest }
}

// Returns a line's nearest point to the label, or `held` if none is nearer. It's next to any
// `column` that the label covers, on one side or the other.
inline fn OnPage.nearest_on(
  self,
  line: Int,
  column: Size,
  start: Spot,
  size: Size,
  held: Spot,
) -> Spot {
  proved require start.column <= column < start.column + size
  claim result == held or @has(result), distance(start, size, result) <= distance(start, size, held)
  claim every other: Spot {
    if @has(other) and other.line == line {
      distance(start, size, result) <= distance(start, size, other)
    }
  }

  if not 0 <= line < @down.end - @down.start { return held }

  // A label may be on the paper beyond the page's columns.
  sought = Cell { line: @down.start + line, column: min(@across.start + column, @across.end) }
  next = @all.cells.partition_point(cell => cell < sought)
  var nearest = held
  if next > 0 {
    nearest = @nearer(@all.cells[next - 1], line, start, size, nearest)
  }

  if next < @all.cells.size {
    nearest = @nearer(@all.cells[next], line, start, size, nearest)
  }

  prove every other: Spot {
    if @has(other) and other.line == line {
      distance(start, size, nearest) <= distance(start, size, other)
    }
  } by {
    cell = @all.cells[if other.column < column { next - 1 } else { next }]
    is_no_further(start, size, column, Spot { column: cell.column - @across.start, line }, other)
  }

  nearest
}

// Returns the cell's spot if it's on that line of the page, and is nearer than `held`.
inline fn OnPage.nearer(self, cell: Cell, line: Size, start: Spot, size: Size, held: Spot) -> Spot {
  if cell.line != @down.start + line or not @across.start <= cell.column < @across.end {
    return held
  }

  other = Spot { column: cell.column - @across.start, line }
  if distance(start, size, other) < distance(start, size, held) { other } else { held }
}

proof fn is_no_further(start: Spot, size: Size, column: Size, near: Spot, far: Spot) {
  require start.column <= column < start.column + size, near.line == far.line
  require column <= near.column <= far.column or far.column <= near.column <= column
  claim distance(start, size, near) <= distance(start, size, far)
}

proof fn squares_grow(low: Int, high: Int) {
  claim if 0 <= low <= high { low * low <= high * high }
}
