// Which pixels are on the same side of the drawing's lines as a label's point.
part proofs/sides

import ./band { Band }
import ./bitmap { Bitmap }
import ./cells { CellHeight, cell_width }
import ./closeness { Dot }
import ./page { Spot }

// A drawing, and the blank paper beyond it. No row from `height` on is looked at.
pub spec data Paper { picture: Bitmap, height: Int }

pub spec fn Paper.has_dot(self, x: Int, y: Int) -> Bool { y < @height and @picture.has_dot(x, y) }

// Whether either route between two pixels is open: across and then up or down, or the other way.
pub spec fn Paper.has_route(self, x: Int, y: Int, to_x: Int, to_y: Int) -> Bool {
  (@is_open_across(y, x, to_x) and @is_open_down(to_x, y, to_y))
    or (@is_open_down(x, y, to_y) and @is_open_across(to_y, x, to_x))
}

// Whether going right or left along a row never steps from a blank pixel onto a dot.
spec fn Paper.is_open_across(self, y: Int, start: Int, end: Int) -> Bool {
  opaque
  (every x in start + 1..end + 1 { @has_dot(x - 1, y) or not @has_dot(x, y) })
    and every x in end..start { @has_dot(x + 1, y) or not @has_dot(x, y) }
}

// The same for going down or up a column.
spec fn Paper.is_open_down(self, x: Int, start: Int, end: Int) -> Bool {
  opaque
  (every y in start + 1..end + 1 { @has_dot(x, y - 1) or not @has_dot(x, y) })
    and every y in end..start { @has_dot(x, y + 1) or not @has_dot(x, y) }
}

// Whether the only way out of a set of pixels is over a dot, as it is for the inside of a bar.
pub spec fn Paper.encloses(self, space: SpecSet<Dot>) -> Bool {
  opaque
  every one: Dot {
    every next: Dot {
      if space.has(one) and (next.x - one.x).abs() + (next.y - one.y).abs() == 1 {
        space.has(next) or @has_dot(next.x, next.y)
      }
    }
  }
}

// The side of the point at `x`, `y`, whose page starts at the drawing's column `left` and line
// `top`. The band needs no rows from `height` on, since the paper is blank there.
pub data Side {
  rows: read Band,
  height: Int,
  cell_height: CellHeight,
  left: Size,
  top: Size,
  x: Size,
  y: Size,
}

pub spec fn Side.paper(self) -> Paper { Paper { picture: @rows.dots(), height: @height } }

// Whether a label of `size` cells is on this side, if it starts at that spot on the page.
pub spec fn Side.has(self, start: Spot, size: Size) -> Bool {
  (left, top) = (cell_width * (@left + start.column), @cell_height * (@top + start.line))
  to_x = min(max(@x, left), left + cell_width * size - 1)
  @paper().has_route(@x, @y, to_x, min(max(@y, top), top + @cell_height - 1))
}

// The column of its page that has the point.
pub fn Side.column(self) -> Int { @x / cell_width - @left }

// Whether the point is in this cell of its page.
pub spec fn Side.is_at(self, point: Spot) -> Bool {
  point.column == @column() and point.line == @y / @cell_height - @top
}

pub fn Side.allows(self, start: Spot, size: Size) -> Bool {
  claim result == @has(start, size)

  (x, y) = (@nearest_x(start.column, size), @nearest_y(start.line))
  (@go_down(x, y) == y and @go_across(@y, x) == x)
    or (@go_down(@x, y) == y and @go_across(y, x) == x)
}

// Narrows the starts from `first` to `last` on a line, and drops none that's on this side. Returns
// none if no route gets as far as that line, which rules out those beyond it too.
pub fn Side.narrow(self, line: Size, size: Size, first: Size, last: Size) -> (Size, Int)? {
  spec own_line = @y / @cell_height - @top
  proved require first <= @column() < last + size
  claim every start: Spot {
    if first <= start.column <= last and @has(start, size) {
      if result is some((from, to)) {
        start.line != line or from <= start.column <= to
      } else {
        not (own_line <= line <= start.line or start.line <= line <= own_line)
      }
    }
  }

  y = @nearest_y(line)
  (far_left, far_right) = (@nearest_x(first, size), @nearest_x(last, size))
  var left = @go_across(@y, far_left), right = @go_across(@y, far_right)
  if @go_down(@x, y) == y {
    if left > far_left { left = min(left, @go_across(y, far_left)) }
    if right < far_right { right = max(right, @go_across(y, far_right)) }
  } else if not any x in left..right + 1 { @go_down(x, y) == y } {
    return none
  }

  (max(left / cell_width - @left - size + 1, first), min(right / cell_width - @left, last))
}

// The x and y of the pixel that's nearest to the point, among those that a label would cover.
inline fn Side.nearest_x(self, column: Size, size: Size) -> Int {
  left = cell_width * (@left + column)
  @x.clamp(left, left + cell_width * size - 1)
}

inline fn Side.nearest_y(self, line: Size) -> Int {
  top = @cell_height * (@top + line)
  @y.clamp(top, top + @cell_height - 1)
}

// Goes along a row from the point's x toward `end`, and returns how far it gets.
inline fn Side.go_across(self, y: Int, end: Int) -> Int {
  claim is_between(result, @x, end)
  claim every x: Int {
    if is_between(x, @x, end) {
      @paper().is_open_across(y, @x, x) == is_between(x, @x, result)
    }
  }

  step = if @x < end { 1 } else { -1 }
  var at: Int = @x
  while at != end and (not @has_dot(at + step, y) or @has_dot(at, y)) {
    invariant is_between(at, @x, end), @paper().is_open_across(y, @x, at)

    at += step
  }

  at
}

// The same down or up a column, from the point's y.
inline fn Side.go_down(self, x: Int, end: Int) -> Int {
  claim (result == end) == @paper().is_open_down(x, @y, end)

  step = if @y < end { 1 } else { -1 }
  var at: Int = @y
  while at != end and (not @has_dot(x, at + step) or @has_dot(x, at)) {
    invariant is_between(at, @y, end), @paper().is_open_down(x, @y, at)

    at += step
  }

  at
}

spec fn is_between(at: Int, start: Int, end: Int) -> Bool {
  start <= at <= end or end <= at <= start
}

inline fn Side.has_dot(self, x: Int, y: Int) -> Bool {
  claim result == @paper().has_dot(x, y)

  y < @height and @rows.has_dot(x, y)
}
