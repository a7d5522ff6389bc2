// Which pixels are on the same side of the drawing's lines as a label's point.
import ./band { Band }
import ./bitmap { Bitmap }
import ./cells { CellHeight, cell_width }
import ./page { Spot }

// A drawing, and the blank paper beyond it. No row from `height` on is looked at.
pub spec data Paper { picture: Bitmap, height: Int }

pub spec fn Paper.has_dot(self, x: Int, y: Int) -> Bool { y < @height and @picture.has_dot(x, y) }

// Whether either route between two pixels is open: across and then up or down, or the other way.
pub spec fn Paper.has_route(self, x: Int, y: Int, to_x: Int, to_y: Int) -> Bool {
  (@is_open_across(y, x, to_x) and @is_open_down(to_x, y, to_y))
    or (@is_open_down(x, y, to_y) and @is_open_across(to_y, x, to_x))
}

// Whether going right or left along a row never steps from a blank pixel onto a dot.
spec fn Paper.is_open_across(self, y: Int, start: Int, end: Int) -> Bool {
  opaque
  (every x in start + 1..end + 1 { @has_dot(x - 1, y) or not @has_dot(x, y) })
    and every x in end..start { @has_dot(x + 1, y) or not @has_dot(x, y) }
}

// The same for going down or up a column.
spec fn Paper.is_open_down(self, x: Int, start: Int, end: Int) -> Bool {
  opaque
  (every y in start + 1..end + 1 { @has_dot(x, y - 1) or not @has_dot(x, y) })
    and every y in end..start { @has_dot(x, y + 1) or not @has_dot(x, y) }
}

// The side of the point at `x`, `y`, whose page starts at the drawing's column `left` and line
// `top`. The band needs no rows from `height` on, since the paper is blank there.
pub data Side {
  rows: read Band,
  height: Int,
  cell_height: CellHeight,
  left: Size,
  top: Size,
  x: Size,
  y: Size,
}

pub spec fn Side.paper(self) -> Paper { Paper { picture: @rows.dots(), height: @height } }

// Whether a label of `size` cells is on this side, if it starts at that spot on the page.
pub spec fn Side.has(self, start: Spot, size: Size) -> Bool {
  (left, top) = (cell_width * (@left + start.column), @cell_height * (@top + start.line))
  to_x = min(max(@x, left), left + cell_width * size - 1)
  @paper().has_route(@x, @y, to_x, min(max(@y, top), top + @cell_height - 1))
}

pub fn Side.allows(self, start: Spot, size: Size) -> Bool {
  claim result == @has(start, size)

  (left, top) = (cell_width * (@left + start.column), @cell_height * (@top + start.line))
  to_x = @x.clamp(left, left + cell_width * size - 1)
  to_y = @y.clamp(top, top + @cell_height - 1)
  (@can_go_across(@y, to_x) and @can_go_down(to_x, to_y))
    or (@can_go_down(@x, to_y) and @can_go_across(to_y, to_x))
}

// Goes along a row, from level with the point.
inline fn Side.can_go_across(self, y: Int, end: Int) -> Bool {
  claim result == @paper().is_open_across(y, @x, end)

  is_open(@x, end, x => @has_dot(x, y))
}

inline fn Side.can_go_down(self, x: Int, end: Int) -> Bool {
  claim result == @paper().is_open_down(x, @y, end)

  is_open(@y, end, y => @has_dot(x, y))
}

inline fn is_open(start: Int, end: Int, has_dot: fn(Int) -> Bool) -> Bool {
  var at = start, was_dot = has_dot(start)
  while at != end {
    at += if start < end { 1 } else { -1 }
    is_dot = has_dot(at)
    if is_dot and not was_dot { return false }
    was_dot = is_dot
  }

  true
}

inline fn Side.has_dot(self, x: Int, y: Int) -> Bool {
  claim result == @paper().has_dot(x, y)

  y < @height and @rows.has_dot(x, y)
}
