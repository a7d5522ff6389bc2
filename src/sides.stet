// Which pixels are on the same side of the drawing's lines as a label's point.
import ./bitmap { Bitmap }

// A drawing, and the blank paper beyond it. No row from `height` on is looked at.
pub spec data Paper { picture: Bitmap, height: Int }

pub spec fn Paper.has_dot(self, x: Int, y: Int) -> Bool { y < @height and @picture.has_dot(x, y) }

// Whether either route between two pixels is open: across and then up or down, or the other way.
pub spec fn Paper.has_route(self, x: Int, y: Int, to_x: Int, to_y: Int) -> Bool {
  (@is_open_across(y, x, to_x) and @is_open_down(to_x, y, to_y))
    or (@is_open_down(x, y, to_y) and @is_open_across(to_y, x, to_x))
}

// Whether going right or left along a row never steps from a blank pixel onto a dot.
spec fn Paper.is_open_across(self, y: Int, start: Int, end: Int) -> Bool {
  opaque
  (every x in start + 1..end + 1 { @has_dot(x - 1, y) or not @has_dot(x, y) })
    and every x in end..start { @has_dot(x + 1, y) or not @has_dot(x, y) }
}

// The same for going down or up a column.
spec fn Paper.is_open_down(self, x: Int, start: Int, end: Int) -> Bool {
  opaque
  (every y in start + 1..end + 1 { @has_dot(x, y - 1) or not @has_dot(x, y) })
    and every y in end..start { @has_dot(x, y + 1) or not @has_dot(x, y) }
}
