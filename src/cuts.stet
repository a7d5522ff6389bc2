// Counts the lines that a straight cut through a drawing would sever.
import ./drawing { Drawing }

// Which coordinate gives a cut's position. A cut at some x runs from top to bottom.
pub type Axis = x | y

// The most dots across that a single line has.
pub type LineWidth = Int where it >= 1

// Counts for a cut just before the column or row of dots at `position`.
//
// A line is cut wherever a run of dots on one side touches a run on the other, face to face or only
// at a corner. A contact that's longer than a line is wide is a filled area, or a line that's split
// down its length, and counts as all the lines that it would take to cover it.
pub fn lines_cut(picture: Drawing, axis: Axis, position: Int, line_width: LineWidth) -> Int {
  length = if axis is :x { picture.height } else { picture.width }
  var lines = 0, contact = 0, had_before = false, had_after = false
  for along in 0..length {
    (before, after) = match axis {
      :x => (picture.has_dot(position - 1, along), picture.has_dot(position, along))
      :y => (picture.has_dot(along, position - 1), picture.has_dot(along, position))
    }

    if before and after {
      if contact % line_width == 0 { lines += 1 }
      contact += 1
    } else {
      changes_side = before != after and had_before == after and had_after == before
      if changes_side { lines += 1 }
      contact = 0
    }

    (had_before, had_after) = (before, after)
  }

  lines
}
