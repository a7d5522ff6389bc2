// The plain versions of the tuned code, a dot or a cell at a time, for the tests to compare with.
import ./cuts { Axis, LineWidth }
import ./drawing { Drawing }

// Counts for a cut just before the column or row of dots at `position`.
pub fn lines_cut(picture: Drawing, axis: Axis, position: Int, line_width: LineWidth) -> Int {
  length = if axis is :x { picture.height } else { picture.width }
  var lines = 0, contact = 0, had_before = false, had_after = false
  for along in 0..length {
    (before, after) = match axis {
      :x => (picture.has_dot(position - 1, along), picture.has_dot(position, along))
      :y => (picture.has_dot(along, position - 1), picture.has_dot(along, position))
    }

    if before and after {
      if contact % line_width == 0 { lines += 1 }
      contact += 1
    } else {
      changes_side = before != after and had_before == after and had_after == before
      if changes_side { lines += 1 }
      contact = 0
    }

    (had_before, had_after) = (before, after)
  }

  lines
}
