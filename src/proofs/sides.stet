// Why a route only needs the rows that it passes through.
part of sides

pub proof fn routes_alike(
  one: Paper,
  other: Paper,
  top: Int,
  bottom: Int,
  x: Int,
  y: Int,
  to_x: Int,
  to_y: Int,
) {
  require one.height == other.height, one.picture.matches(other.picture, top, bottom)
  require top <= min(y, to_y), max(y, to_y) < bottom or one.height <= bottom
  claim one.has_route(x, y, to_x, to_y) == other.has_route(x, y, to_x, to_y)

  prove every row in min(y, to_y)..max(y, to_y) + 1 {
    every column: Int { one.has_dot(column, row) == other.has_dot(column, row) }
  }
}
