// Why a route only needs the rows that it passes through, and can't leave the space that it's in.
part of sides

pub proof fn routes_alike(
  one: Paper,
  other: Paper,
  top: Int,
  bottom: Int,
  x: Int,
  y: Int,
  to_x: Int,
  to_y: Int,
) {
  require one.height == other.height, one.picture.matches(other.picture, top, bottom)
  require top <= min(y, to_y), max(y, to_y) < bottom or one.height <= bottom
  claim one.has_route(x, y, to_x, to_y) == other.has_route(x, y, to_x, to_y)

  prove every row in min(y, to_y)..max(y, to_y) + 1 {
    every column: Int { one.has_dot(column, row) == other.has_dot(column, row) }
  }
}

pub proof fn Paper.keeps_route_inside(self, space: SpecSet<Dot>, start: Dot, end: Dot) {
  require @encloses(space), space.has(start), not @has_dot(start.x, start.y)
  require @has_route(start.x, start.y, end.x, end.y)
  claim space.has(end)

  corner = if @is_open_across(start.y, start.x, end.x) and @is_open_down(end.x, start.y, end.y) {
    Dot { x: end.x, y: start.y }
  } else {
    Dot { x: start.x, y: end.y }
  }

  // The first leg ends on a blank pixel inside the space, so the same goes for the second.
  @keeps_leg_inside(space, start, corner)
  @keeps_leg_inside(space, corner, end)
}

proof fn Paper.keeps_leg_inside(self, space: SpecSet<Dot>, start: Dot, end: Dot) {
  require @encloses(space), space.has(start), not @has_dot(start.x, start.y)
  require (start.y == end.y and @is_open_across(start.y, start.x, end.x))
    or (start.x == end.x and @is_open_down(start.x, start.y, end.y))
  decreases start.distance(end.x, end.y)
  claim space.has(end), not @has_dot(end.x, end.y)

  if start != end {
    before = Dot { x: end.x - (end.x - start.x).sign(), y: end.y - (end.y - start.y).sign() }
    @keeps_leg_inside(space, start, before)
  }
}
