// Finds where separate lines lie too close together to feel apart.
//
// A dot on the edge of a line is crowded if another dot is at most `gap` steps from it, straight or
// diagonal, and no path of dots joins the two within twice that distance. A join that's further off
// doesn't count, since nearly all the lines of a chart meet somewhere, such as at an axis.
import ./drawing { Drawing, max_strip }

// The fewest blank dots that keep two lines apart. The largest is about an inch.
pub type Gap = Int where 1 <= it <= max_gap
const max_gap = 10
const max_side = 4 * max_gap + 1

// The rectangle around a group of crowded dots, with its edges. `first_x` is a dot in its top row.
pub data Region { left: Int, top: Int, right: Int, bottom: Int, first_x: Int }

// The square around one dot, a word for each row, and the part of it that's joined to that dot.
type Window { dots: [u64; max_side] = [0; max_side], joined: [u64; max_side] = [0; max_side] }

// Returns the regions in the reading order of their first dots.
pub fn find(picture: Drawing, gap: Gap) -> List<Region> {
  var crowded = crowded_dots(picture, gap), regions = List<Region>()
  for y in 0..picture.height {
    for left in 0..picture.width by max_strip {
      while leftmost_dot(crowded, left, y, max_strip) is some(x) {
        regions.push(take_region(edit crowded, x, y, gap))
      }
    }
  }

  regions
}

fn crowded_dots(picture: Drawing, gap: Gap) -> Drawing {
  var crowded = Drawing.blank(picture.width, picture.height), window = Window {}
  for y in 0..picture.height {
    for left in 0..picture.width by max_strip {
      var edges = edge_dots(picture, left, y)
      while edges != 0 {
        x = left + max_strip - 1 - edges.trailing_zeros()
        if window.is_crowded(picture, x, y, gap) { crowded.raise(x, y) }
        edges &= edges - 1
      }
    }
  }

  crowded
}

// Returns the dots of a strip that have a blank beside, above or below them.
fn edge_dots(picture: Drawing, left: Int, y: Int) -> u64 {
  dots = picture.strip(left, y, max_strip)
  if dots == 0 { return 0 }
  beside = picture.strip(left - 1, y, max_strip) & picture.strip(left + 1, y, max_strip)
  stacked = picture.strip(left, y - 1, max_strip) & picture.strip(left, y + 1, max_strip)
  dots & ~(beside & stacked)
}

fn Window.is_crowded(edit self, picture: Drawing, x: Int, y: Int, gap: Gap) -> Bool {
  radius = 2 * gap
  side = 2 * radius + 1
  for row in 0..side {
    @dots[row] = picture.strip(x - radius, y - radius + row, side)
    @joined[row] = 0
  }

  @joined[radius] = u64(1) << radius
  while @has_separate_neighbor(gap) {
    if not @spread(side) { return true }
  }

  false
}

fn Window.has_separate_neighbor(self, gap: Gap) -> Bool {
  near_columns = ((u64(1) << (2 * gap + 1)) - 1) << gap
  var separate = u64(0)
  for row in gap..=3 * gap { separate |= @dots[row] & ~@joined[row] }
  separate & near_columns != 0
}

// Joins dots that touch a joined one, in a sweep down and a sweep up. Returns false if none did.
fn Window.spread(edit self, side: Int) -> Bool {
  var added = u64(0)
  for row in 1..side { added |= @join_row(row, row - 1) }
  for row in reverse 0..side - 1 { added |= @join_row(row, row + 1) }
  added != 0
}

// Returns the dots that it added.
inline fn Window.join_row(edit self, row: Int, neighbor: Int) -> u64 {
  seeds = @joined[row] | @joined[neighbor]
  added = (seeds | (seeds << 1) | (seeds >> 1)) & @dots[row] & ~@joined[row]
  @joined[row] |= added
  added
}

// Erases a dot, and all that it leads to in hops of at most `gap`. It has to be the first dot left.
fn take_region(edit crowded: Drawing, first_x: Int, top: Int, gap: Gap) -> Region {
  var region = Region { left: first_x, top, right: first_x, bottom: top, first_x }
  var waiting = Deque<(Int, Int)>()
  crowded.erase(first_x, top)
  waiting.push_back((first_x, top))
  while waiting.pop_front() is some((x, y)) {
    region.left = min(region.left, x)
    region.right = max(region.right, x)
    region.bottom = max(region.bottom, y)
    for next_y in y - gap..=y + gap {
      while leftmost_dot(crowded, x - gap, next_y, 2 * gap + 1) is some(next_x) {
        crowded.erase(next_x, next_y)
        waiting.push_back((next_x, next_y))
      }
    }
  }

  region
}

fn leftmost_dot(picture: Drawing, left: Int, y: Int, count: drawing.StripLength) -> Int? {
  dots = picture.strip(left, y, count)
  if dots == 0 { none } else { left + count - dots.bit_width() }
}
