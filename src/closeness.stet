// What it means for a dot to be crowded. The claims use it, and it isn't built.
import ./bitmap { Bitmap }

pub spec data Dot { x: Int, y: Int }

// The number of steps between two dots, straight or diagonal.
pub spec fn Dot.distance(self, x: Int, y: Int) -> Int { max((x - @x).abs(), (y - @y).abs()) }

pub spec fn is_on_edge(picture: Bitmap, x: Int, y: Int) -> Bool {
  opaque
  picture.has_dot(x, y)
    and not (picture.has_dot(x - 1, y)
      and picture.has_dot(x + 1, y)
      and picture.has_dot(x, y - 1)
      and picture.has_dot(x, y + 1))
}

// Whether `joined` has the center, and each dot within `radius` of it that touches one that it has.
// No path in that square then leads from the center to a dot that it lacks.
pub spec fn has_all_joined(
  joined: SpecSet<Dot>,
  picture: Bitmap,
  center: Dot,
  radius: Int,
) -> Bool {
  opaque

  claim if result { joined.has(center) }

  joined.has(center) and every one: Dot {
    every next: Dot {
      if joined.has(one)
          and one.distance(next.x, next.y) <= 1
          and center.distance(next.x, next.y) <= radius
          and picture.has_dot(next.x, next.y) {
        joined.has(next)
      }
    }
  }
}

pub proof fn joins(
  joined: SpecSet<Dot>,
  picture: Bitmap,
  center: Dot,
  radius: Int,
  one: Dot,
  next: Dot,
) {
  require has_all_joined(joined, picture, center, radius)
  claim if joined.has(one)
      and one.distance(next.x, next.y) <= 1
      and center.distance(next.x, next.y) <= radius
      and picture.has_dot(next.x, next.y) {
    joined.has(next)
  }
}

pub spec fn is_near_unjoined(
  joined: SpecSet<Dot>,
  other: Dot,
  picture: Bitmap,
  x: Int,
  y: Int,
  gap: Int,
) -> Bool {
  has_all_joined(joined, picture, Dot { x, y }, 2 * gap)
    and picture.has_dot(other.x, other.y)
    and other.distance(x, y) <= gap
    and not joined.has(other)
}

pub spec fn is_crowded(picture: Bitmap, x: Int, y: Int, gap: Int) -> Bool {
  opaque

  claim if result { picture.has_dot(x, y) and 0 <= x < picture.width }

  is_on_edge(picture, x, y) and any joined: SpecSet<Dot> {
    any other: Dot { is_near_unjoined(joined, other, picture, x, y, gap) }
  }
}

// Whether a dot needs a warning. A wider gap looks further for a join, which mustn't excuse lines
// that a narrower one takes to be separate.
pub spec fn is_too_close(picture: Bitmap, x: Int, y: Int, gap: Int) -> Bool {
  any narrower in 1..gap + 1 { is_crowded(picture, x, y, narrower) }
}

// Whether no dot outside the set touches one that's in it.
pub spec fn is_whole_line(line: SpecSet<Dot>, picture: Bitmap) -> Bool {
  every one: Dot {
    every next: Dot {
      if line.has(one) and one.distance(next.x, next.y) <= 1 and picture.has_dot(next.x, next.y) {
        line.has(next)
      }
    }
  }
}

// Wherever two separate lines come within the gap, however thick they are, a dot there is crowded.
pub proof fn close_lines_are_crowded(
  line: SpecSet<Dot>,
  picture: Bitmap,
  one: Dot,
  other: Dot,
  gap: Int,
) {
  require is_whole_line(line, picture), line.has(one), not line.has(other)
  require picture.has_dot(one.x, one.y),
    picture.has_dot(other.x, other.y),
    other.distance(one.x, one.y) <= gap
  decreases (one.x - other.x).abs() + (one.y - other.y).abs()
  claim any y in min(one.y, other.y)..max(one.y, other.y) + 1 {
    any x in min(one.x, other.x)..max(one.x, other.x) + 1 { is_crowded(picture, x, y, gap) }
  }

  if not is_on_edge(picture, one.x, one.y) {
    next = if one.x != other.x {
      Dot { x: one.x + (other.x - one.x).sign(), y: one.y }
    } else {
      Dot { x: one.x, y: one.y + (other.y - one.y).sign() }
    }

    close_lines_are_crowded(line, picture, next, other, gap)
  }
}

// Only the rows within twice the gap matter.
pub proof fn is_crowded_alike(
  one: Bitmap,
  other: Bitmap,
  top: Int,
  bottom: Int,
  x: Int,
  y: Int,
  gap: Int,
) {
  require one.matches(other, top, bottom),
    gap >= 1,
    top + 2 * gap <= y < bottom - 2 * gap,
    is_crowded(other, x, y, gap)
  claim is_crowded(one, x, y, gap)

  prove every near_y in y - 2 * gap..y + 2 * gap + 1 {
    every near_x in x - 2 * gap..x + 2 * gap + 1 {
      one.has_dot(near_x, near_y) == other.has_dot(near_x, near_y)
    }
  }
}
