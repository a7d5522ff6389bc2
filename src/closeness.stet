// What it means for a dot to be crowded. The claims use it, and it isn't built.
import ./bitmap { Bitmap }

pub spec data Dot { x: Int, y: Int }

// The number of steps between two dots, straight or diagonal.
pub spec fn Dot.distance(self, x: Int, y: Int) -> Int { max((x - @x).abs(), (y - @y).abs()) }

pub spec fn is_on_edge(picture: Bitmap, x: Int, y: Int) -> Bool {
  opaque
  picture.has_dot(x, y)
    and not (picture.has_dot(x - 1, y)
      and picture.has_dot(x + 1, y)
      and picture.has_dot(x, y - 1)
      and picture.has_dot(x, y + 1))
}

// Whether `joined` has the center, and each dot within `radius` of it that touches one that it has.
// No path in that square then leads from the center to a dot that it lacks.
pub spec fn has_all_joined(
  joined: SpecSet<Dot>,
  picture: Bitmap,
  center: Dot,
  radius: Int,
) -> Bool {
  opaque

  claim if result { joined.has(center) }

  joined.has(center) and every one: Dot {
    every next: Dot {
      if joined.has(one)
          and one.distance(next.x, next.y) <= 1
          and center.distance(next.x, next.y) <= radius
          and picture.has_dot(next.x, next.y) {
        joined.has(next)
      }
    }
  }
}

pub proof fn joins(
  joined: SpecSet<Dot>,
  picture: Bitmap,
  center: Dot,
  radius: Int,
  one: Dot,
  next: Dot,
) {
  require has_all_joined(joined, picture, center, radius)
  claim if joined.has(one)
      and one.distance(next.x, next.y) <= 1
      and center.distance(next.x, next.y) <= radius
      and picture.has_dot(next.x, next.y) {
    joined.has(next)
  }
}

pub spec fn is_near_unjoined(
  joined: SpecSet<Dot>,
  other: Dot,
  picture: Bitmap,
  x: Int,
  y: Int,
  gap: Int,
) -> Bool {
  has_all_joined(joined, picture, Dot { x, y }, 2 * gap)
    and picture.has_dot(other.x, other.y)
    and other.distance(x, y) <= gap
    and not joined.has(other)
}

pub spec fn is_crowded(picture: Bitmap, x: Int, y: Int, gap: Int) -> Bool {
  opaque

  claim if result { picture.has_dot(x, y) and 0 <= x < picture.width }

  is_on_edge(picture, x, y) and any joined: SpecSet<Dot> {
    any other: Dot { is_near_unjoined(joined, other, picture, x, y, gap) }
  }
}
