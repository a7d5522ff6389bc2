// Why a bare side or corner faces every crowded dot.
part of suspects

// Whether there's a dot here that has no neighbor on the side or the corner in this direction.
spec fn is_bare(picture: Bitmap, x: Int, y: Int, across: Int, down: Int) -> Bool {
  opaque
  picture.has_dot(x, y)
    and not picture.has_dot(x + across, y + down)
    and if across == 0 {
      not picture.has_dot(x - 1, y + down) and not picture.has_dot(x + 1, y + down)
    } else if down == 0 {
      not picture.has_dot(x + across, y - 1) and not picture.has_dot(x + across, y + 1)
    } else {
      not picture.has_dot(x + across, y) and not picture.has_dot(x, y + down)
    }
}

spec fn faces(picture: Bitmap, from_x: Int, from_y: Int, x: Int, y: Int) -> Bool {
  opaque
  is_bare(picture, from_x, from_y, (x - from_x).sign(), (y - from_y).sign())
}

spec fn is_suspect(picture: Bitmap, x: Int, y: Int, radius: Int) -> Bool {
  opaque
  is_on_edge(picture, x, y) and any from_y in y - radius..y + radius + 1 {
    any from_x in x - radius..x + radius + 1 { faces(picture, from_x, from_y, x, y) }
  }
}

// If an unjoined dot doesn't face the center, it has an unjoined neighbor that's nearer.
proof fn approaches(
  joined: SpecSet<Dot>,
  picture: Bitmap,
  center: Dot,
  gap: Int,
  radius: Int,
  other: Dot,
) {
  require has_all_joined(joined, picture, center, 2 * gap), is_on_edge(picture, center.x, center.y)
  require picture.has_dot(other.x, other.y),
    center.distance(other.x, other.y) <= gap <= radius,
    not joined.has(other)
  decreases center.distance(other.x, other.y)
    + (center.x - other.x).abs()
    + (center.y - other.y).abs()
  claim gap >= 2, is_suspect(picture, center.x, center.y, radius)

  if not faces(picture, other.x, other.y, center.x, center.y) {
    next = neighbor_toward(picture, other, (center.x - other.x).sign(), (center.y - other.y).sign())
    joins(joined, picture, center, 2 * gap, next, other)
    approaches(joined, picture, center, gap, radius, next)
  }
}

spec fn neighbor_toward(picture: Bitmap, dot: Dot, across: Int, down: Int) -> Dot {
  (x, y) = (dot.x + across, dot.y + down)
  (one, other) = if across == 0 {
    (Dot { x: x - 1, y }, Dot { x: x + 1, y })
  } else if down == 0 {
    (Dot { x, y: y - 1 }, Dot { x, y: y + 1 })
  } else {
    (Dot { x, y: dot.y }, Dot { x: dot.x, y })
  }

  if picture.has_dot(x, y) {
    Dot { x, y }
  } else if picture.has_dot(one.x, one.y) {
    one
  } else {
    other
  }
}

proof fn crowded_is_suspect(picture: Bitmap, x: Int, y: Int, gap: Int, radius: Int) {
  require is_crowded(picture, x, y, gap), gap <= radius
  claim gap >= 2, is_suspect(picture, x, y, radius)

  prove every joined: SpecSet<Dot> {
    every other: Dot {
      if has_all_joined(joined, picture, Dot { x, y }, 2 * gap)
          and picture.has_dot(other.x, other.y)
          and other.distance(x, y) <= gap
          and not joined.has(other) {
        gap >= 2 and is_suspect(picture, x, y, radius)
      }
    }
  } by {
    approaches(joined, picture, Dot { x, y }, gap, radius, other)
  }
}
