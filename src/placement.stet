// Finds clear space for a label.
import cpu/simd512
import ./page { Page, Spot }
import ./points { OnPage, distance }
import ./sides { Side }

// How many cells across, and how many lines up or down, a label's nearest cell may be from its
// point.
pub type Reach = Int where 0 <= it <= 100

pub spec fn suits(sheet: Page, start: Spot, size: Size, point: Spot, reach: Reach) -> Bool {
  sheet.has_room(start, size)
    and start.line - reach <= point.line <= start.line + reach
    and start.column - reach <= point.column < start.column + size + reach
}

pub type Found = spot(Spot) | no_room | across_line | nearer_to_another

// Finds where a label of `size` cells should start, to be as near as it can to `point` on its side,
// and no nearer to any of the `others`.
pub fn find_spot(
  sheet: Page,
  size: Size,
  point: Spot,
  reach: Reach,
  side: Side,
  others: OnPage,
) -> Found {
  proved require side.is_at(point), point.column < sheet.width, size >= 1
  claim if result is :spot(start) {
    suits(sheet, start, size, point, reach)
      and side.has(start, size)
      and others.allow(start, size, point)
  } else {
    every start: Spot {
      not (suits(sheet, start, size, point, reach)
        and side.has(start, size)
        and others.allow(start, size, point))
    }
  }

  // The nearest clear spot is usually on the point's side, so most labels try only its routes.
  var best = search(sheet, size, point, reach, none, []) else return :no_room
  if not side.allows(best, size) {
    best = search(sheet, size, point, reach, side, []) else return :across_line
  }

  // A page may have many points, but a few rule out all that the rest would. So the search only
  // heeds the rivals, which are those that have been in its way.
  var rivals = List<Spot>()
  while others.rival(best, size, point) is some(rival) {
    rivals.push(rival)
    best = search(sheet, size, point, reach, side, rivals) else return :nearer_to_another
  }

  :spot(best)
}

// With no side, any spot is allowed.
spec fn is_allowed(side: Side?, start: Spot, size: Size) -> Bool {
  if side is some(own) { own.has(start, size) }
}

spec fn is_lost_to(rivals: [Spot], start: Spot, size: Size, point: Spot) -> Bool {
  any rival in rivals { is_nearer(rival, start, size, point) }
}

// Returns the nearest of the clear spots that are allowed, and aren't nearer to a rival.
simd fn search(
  sheet: Page,
  size: Size,
  point: Spot,
  reach: Reach,
  side: Side?,
  rivals: [Spot],
) -> Spot? {
  proved require if side is some(own) { own.is_at(point) and point.column < sheet.width }
  claim if result is some(start) {
    suits(sheet, start, size, point, reach) and is_allowed(side, start, size)
  } else {
    every start: Spot {
      if suits(sheet, start, size, point, reach) and is_allowed(side, start, size) {
        is_lost_to(rivals, start, size, point)
      }
    }
  }

  simd512.enable()
  first = max(point.column - reach - size + 1, 0)
  last = min(point.column + reach, sheet.width - size)
  if first > last { return none }

  // The rank only grows on either side of the centered start, and with the distance up or down.
  centered = (point.column - size / 2).clamp(first, last)
  var best: Spot? = none, top = 0, bottom = sheet.height
  for step in 0..2 * reach + 1 {
    // The lines are tried in turn above and below the point, going outward.
    invariant if best is some(held) {
      suits(sheet, held, size, point, reach) and is_allowed(side, held, size)
    } else {
      every other: Spot {
        if -step <= 2 * (other.line - point.line) < step or not top <= other.line < bottom {
          if suits(sheet, other, size, point, reach) and is_allowed(side, other, size) {
            is_lost_to(rivals, other, size, point)
          }
        }
      }
    }

    down = if step % 2 == 0 { step / 2 } else { -(step + 1) / 2 }
    if best is some(held) and distance(held, size, point) < down * down { break }
    line = point.line + down
    if not top <= line < bottom { continue }
    (left, right) = keep_from(rivals, size, point, line, first, last)
    if left > right { continue }

    // Trying the routes to every clear spot would be slow for a point that's shut in.
    starts = if side is some(own) { own.narrow(line, size, first, last) } else { (first, last) }
    (from, to) = starts else {
      if down < 0 { top = line + 1 } else { bottom = line }
      continue
    }

    leftward = search_left(sheet, side, size, line, max(from, left), min(centered, right))
    rightward = search_right(sheet, side, size, line, max(centered + 1, left), min(to, right))
    best = better(better(best, leftward, size, point), rightward, size, point)
  }

  best
}

// Narrows the starts from `first` to `last` on a line to those that aren't nearer to a rival. Each
// rules out all the starts beyond some column, so none that's left between the ends is.
inline fn keep_from(
  rivals: [Spot],
  size: Size,
  point: Spot,
  line: Size,
  first: Size,
  last: Size,
) -> (Size, Int) {
  claim first <= result.0, result.1 <= last
  claim every start: Spot {
    if start.line == line and first <= start.column <= last {
      result.0 <= start.column <= result.1 or is_lost_to(rivals, start, size, point)
    }
  }

  var left = first, right: Int = last
  for rival in rivals {
    while left <= right and is_nearer(rival, Spot { column: left, line }, size, point) { left += 1 }
    while left <= right and is_nearer(rival, Spot { column: right, line }, size, point) {
      right -= 1
    }
  }

  (left, right)
}

inline fn is_nearer(rival: Spot, start: Spot, size: Size, point: Spot) -> Bool {
  distance(start, size, rival) < distance(start, size, point)
}

inline fn better(one: Spot?, other: Spot?, size: Size, point: Spot) -> Spot? {
  first = one else return other
  second = other else return one
  if rank(first, size, point) < rank(second, size, point) { first } else { second }
}

spec fn is_clear_on_side(sheet: Page, side: Side?, start: Spot, size: Size) -> Bool {
  sheet.has_room(start, size) and is_allowed(side, start, size)
}

// Returns the last start from `first` to `last` that's clear, and on the side if there is one.
inline fn search_left(
  sheet: Page,
  side: Side?,
  size: Size,
  line: Size,
  first: Size,
  last: Int,
) -> Spot? {
  proved require last + size <= sheet.width, line < sheet.height
  proved require if side is some(own) { last <= own.column() }
  claim if result is some(start) {
    start.line == line
      and first <= start.column <= last
      and is_clear_on_side(sheet, side, start, size)
  } else {
    every start: Spot {
      if start.line == line and first <= start.column <= last {
        not is_clear_on_side(sheet, side, start, size)
      }
    }
  }

  var column = min(last, sheet.usable_width(line) - size)
  while column >= first {
    if sheet.first_taken(line, column - 1, column + size + 1) is some(taken) {
      column = taken - size - 1
    } else if side is some(own) and not own.allows(Spot { column, line }, size) {
      // The starts that cover the point's column all have the same routes.
      column = min(column - 1, own.column() - size)
    } else {
      return Spot { column, line }
    }
  }

  none
}

// Returns the first start from `first` to `last` that's clear, and on the side if there is one.
inline fn search_right(
  sheet: Page,
  side: Side?,
  size: Size,
  line: Size,
  first: Int,
  last: Int,
) -> Spot? {
  proved require last + size <= sheet.width, line < sheet.height
  proved require if side is some(own) { own.column() < first + size }
  claim if result is some(start) {
    start.line == line
      and first <= start.column <= last
      and is_clear_on_side(sheet, side, start, size)
  } else {
    every start: Spot {
      if start.line == line and first <= start.column <= last {
        not is_clear_on_side(sheet, side, start, size)
      }
    }
  }

  var column = first
  limit = min(last, sheet.usable_width(line) - size)
  while column <= limit {
    if sheet.last_taken(line, column - 1, column + size + 1) is some(taken) {
      column = taken + 2
    } else if side is some(own) and not own.allows(Spot { column, line }, size) {
      column = max(column, own.column()) + 1
    } else {
      return Spot { column, line }
    }
  }

  none
}

// Lower is better: first the square of the distance, then how far off center the label is, and
// then its place in reading order.
inline fn rank(start: Spot, size: Size, point: Spot) -> (i128, Int, Int, Int) {
  last_column = start.column + size - 1
  off_center = (start.column + last_column - 2 * point.column).abs()
  (distance(start, size, point), off_center, start.line, start.column)
}
