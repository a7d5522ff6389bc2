// Finds clear space for a label.
import cpu/simd512
import ./page { Page, Spot }

// How many cells across, and how many lines up or down, a label's nearest cell may be from its
// point.
pub type Reach = Int where 0 <= it <= 100

pub spec fn suits(sheet: Page, start: Spot, size: Size, point: Spot, reach: Reach) -> Bool {
  sheet.has_room(start, size)
    and start.line - reach <= point.line <= start.line + reach
    and start.column - reach <= point.column < start.column + size + reach
}

// Returns where a label of `size` cells should start, to be as near as it can to `point`.
pub simd fn find_spot(sheet: Page, size: Size, point: Spot, reach: Reach) -> Spot? {
  claim if result is some(start) {
    suits(sheet, start, size, point, reach)
  } else {
    every start: Spot { not suits(sheet, start, size, point, reach) }
  }

  simd512.enable()
  first = max(point.column - reach - size + 1, 0)
  last = min(point.column + reach, sheet.width - size)
  if first > last { return none }

  // The rank only grows on either side of the centered start, and with the distance up or down.
  centered = (point.column - size / 2).clamp(first, last)
  var best: Spot? = none
  for step in 0..2 * reach + 1 {
    // The lines are tried in turn above and below the point, going outward.
    invariant if best is some(held) {
      suits(sheet, held, size, point, reach)
    } else {
      every other: Spot {
        if -step <= 2 * (other.line - point.line) < step {
          not suits(sheet, other, size, point, reach)
        }
      }
    }

    down = if step % 2 == 0 { step / 2 } else { -(step + 1) / 2 }
    if best is some(held) and rank(held, size, point).0 < down * down { break }
    line = point.line + down
    if not 0 <= line < sheet.height { continue }
    best = better(best, search_left(sheet, size, line, first, centered), size, point)
    best = better(best, search_right(sheet, size, line, centered + 1, last), size, point)
  }

  best
}

inline fn better(one: Spot?, other: Spot?, size: Size, point: Spot) -> Spot? {
  held = one else return other
  rival = other else return one
  if rank(held, size, point) < rank(rival, size, point) { held } else { rival }
}

// Returns the last start from `first` to `last` that has room.
inline fn search_left(sheet: Page, size: Size, line: Size, first: Size, last: Int) -> Spot? {
  proved require last + size <= sheet.width, line < sheet.height
  claim if result is some(start) {
    start.line == line and first <= start.column <= last and sheet.has_room(start, size)
  } else {
    every start: Spot {
      if start.line == line and first <= start.column <= last { not sheet.has_room(start, size) }
    }
  }

  var column = last
  while column >= first {
    taken = sheet.first_taken(line, column - 1, column + size + 1) else return Spot { column, line }
    column = taken - size - 1
  }

  none
}

// Returns the first start from `first` to `last` that has room.
inline fn search_right(sheet: Page, size: Size, line: Size, first: Int, last: Int) -> Spot? {
  proved require last + size <= sheet.width, line < sheet.height
  claim if result is some(start) {
    start.line == line and first <= start.column <= last and sheet.has_room(start, size)
  } else {
    every start: Spot {
      if start.line == line and first <= start.column <= last { not sheet.has_room(start, size) }
    }
  }

  var column = first
  while column <= last {
    taken = sheet.last_taken(line, column - 1, column + size + 1) else return Spot { column, line }
    column = taken + 2
  }

  none
}

// Lower is better: first the square of the distance, then how far off center the label is, and
// then its place in reading order.
inline fn rank(start: Spot, size: Size, point: Spot) -> (Int, Int, Int, Int) {
  last_column = start.column + size - 1
  across = max(max(start.column - point.column, point.column - last_column), 0)
  down = start.line - point.line
  off_center = (start.column + last_column - 2 * point.column).abs()
  (across * across + down * down, off_center, start.line, start.column)
}
