// Finds clear space for a label.
import ./page { Page, Spot }

// How many cells across, and how many lines up or down, a label's nearest cell may be from its
// point.
pub type Reach = Int where 0 <= it <= 100

spec fn suits(sheet: Page, start: Spot, size: Size, point: Spot, reach: Reach) -> Bool {
  sheet.has_room(start, size)
    and start.line - reach <= point.line <= start.line + reach
    and start.column - reach <= point.column < start.column + size + reach
}

// Returns where a label of `size` cells should start, to be as near as it can to `point`.
pub fn find_spot(sheet: Page, size: Size, point: Spot, reach: Reach) -> Spot? {
  claim if result is some(start) {
    suits(sheet, start, size, point, reach)
  } else {
    every start: Spot { not suits(sheet, start, size, point, reach) }
  }

  var best: Spot? = none
  for line in max(point.line - reach, 0)..min(point.line + reach + 1, sheet.height) {
    first_column = max(point.column - reach - size + 1, 0)
    for column in first_column..min(point.column + reach, sheet.width - size) + 1 {
      invariant if best is some(held) {
        suits(sheet, held, size, point, reach)
      } else {
        every other: Spot {
          if other.line < line or (other.line == line and other.column < column) {
            not suits(sheet, other, size, point, reach)
          }
        }
      }

      start = Spot { column, line }
      if best is some(held) and rank(held, size, point) <= rank(start, size, point) { continue }
      if sheet.has_room(start, size) { best = start }
    }
  }

  best
}

// Lower is better: first the square of the distance, and then how far off center the label is.
fn rank(start: Spot, size: Size, point: Spot) -> (Int, Int) {
  last_column = start.column + size - 1
  across = max(max(start.column - point.column, point.column - last_column), 0)
  down = start.line - point.line
  (across * across + down * down, (start.column + last_column - 2 * point.column).abs())
}
