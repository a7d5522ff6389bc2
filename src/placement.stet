// Finds clear space for a label.
import ./page { Page, Spot }

// How many cells across, and how many lines up or down, a label's nearest cell may be from its
// point.
pub type Reach = Int where 0 <= it <= 100

// Returns where a label of `size` cells should start, to be as near as it can to `point`.
pub fn find_spot(sheet: Page, size: Size, point: Spot, reach: Reach) -> Spot? {
  var best: Spot? = none
  for line in max(point.line - reach, 0)..min(point.line + reach + 1, sheet.height) {
    first_column = max(point.column - reach - size + 1, 0)
    for column in first_column..min(point.column + reach, sheet.width - size) + 1 {
      start = Spot { column, line }
      if best is some(held) and rank(held, size, point) <= rank(start, size, point) { continue }
      if sheet.has_room(start, size) { best = start }
    }
  }

  best
}

// Lower is better: first the square of the distance, and then how far off center the label is.
fn rank(start: Spot, size: Size, point: Spot) -> (Int, Int) {
  last_column = start.column + size - 1
  across = max(max(start.column - point.column, point.column - last_column), 0)
  down = start.line - point.line
  (across * across + down * down, (start.column + last_column - 2 * point.column).abs())
}
