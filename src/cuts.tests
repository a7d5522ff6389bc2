import ./drawing { Drawing }
import ./plain { lines_cut }
import ./sketches { count_cuts, scatter, sketch, strokes }
import ./survey { BandHeight }

// Two blank rows on top bring the cut to the end of the first line of cells.
fn between_rows(rows: Str) -> Int {
  blank = ".".repeat(rows.size / 2)
  count_cuts(sketch("{blank} {blank} {rows}"), 3, 4).lines[1]
}

test "thin, thick and slanted lines each count once" {
  expect between_rows(each(".#. .#.", "#### ####", "#. .#", ".# #.", "###... ...###")) == 1
  expect between_rows("#.##..# #..##.#") == 3
}

test "a line that stops at the cut, or runs beside it, isn't cut" {
  expect between_rows(each("#.. ..#", "###### ......")) == 0
}

test "a grid line beside the cut doesn't hide the lines that cross it" {
  expect between_rows("####### .#.#.#.") == 3
}

test "a long contact counts as several lines" {
  expect between_rows("##### #####") == 2
  expect between_rows("######### #########") == 3
}

// Returns the first and last position of each run of dots.
fn runs(dots: [Bool]) -> List<(Int, Int)> {
  var found = List<(Int, Int)>()
  for at, is_dot in dots {
    if not is_dot { continue }
    if at > 0 and dots[at - 1] { found[found.size - 1].1 = at } else { found.push((at, at)) }
  }

  found
}

fn plain_count(before: [Bool], after: [Bool], line_width: LineWidth) -> Int {
  var lines = 0
  for (first, last) in runs(before) {
    for (other_first, other_last) in runs(after) {
      overlap = min(last, other_last) - max(first, other_first) + 1
      if overlap >= 0 { lines += max(overlap, 1).ceil_div(line_width) }
    }
  }

  lines
}

test "the plain count matches pairing up every two runs" (seed: u32, line_width: LineWidth) {
  picture = scatter(19, 23, seed)
  for at in 0..=23 {
    left = List.filled_by(23, y => picture.has_dot(at - 1, y))
    right = List.filled_by(23, y => picture.has_dot(at, y))
    expect lines_cut(picture, :x, at, line_width) == plain_count(left, right, line_width)

    above = List.filled_by(19, x => picture.has_dot(x, at - 1))
    below = List.filled_by(19, x => picture.has_dot(x, at))
    expect lines_cut(picture, :y, at, line_width) == plain_count(above, below, line_width)
  }
}

fn expect_plain_counts(
  picture: Drawing,
  cell_height: CellHeight,
  line_width: LineWidth,
  band_height: BandHeight,
) {
  (across, down) = (picture.width.ceil_div(2), picture.height.ceil_div(cell_height))
  expect count_cuts(picture, cell_height, line_width, band_height) == Counts {
    columns: List.filled_by(across, column => lines_cut(picture, :x, 2 * column, line_width)),
    lines: List.filled_by(down, line => lines_cut(picture, :y, cell_height * line, line_width)),
  }
}

type Thin = Int where 1 <= it <= 9
type ShortBand = Int where 1 <= it <= 20

test "the vector code matches the plain count" (
  cell_height: CellHeight,
  thin: Thin,
  any_width: LineWidth?,
  band_height: ShortBand,
  seed: u32,
) {
  line_width = any_width else thin
  expect_plain_counts(scatter(1 + seed % 140, 23, seed), cell_height, line_width, band_height)
  expect_plain_counts(strokes(139, 31, seed), cell_height, line_width, band_height)
}

test "it also matches at the edges of a vector" {
  expect_plain_counts(scatter(each(511, 512, 513, 4096, 4200), 7, u32(each(0..6))), 3, 2, 3)
}

test "a contact may run through many words and bands" {
  (width, height) = each((4300, 4), (4, 700))
  solid = Drawing.from_bits(width, height, List.filled(width.ceil_div(8) * height, u8(0xff)))
  expect_plain_counts(solid, 3, each(1, 3, 7, 64, 65, 255, 256, 300, Int.max_value()), max_rows)
}
