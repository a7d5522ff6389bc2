import ./sketches { scatter, sketch }

fn between_rows(rows: Str) -> Int { lines_cut(sketch(rows), :y, 1, 4) }

test "thin, thick and slanted lines each count once" {
  expect between_rows(each(".#. .#.", "#### ####", "#. .#", ".# #.", "###... ...###")) == 1
  expect between_rows("#.##..# #..##.#") == 3
}

test "a line that stops at the cut, or runs beside it, isn't cut" {
  expect between_rows(each("#.. ..#", "###### ......")) == 0
}

test "a grid line beside the cut doesn't hide the lines that cross it" {
  expect between_rows("####### .#.#.#.") == 3
}

test "a long contact counts as several lines" {
  expect between_rows("##### #####") == 2
  expect between_rows("######### #########") == 3
}

// Returns the first and last position of each run of dots.
fn runs(dots: [Bool]) -> List<(Int, Int)> {
  var found = List<(Int, Int)>()
  for at, is_dot in dots {
    if not is_dot { continue }
    if at > 0 and dots[at - 1] { found[found.size - 1].1 = at } else { found.push((at, at)) }
  }

  found
}

fn plain_count(before: [Bool], after: [Bool], line_width: LineWidth) -> Int {
  var lines = 0
  for (first, last) in runs(before) {
    for (other_first, other_last) in runs(after) {
      overlap = min(last, other_last) - max(first, other_first) + 1
      if overlap >= 0 { lines += max(overlap, 1).ceil_div(line_width) }
    }
  }

  lines
}

test "the count matches pairing up every two runs" (seed: u32, line_width: LineWidth) {
  picture = scatter(19, 23, seed)
  for at in 0..=23 {
    left = List.filled_by(23, y => picture.has_dot(at - 1, y))
    right = List.filled_by(23, y => picture.has_dot(at, y))
    expect lines_cut(picture, :x, at, line_width) == plain_count(left, right, line_width)

    above = List.filled_by(19, x => picture.has_dot(x, at - 1))
    below = List.filled_by(19, x => picture.has_dot(x, at))
    expect lines_cut(picture, :y, at, line_width) == plain_count(above, below, line_width)
  }
}
