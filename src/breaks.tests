import ./cells { CellHeight }
import ./cuts { Axis }
import ./plain
import ./sketches { count_cuts, scatter, sketch }

fn ends(rows: Str, page_length: PageLength, min_fill: Percent) -> List<Int> {
  counts = count_cuts(sketch(rows), 3, 4)
  split(counts.columns, Rules { page_length, min_fill }).map(span => Int(span.end))
}

test "a drawing that fits has no break" { expect ends("####.###", 4, 1) == [4] }

test "a break moves back to a gap, but only as far as it's allowed" {
  expect ends("####.#######", 4, 50) == [2, 6]
  expect ends("####.#######", 4, 51) == [4, 6]
}

test "a tie goes to the fuller page" { expect ends("##.#.#.###", 4, 1) == [3, 5] }

type ShortPage = Int where 1 <= it <= 12

test "the spans cover the drawing, and no allowed break would cut fewer lines" (
  axis: Axis,
  cell_height: CellHeight,
  page_length: ShortPage,
  min_fill: Percent,
  seed: u32,
) {
  picture = scatter(41, 29, seed)
  dots = if axis is :x { 41 } else { 29 }
  cell_length = if axis is :x { 2 } else { cell_height }
  counts = count_cuts(picture, cell_height, 2)
  spans = split(counts.along(axis), Rules { page_length, min_fill })
  var next = 0
  for index, span in spans {
    expect span.start == next and 1 <= span.end - span.start <= page_length
    next = span.end
    if index == spans.size - 1 { break }

    expect 100 * (span.end - span.start) >= min_fill * page_length
    chosen = plain.lines_cut(picture, axis, span.end * cell_length, 2)
    for length in 1..=page_length {
      if 100 * length < min_fill * page_length { continue }
      expect chosen <= plain.lines_cut(picture, axis, (span.start + length) * cell_length, 2)
    }
  }

  expect (next - 1) * cell_length < dots <= next * cell_length
}
