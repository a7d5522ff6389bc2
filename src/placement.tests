import random
import ./breaks
import ./drawing { Drawing }
import ./plain
import ./points { Points }
import ./sketches { Label, grid_of, parse_labels, sketch, strokes }
import ./source { Source }

// The drawing has a dot for each cell of the page that isn't free.
fn spot_among(taken: Drawing, size: Size, point: Spot, reach: Reach) -> Spot? {
  var picture = Drawing.blank(2 * taken.width, 3 * taken.height)
  for y in 0..taken.height {
    for x in 0..taken.width {
      if taken.has_dot(x, y) { picture.raise(2 * x, 3 * y) }
    }
  }

  grid = grid_of(picture, 3)
  search(grid.page(0, taken.width, taken.height), size, point, reach, none, [])
}

fn at(column: Size, line: Size) -> Spot { Spot { column, line } }

test "in clear space a label is centered on its point, as far as the page allows" {
  expect spot_among(sketch("......."), 3, at(3, 0), 2) == at(2, 0)
  expect spot_among(sketch("......."), 3, at(0, 0), 0) == at(0, 0)
  expect spot_among(sketch("......."), 3, at(6, 0), 0) == at(4, 0)
  expect spot_among(sketch("......."), 8, at(3, 0), 9) is none
}

test "a label keeps a cell away from the drawing, and within reach of its point" {
  expect spot_among(sketch("...#...."), 3, at(3, 0), 2) == at(5, 0)
  expect spot_among(sketch("....#..."), 3, at(4, 0), 2) == at(0, 0)
  expect spot_among(sketch("....#...."), 3, at(4, 0), 1) is none
  expect spot_among(sketch("... .#. ... ..."), 3, at(1, 1), 2) == at(0, 3)
  expect spot_among(sketch("... ... .#. ..."), 3, at(1, 2), 2) == at(0, 0)
  expect spot_among(sketch("... ... .#. ... ..."), 3, at(1, 2), 1) is none
  expect spot_among(sketch("#. .."), 1, at(1, 1), 5) is none
}

test "a tie goes to the higher spot, and then to the one on the left" {
  expect spot_among(sketch("..... ..... ..#.. ..... ....."), 1, at(2, 2), 2) == at(2, 0)
  expect spot_among(sketch("..#.."), 1, at(2, 0), 2) == at(0, 0)
}

test "the search matches trying every spot" (seed: u32) {
  var rng = random.new(seed)
  (width, height) = (1 + rng.below([12, 40, 200][rng.below(3)]), 1 + rng.below(9))
  var taken = Drawing.blank(width, height), sheet = plain.Sheet { width, height }
  for _ in 0..rng.below(12) {
    (x, y) = (rng.below(width), rng.below(height))
    taken.raise(x, y)
    sheet.cells[(y, x)] = 1
  }

  (size, reach) = (1 + rng.below(1 + width / 2), rng.below(9))
  point = at(rng.below(width), rng.below(height))
  expect spot_among(taken, size, point, reach) == sheet.clear_spots(size, point, reach).first()
}

test "among lines and points, it matches trying both routes and each point for every spot" (
  seed: u32,
) {
  var rng = random.new(seed)
  (width, height, cell_height) = (1 + rng.below(60), 1 + rng.below(60), 3 + rng.below(2))
  picture = strokes(width, height, seed)
  grid = grid_of(picture, cell_height)
  packed = plain.pack(picture, cell_height)
  var sheet = plain.Sheet {
    width: packed[0].size + rng.below(5),
    height: packed.size + rng.below(5),
  }

  for line, cells in packed {
    for column, dots in cells {
      if dots != 0 { sheet.cells[(line, column)] = dots }
    }
  }

  named = List.filled_by(rng.below([1, 6, 60][rng.below(3)]), _ => {
    Label { line_number: 1, x: rng.below(width), y: rng.below(height), cells: [1] }
  })

  all = Points.of(parse_labels(named), width, height, cell_height)
  others = OnPage {
    all,
    across: breaks.Span { start: 0, end: packed[0].size },
    down: breaks.Span { start: 0, end: packed.size },
  }

  spots = named.map(label => at(label.x / 2, label.y / cell_height))
  Source.of(picture).with_band(0, packed.size * cell_height, 0, rows => {
    for _ in 0..10 {
      (x, y, size, reach) = (rng.below(width), rng.below(height), 1 + rng.below(6), rng.below(12))
      point = at(x / 2, y / cell_height)
      clear = sheet.clear_spots(size, point, reach)
      on_side = clear.filter(start => plain.is_on_side(picture, cell_height, (x, y), start, size))
      best = on_side.first_where(start => plain.has_no_nearer_point(start, size, point, spots))
      expected: Found = if best is some(start) {
        :spot(start)
      } else if clear.is_empty() {
        :no_room
      } else if on_side.is_empty() {
        :across_line
      } else {
        :nearer_to_another
      }

      side = Side { rows, height, cell_height, left: 0, top: 0, x, y }
      expect find_spot(grid.page(0, sheet.width, sheet.height), size, point, reach, side, others)
        == expected
    }
  })
}
