// Drawings for the other tests to use.
import random
import ./drawing { Drawing }

// Each word is a row, in which # is a dot.
pub fn sketch(text: Str) -> Drawing {
  rows = text.words().list()
  var picture = Drawing.blank(rows[0].size, rows.size)
  for y, row in rows {
    for x, mark in row.bytes {
      if mark == '#' { picture.raise(x, y) }
    }
  }

  picture
}

// Scatters dots at random. The seed also chooses how thickly, from almost blank to almost solid.
pub fn scatter(width: Size, height: Size, seed: u32) -> Drawing {
  var rng = random.new(seed), picture = Drawing.blank(width, height)
  percent = [1, 3, 10, 30, 50, 90][rng.below(6)]
  for y in 0..height {
    for x in 0..width {
      if rng.below(100) < percent { picture.raise(x, y) }
    }
  }

  picture
}
