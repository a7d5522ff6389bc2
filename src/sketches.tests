// Drawings, labels and paper for the other tests to use.
import random
import ./breaks { PageLength, Percent, Span }
import ./cells { CellHeight }
import ./chart { Chart, Settings }
import ./cuts { Counts, LineWidth }
import ./drawing { Drawing }
import ./labels { Labels }
import ./page { Grid }
import ./placement { Reach }
import ./source { Source }
import ./survey { BandHeight }

pub type ShortPage = Int where 1 <= it <= 16

// The defaults are the command's.
pub fn on_paper(
  page_width: PageLength,
  page_height: PageLength,
  cell_height: CellHeight = 3,
  min_fill: Percent = 75,
  reach: Reach = 4,
  with_numbers: Bool = false,
) -> Settings {
  Settings { page_width, page_height, cell_height, min_fill, reach, with_numbers }
}

// Each word is a row, in which # is a dot.
pub fn sketch(text: Str) -> Drawing {
  rows = text.words().list()
  var picture = Drawing.blank(rows[0].size, rows.size)
  for y, row in rows {
    for x, mark in row.bytes {
      if mark == '#' { picture.raise(x, y) }
    }
  }

  picture
}

// Scatters dots at random. The seed also chooses how thickly, from almost blank to almost solid.
pub fn scatter(width: Size, height: Size, seed: u32) -> Drawing {
  var rng = random.new(seed), picture = Drawing.blank(width, height)
  percent = [1, 3, 10, 30, 50, 90][rng.below(6)]
  for y in 0..height {
    for x in 0..width {
      if rng.below(100) < percent { picture.raise(x, y) }
    }
  }

  picture
}

// Draws a few lines as a chart has them: level, upright or slanted, and one to three dots thick.
pub fn strokes(width: Size, height: Size, seed: u32) -> Drawing {
  var rng = random.new(seed), picture = Drawing.blank(width, height)
  for _ in 0..2 + rng.below(6) {
    (left, top, thickness) = (rng.below(width), rng.below(height), 1 + rng.below(3))
    across = if rng.below(4) == 0 { 0 } else { rng.below(width) - left }
    down = if rng.below(4) == 0 { 0 } else { rng.below(height) - top }
    steps = max(max(across.abs(), down.abs()), 1)
    for step in 0..=steps {
      for nib in 0..thickness * thickness {
        x = left + across * step / steps + nib % thickness
        y = top + down * step / steps + nib / thickness
        if picture.contains(x, y) { picture.raise(x, y) }
      }
    }
  }

  picture
}

pub fn count_cuts(
  picture: Drawing,
  cell_height: CellHeight,
  line_width: LineWidth,
  band_height: BandHeight = 16,
) -> Counts {
  survey.run(
    Source.of(picture),
    survey.Rules { cell_height, line_width, gap: 1 },
    band_height,
  ).counts
}

// Makes the chart as the command does, with its default line width.
pub fn chart_of(picture: Drawing, wanted: Labels, settings: Settings) -> Chart {
  Chart.new(Source.of(picture), count_cuts(picture, settings.cell_height, 4), wanted, settings)
}

// Packs the whole drawing.
pub fn grid_of(picture: Drawing, cell_height: CellHeight) -> Grid {
  across = Span { start: 0, end: picture.width.ceil_div(2) }
  down = Span { start: 0, end: picture.height.ceil_div(cell_height) }
  var grid = Grid.new()
  Source.of(picture).with_band(
    0,
    down.end * cell_height,
    0,
    rows => grid.fill(rows, cell_height, across, down, down),
  )
  grid
}

// A space is a blank cell.
pub fn cells_of(text: Str) -> List<u8> {
  text.char_list().map(char => if char == ' ' { 0 } else { u8(Int(char) - 0x2800) })
}

pub type LabelCells = List<u8> where it.size >= 1
pub data Label { line_number: Int, x: Int, y: Int, cells: LabelCells }

pub fn Label.line(self) -> Text { "{@x} {@y} {@text()}\n" }

// Drops the blank cells at its ends.
pub fn Label.trimmed(self) -> Label {
  first = @cells.find_where(dots => dots != 0) else panic("a label has dots")
  last = @cells.find_last_where(dots => dots != 0) else panic("a label has dots")
  Label { ..self, cells: @cells[first..last + 1] }
}

pub fn Label.text(self) -> Text {
  var text = ""
  for dots in @cells {
    text.push_char(Char.of(0x2800 + u32(dots)) else panic("not a character"))
  }

  text
}

pub fn parse_labels(wanted: [Label]) -> Labels {
  var parsed = Labels.new()
  _ = parsed.add_lines(wanted.map(label => label.line()).join(""), 0, true)
  parsed
}

pub fn random_labels(width: Size, height: Size, seed: u32) -> List<Label> {
  var rng = random.new(seed), wanted = List<Label>()
  for line_number in 1..=8 {
    var text: List<u8> = [63]
    for _ in 0..rng.below(5) { text.push(u8(rng.below(64))) }
    wanted.push(Label {
      line_number,
      x: rng.below(width + 1),
      y: rng.below(height + 1),
      cells: text,
    })
  }

  wanted
}

// Labels of a few short words, so that some have the same text, and some have a key as a word.
pub fn wordy_labels(width: Size, height: Size, seed: u32) -> List<Label> {
  words = ["⠅⠁", "⠅⠉", "⠁", "⠃⠁⠗", "⠠⠅⠃⠲"]
  var rng = random.new(seed), wanted = List<Label>()
  texts =
    List.filled_by(8, _ => List.filled_by(1 + rng.below(5), _ => words[rng.below(words.size)]))
  for line_number in 1..=16 {
    text = texts[rng.below(texts.size)].join(" ".repeat(1 + rng.below(2)))
    cells = cells_of("{" ".repeat(rng.below(2))}{text}{" ".repeat(rng.below(2))}")
    wanted.push(Label { line_number, x: rng.below(width + 1), y: rng.below(height + 1), cells })
  }

  wanted
}

// The spare bits at the end of each row are set, as the format allows.
pub fn raw_file(picture: Drawing, comment: Str = "") -> List<u8> {
  var file = concat(["P4 {comment}{picture.width} {picture.height}\n"])
  for y in 0..picture.height {
    for x in 0..picture.width.round_up(8) {
      if x % 8 == 0 { file.push(0) }
      if x >= picture.width or picture.has_dot(x, y) { file[file.size - 1] += u8(0x80 >> (x % 8)) }
    }
  }

  file
}
