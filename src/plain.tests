// The plain versions of the tuned code, a dot or a cell at a time, for the tests to compare with.
import ./braille { Encoding }
import ./chart { Chart, Reason, Unplaced }
import ./cuts { Axis, LineWidth }
import ./drawing { Drawing }
import ./numbers
import ./page { Spot }
import ./regions { Region }
import ./sketches { Label, cells_of }
import ./crowding

// Counts for a cut just before the column or row of dots at `position`.
pub fn lines_cut(picture: Drawing, axis: Axis, position: Int, line_width: LineWidth) -> Int {
  length = if axis is :x { picture.height } else { picture.width }
  var lines = 0, contact = 0, had_before = false, had_after = false
  for along in 0..length {
    (before, after) = match axis {
      :x => (picture.has_dot(position - 1, along), picture.has_dot(position, along))
      :y => (picture.has_dot(along, position - 1), picture.has_dot(along, position))
    }

    if before and after {
      if contact % line_width == 0 { lines += 1 }
      contact += 1
    } else {
      changes_side = before != after and had_before == after and had_after == before
      if changes_side { lines += 1 }
      contact = 0
    }

    (had_before, had_after) = (before, after)
  }

  lines
}

// Sets one dot at a time, by its number in braille. Dot n is bit n - 1.
pub fn pack(picture: Drawing, cell_height: Int) -> List<List<u8>> {
  dot_numbers = [[1, 2, 3, 7], [4, 5, 6, 8]]
  blank_line = List.filled((picture.width + 1) / 2, u8(0))
  var lines = List.filled((picture.height + cell_height - 1) / cell_height, blank_line)
  for y in 0..picture.height {
    for x in 0..picture.width {
      if picture.has_dot(x, y) {
        lines[y / cell_height][x / 2] += u8(1 << (dot_numbers[x % 2][y % cell_height] - 1))
      }
    }
  }

  lines
}

// The cells of one sheet that aren't free, by their line and column.
pub data Sheet { width: Int, height: Int, cells: Map<(Int, Int), u8> = Map() }

// Tries every spot within reach, in reading order, and returns the clear ones from the best on.
pub fn Sheet.clear_spots(self, size: Size, point: Spot, reach: Int) -> List<Spot> {
  var clear = List<Spot>()
  for line in max(point.line - reach, 0)..min(point.line + reach + 1, @height) {
    for column in max(point.column - reach - size + 1, 0)..=min(
      point.column + reach,
      @width - size,
    ) {
      is_clear = every y in line - 1..line + 2 {
        every x in column - 1..column + size + 1 { not @cells.has((y, x)) }
      }

      if is_clear { clear.push(Spot { column, line }) }
    }
  }

  clear.sorted_by(start => {
    (to_nearest_cell(point, start, size), (2 * start.column + size - 1 - 2 * point.column).abs())
  })
}

// Cells across squared, plus lines up or down squared.
fn to_nearest_cell(point: Spot, start: Spot, size: Size) -> Int {
  across = List.filled_by(size, offset => (start.column + offset - point.column).abs()).min()
    else panic("a label has cells")
  across.pow(2) + (start.line - point.line).pow(2)
}

// Whether none of the points is nearer to a spot than `own` is.
pub fn has_no_nearer_point(start: Spot, size: Size, own: Spot, points: [Spot]) -> Bool {
  points.all(other => to_nearest_cell(other, start, size) >= to_nearest_cell(own, start, size))
}

// `start` counts cells from the corner of the whole drawing.
pub fn is_on_side(picture: Drawing, cell_height: Int, point: Dot, start: Spot, size: Size) -> Bool {
  covered = List.filled_by(2 * size * cell_height, at => {
    (2 * start.column + at / cell_height, cell_height * start.line + at % cell_height)
  })

  nearest = covered.min_by(((x, y)) => (x - point.0).pow(2) + (y - point.1).pow(2))
    else panic("a label has cells")
  [(nearest.0, point.1), (point.0, nearest.1)].any(corner => {
    route = [point] + steps(point, corner) + steps(corner, nearest)
    felt = route.map(((x, y)) => picture.has_dot(x, y))
    not any at in 1..felt.size { not felt[at - 1] and felt[at] }
  })
}

// Returns the pixels after `start` on the straight way to `end`.
fn steps(start: Dot, end: Dot) -> List<Dot> {
  (across, down) = ((end.0 - start.0).sign(), (end.1 - start.1).sign())
  List.filled_by(
    distance(start, end),
    at => (start.0 + (at + 1) * across, start.1 + (at + 1) * down),
  )
}

fn Sheet.write(self, encoding: Encoding, edit output: List<u8>) {
  var lines: List<List<u8>> = [[]]
  for (line, column), dots in @cells {
    if dots == 0 { continue }
    lines.grow_to(line + 1, [])
    lines[line].grow_to(column + 1, 0)
    lines[line][column] = dots
  }

  for line in lines {
    for dots in line { encoding.write(dots, edit output) }
    output.extend(encoding.line_end)
  }

  output.push(0x0c)
}

// Returns a sheet for each page of the chart, with the drawing's cells.
fn sheets_of(picture: Drawing, laid_out: Chart) -> List<Sheet> {
  Chart { settings, columns, rows, .. } = laid_out
  lines = pack(picture, settings.cell_height)
  var sheets = List<Sheet>()
  for down in rows {
    for across in columns {
      var sheet = Sheet {
        width: if across == columns.last() {
          settings.page_width
        } else {
          across.end - across.start
        },
        height: if down == rows.last() { settings.page_height } else { down.end - down.start },
      }

      for line, cells in lines[down.start..down.end] {
        for column, dots in cells[across.start..across.end] {
          if dots != 0 { sheet.cells[(line, column)] = dots }
        }
      }

      sheets.push(sheet)
    }
  }

  sheets
}

// Puts a page's number on its sheet, if there's room. On a key page it needs a blank cell before
// it.
fn Sheet.add_number(
  edit self,
  number: Int,
  settings: chart.Settings,
  is_key_page: Bool = false,
) -> numbers.Outcome {
  digits = cells_of("⠚⠁⠃⠉⠙⠑⠋⠛⠓⠊")
  cells = cells_of("⠼") + "{number}".bytes.map(digit => digits[digit - '0'])
  (line, column) = (settings.page_height - 1, settings.page_width - cells.size)
  if column < 0 { return :left_out(:too_wide) }
  if @cells.keys().any(((y, x)) => y == line and x >= column - Int(is_key_page)) {
    // Its cells aren't free, even those that stay blank.
    for at in column..settings.page_width { _ = @cells.get_or_insert((line, at), 0) }
    return :left_out(if is_key_page { :on_entry } else { :on_drawing })
  }

  @put(line, column, cells)
  :written
}

// Puts a label on its sheet, and returns that sheet's index and the spot. Fails with the reason.
fn place(
  picture: Drawing,
  laid_out: Chart,
  wanted: [Label],
  label: Label,
  edit sheets: List<Sheet>,
) -> (Size, Spot) fails Reason {
  Label { x, y, cells, .. } = label
  if not picture.contains(x, y) { fail :outside }
  (index, point) = laid_out.locate(x, y)
  edit sheet = sheets[index]
  if cells.size > sheet.width { fail :too_wide }

  chart.Settings { cell_height, reach, .. } = laid_out.settings
  (left, top) = (x / 2 - point.column, y / cell_height - point.line)
  clear = sheet.clear_spots(cells.size, point, reach)
  if clear.is_empty() { fail :no_room }
  on_side = clear.filter(start => {
    in_drawing = Spot { column: left + start.column, line: top + start.line }
    is_on_side(picture, cell_height, (x, y), in_drawing, cells.size)
  })

  if on_side.is_empty() { fail :across_line }
  on_page = wanted
    .filter(other => picture.contains(other.x, other.y))
    .map(other => laid_out.locate(other.x, other.y))
    .filter_map(((other_index, spot)) => if other_index == index { spot } else { none })
  best = on_side.first_where(start => has_no_nearer_point(start, cells.size, point, on_page))
    else fail :nearer_to_another
  sheet.put(best.line, best.column, cells)
  (index, best)
}

fn Sheet.put(edit self, line: Int, column: Int, cells: [u8]) {
  for offset, dots in cells { @cells[(line, column + offset)] = dots }
}

pub data Keyed { label: Size, page: Size, start: Spot, key: List<u8> = [] }

// The text of all the pages, and the labels that aren't on them in full.
pub data Embossed {
  text: List<u8>,
  unplaced: List<Unplaced>,
  keyed: List<Keyed>,
  key_page_count: Size,
  numbering: List<numbers.Outcome>,
}

pub fn emboss(
  picture: Drawing,
  laid_out: Chart,
  in_file: [Label],
  encoding: Encoding,
  with_keys: Bool = false,
) -> Embossed {
  wanted = in_file.map(label => label.trimmed())
  var sheets = sheets_of(picture, laid_out), unplaced = List<Unplaced>(), text = List<u8>()
  var numbering = List<numbers.Outcome>()
  if laid_out.settings.with_numbers {
    for index, edit sheet in sheets {
      numbering.push(sheet.add_number(index + 1, laid_out.settings))
    }
  }

  for label, whole in wanted {
    _ = place(picture, laid_out, wanted, whole, edit sheets) catch reason {
      unplaced.push(Unplaced { label, reason })
    }
  }

  drawing_page_count = sheets.size
  keyed = if with_keys {
    add_keys(picture, laid_out, wanted, edit sheets, edit unplaced)
  } else {
    []
  }

  if laid_out.settings.with_numbers {
    for index in drawing_page_count..sheets.size {
      numbering.push(sheets[index].add_number(index + 1, laid_out.settings, is_key_page: true))
    }
  }

  for sheet in sheets { sheet.write(encoding, edit text) }
  Embossed { text, unplaced, keyed, key_page_count: sheets.size - drawing_page_count, numbering }
}

// Adds the keys to the sheets, and the key pages after them.
fn add_keys(
  picture: Drawing,
  laid_out: Chart,
  wanted: [Label],
  edit sheets: List<Sheet>,
  edit unplaced: List<Unplaced>,
) -> List<Keyed> {
  chart.Settings { page_width: width, page_height: height, .. } = laid_out.settings
  texts = wanted.map(label => words_of(label.cells))
  trying = unplaced.filter(entry => entry.reason != :outside).map(entry => texts[entry.label])
  keys = free_keys(texts.flat_map(words => words), Set.of(trying).size)
  var keyed = List<Keyed>()
  for edit entry in unplaced {
    if entry.reason == :outside { continue }
    lines = entry_lines(keys[0], texts[entry.label], width)
    if lines.size >= height or lines.any(line => line.size > width) {
      entry.reason = :too_long
      continue
    }

    stand_in = Label { ..wanted[entry.label], cells: keys[0] }
    (index, start) = place(picture, laid_out, wanted, stand_in, edit sheets) catch reason {
      entry.reason = reason
      continue
    }

    keyed.push(Keyed { label: entry.label, page: index, start })
  }

  unplaced.retain(entry => keyed.all(one => one.label != entry.label))
  keyed.sort_by(one => (one.page, one.start.line, one.start.column))
  var seen = List<Words>(), next_line: Int = height
  for edit one in keyed {
    _ = seen.push_unique(texts[one.label])
    one.key = keys[seen.find(texts[one.label]) else panic("it was just added")]
    sheets[one.page].put(one.start.line, one.start.column, one.key)
  }

  for number, words in seen {
    lines = entry_lines(keys[number], words, width)
    number_width = "#{sheets.size}".size
    needs_own_line = laid_out.settings.with_numbers
      and number_width <= width < lines[lines.size - 1].size + 1 + number_width
    if next_line + lines.size + Int(needs_own_line) > height {
      sheets.push(Sheet { width, height })
      sheets[sheets.size - 1].put(0, 0, cells_of("⠠⠅⠑⠽"))
      next_line = 1
    }

    for down, cells in lines { sheets[sheets.size - 1].put(next_line + down, 0, cells) }
    next_line += lines.size
  }

  keyed.sorted_by(one => one.label)
}

type Words = List<List<u8>>

fn words_of(cells: [u8]) -> Words {
  cells.chunks_by(dots => dots == 0).filter(run => run[0] != 0).map(run => copy run)
}

// Returns all the keys that aren't skipped, of the first length that has enough.
fn free_keys(skipped: Words, needed: Int) -> Words {
  (early, late) = (cells_of("⠁⠃⠉⠙⠑⠋⠛⠓⠊⠚"), cells_of("⠅⠇⠍⠝⠕⠏⠟⠗⠎⠞⠥⠧⠺⠭⠽⠵"))
  var keys = late.map(letter => [letter].list())
  loop {
    keys = keys.flat_map(start => (early + late).map(letter => start + [letter]))
    free = keys.filter(key => not skipped.has(key))
    if free.size >= needed { return free }
  }
}

// A word that's too wide gets a line that's too wide.
fn entry_lines(key: [u8], words: Words, width: Int) -> List<List<u8>> {
  var lines = List<List<u8>>(), start = 0
  while start < words.size {
    margin = if start == 0 { key + [0] } else { List.filled(key.size + 1, u8(0)) }
    var end = words.size
    while end > start + 1 and margin.size + words[start..end].join([0]).size > width { end -= 1 }
    lines.push(margin + words[start..end].join([0]))
    start = end
  }

  lines
}

pub type Dot = (Int, Int)

fn distance(a: Dot, b: Dot) -> Int { max((a.0 - b.0).abs(), (a.1 - b.1).abs()) }

// Returns them in reading order.
pub fn dots_near(picture: Drawing, center: Dot, radius: Int) -> List<Dot> {
  var dots = List<Dot>()
  for y in center.1 - radius..=center.1 + radius {
    for x in center.0 - radius..=center.0 + radius {
      if picture.has_dot(x, y) { dots.push((x, y)) }
    }
  }

  dots
}

pub fn all_dots(picture: Drawing) -> List<Dot> {
  List
    .filled_by(picture.width * picture.height, at => (at % picture.width, at / picture.width))
    .filter(((x, y)) => picture.has_dot(x, y))
}

pub const anywhere = Int.max_value()

// Returns the dots that `start` leads to, without going further from it than `radius`.
pub fn reachable(picture: Drawing, start: Dot, hop: Int, radius: Int) -> Set<Dot> {
  var found = Set.of([start]), waiting: List<Dot> = [start]
  while waiting.pop() is some(dot) {
    for next in dots_near(picture, dot, hop) {
      if found.has(next) or distance(start, next) > radius { continue }
      found.add(next)
      waiting.push(next)
    }
  }

  found
}

pub fn find_crowded(picture: Drawing, gap: crowding.Gap) -> List<Region> {
  var crowded = Drawing.blank(picture.width, picture.height)
  for (x, y) in all_dots(picture) {
    if [(x - 1, y), (x + 1, y), (x, y - 1), (x, y + 1)].all(dot => picture.has_dot(dot.0, dot.1)) {
      continue
    }

    for narrower in 1..=gap {
      joined = reachable(picture, (x, y), 1, 2 * narrower)
      if dots_near(picture, (x, y), narrower).any(dot => not joined.has(dot)) {
        crowded.raise(x, y)
        break
      }
    }
  }

  var regions = List<Region>(), seen = Set<Dot>()
  for first in all_dots(crowded) {
    if seen.has(first) { continue }
    group = reachable(crowded, first, gap, anywhere)
    seen.add_all(group)
    (xs, ys) = (group.map(dot => dot.0).sorted(), group.map(dot => dot.1).sorted())
    last = group.size - 1
    regions.push(Region {
      left: xs[0],
      top: ys[0],
      right: xs[last],
      bottom: ys[last],
      first_x: first.0,
    })
  }

  regions
}

// Returns where each page starts along one axis, given the lines that each break would cut.
pub fn page_starts(counts: [Int], page_length: Int, min_fill: Int) -> List<Int> {
  var starts: List<Int> = [0], start = 0
  while start + page_length < counts.size {
    longest_first = List.filled_by(page_length, shorter => page_length - shorter)
    allowed = longest_first.filter(length => 100 * length >= min_fill * page_length)
    start += allowed.min_by(length => counts[start + length]) else panic("a full page is allowed")
    starts.push(start)
  }

  starts
}
