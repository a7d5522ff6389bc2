// The pages that explain the keys, and follow the drawing's.
import ./braille { Encoding }
import ./chart { Settings }
import ./keys { Key }
import ./labels { Word }
import ./numbers
import ./page { Grid, Output, Spot }

const heading: List<u8> = [0x20, 0x05, 0x11, 0x3d]  // ⠠⠅⠑⠽

// A key and the words that it stands for, and the lines of cells that show them.
pub type Entry {
  pub readonly key: Key,
  pub readonly words: List<Word>,
  pub readonly lines: List<List<u8>>,
}
  claim @lines.size >= 1, shows_words(@lines, @key, @words)

// Whether the first line starts with the key, the others with as many blanks, and the rest is all
// the words in order, each after a blank cell. No line starts in the middle of a word.
spec fn shows_words(lines: [List<u8>], key: [u8], words: [Word]) -> Bool {
  (every index, line in lines {
    has_margin(line, key, index) and (line.get(key.size) else 0) == 0
  }) and after_margin(lines, key.size) == spaced(words)
}

spec fn has_margin(line: [u8], key: [u8], index: Int) -> Bool {
  line.size >= key.size and every column, dots in key {
    line[column] == if index == 0 { dots } else { 0 }
  }
}

spec fn after_margin(lines: [List<u8>], width: Int) -> [u8] {
  lines.flat_map(line => line[width.clamp(0, line.size)..])
}

spec fn spaced(words: [Word]) -> [u8] { words.flat_map(word => [u8(0)] + word) }

pub spec fn Entry.fits(self, settings: Settings) -> Bool {
  heading.size <= settings.page_width
    and @lines.size < settings.page_height
    and every line in @lines { line.size <= settings.page_width }
}

// Returns none if it wouldn't fit under the heading of an empty page.
pub fn Entry.new(take key: Key, take words: List<Word>, settings: Settings) -> Entry? {
  claim if result is some(entry) {
    entry.key == old key and entry.words == old words and entry.fits(settings)
  }

  if max(heading.size, key.size) > settings.page_width { return none }
  var lines = List<List<u8>>(), line = copy key
  for word in words {
    if key.size + 1 + word.size > settings.page_width { return none }
    if line.size + 1 + word.size > settings.page_width {
      lines.push(line)
      line = List.filled(key.size, u8(0))
    }

    line.push(0)
    line.extend(word)
  }

  lines.push(line)
  if 1 + lines.size > settings.page_height { return none }
  Entry { key, words, lines }
}

// The index counts the drawing's pages too.
pub data KeyPage { index: Size, entries: List<Entry> }

pub spec fn all_entries(pages: [KeyPage]) -> [Entry] { pages.flat_map(one => one.entries) }

pub spec fn KeyPage.lines(self) -> List<List<u8>> {
  [heading] + @entries.flat_map(entry => entry.lines)
}

pub spec fn fit_paper(lines: [List<u8>], settings: Settings) -> Bool {
  1 <= lines.size <= settings.page_height
    and every line in lines { line.size <= settings.page_width }
}

// An entry starts a new page if the rest of the last can't hold it and the page's number. `first`
// is the index of the first key page.
pub fn lay_out(entries: [Entry], first: Size, settings: Settings) -> List<KeyPage> {
  proved require every entry in entries { entry.fits(settings) }
  claim all_entries(result) == entries, every i, one in result { one.index == first + i }
  claim every one in result { one.entries.size >= 1 and fit_paper(one.lines(), settings) }

  var pages = List<KeyPage>(), lines_left = 0
  for done, entry in entries {
    invariant all_entries(pages) == entries[..done]
    invariant every one in pages { one.entries.size >= 1 and fit_paper(one.lines(), settings) }
    invariant lines_left
      == if pages.last() is some(last) { settings.page_height - last.lines().size } else { 0 }

    crowds_number = settings.with_numbers
      and entry.lines.size == lines_left
      and number_beside(entry.lines[lines_left - 1], first + pages.size - 1, settings)
        is :left_out(:on_entry)
    if entry.lines.size > lines_left or crowds_number {
      pages.push(KeyPage { index: first + pages.size, entries: [] })
      lines_left = settings.page_height - 1
    }

    pages[pages.size - 1].entries.push(entry)
    lines_left -= entry.lines.size
  }

  pages
}

// Without a blank cell before it, a number would read as the end of the line's last word.
fn number_beside(last_line: [u8], index: Size, settings: Settings) -> numbers.Outcome {
  start = numbers.start(index, settings) else return :left_out(:too_wide)
  if last_line.is_empty() or last_line.size < start.column {
    :written
  } else {
    :left_out(:on_entry)
  }
}

// What should become of its number, if numbers are asked for.
pub spec fn KeyPage.number_outcome(self, settings: Settings) -> numbers.Outcome {
  first = numbers.first_column(@index, settings)
  if first < 0 { return :left_out(:too_wide) }
  is_crowded =
    @lines().get(settings.page_height - 1) is some(last) and last.size > 0 and last.size >= first
  if is_crowded { :left_out(:on_entry) } else { :written }
}

pub fn KeyPage.try_number(self, settings: Settings) -> numbers.Outcome {
  claim result == @number_outcome(settings)

  number_beside(@copy_lines().get(settings.page_height - 1) else [], @index, settings)
}

fn KeyPage.copy_lines(self) -> List<List<u8>> {
  claim result == @lines()

  [copy heading] + @entries.flat_map(entry => entry.lines)
}

pub spec fn text(pages: [KeyPage], settings: Settings, encoding: Encoding) -> [u8] {
  pages.flat_map(one => encoding.page_text(one.finished_sheet(settings)))
}

// Its cells as they're written.
spec fn KeyPage.finished_sheet(self, settings: Settings) -> List<List<u8>> {
  opaque
  bare = sheet(@lines(), settings)
  has_number = settings.with_numbers and @number_outcome(settings) is :written
  if has_number { numbers.on_sheet(bare, @index, settings) } else { bare }
}

// The cells of a whole sheet that has these lines at its top left.
spec fn sheet(lines: [List<u8>], settings: Settings) -> List<List<u8>> {
  opaque

  claim result.size == settings.page_height,
    every line in result { line.size == settings.page_width }
  claim every line in 0..settings.page_height {
    every column in 0..settings.page_width { result[line][column] == cell(lines, column, line) }
  }

  range_list(0, settings.page_height).map(line => {
    range_list(0, settings.page_width).map(column => cell(lines, column, line))
  })
}

spec fn cell(lines: [List<u8>], column: Int, line: Int) -> u8 {
  if lines.get(line) is some(cells) { cells.get(column) else 0 } else { 0 }
}

// A number is whole, and changes neither a line's cells nor the blank one after them.
pub proof fn KeyPage.shows_all(self, settings: Settings) {
  spec finished = @finished_sheet(settings)

  require fit_paper(@lines(), settings)

  claim if settings.with_numbers and @number_outcome(settings) is :written {
    numbers.ends_sheet(finished, @index, settings)
  }

  claim every line, cells in @lines() {
    every column in 0..min(cells.size + 1, settings.page_width) {
      cells.is_empty() or finished[line][column] == (cells.get(column) else 0)
    }
  }
}

pub fn write(pages: [KeyPage], settings: Settings, encoding: Encoding) -> Output {
  proved require every one in pages { fit_paper(one.lines(), settings) }
  claim result.written() == text(pages, settings, encoding)

  var output = Output { bytes: [] }
  for one in pages { one.write(settings, encoding, edit output) }

  output
}

fn KeyPage.write(self, settings: Settings, encoding: Encoding, edit output: Output) {
  proved require fit_paper(@lines(), settings), output.size <= output.bytes.size
  claim output.size <= output.bytes.size
  claim output.written() == (old output).written() + encoding.page_text(@finished_sheet(settings))

  lines = @copy_lines()
  var grid = Grid.new()
  for line, cells in lines {
    invariant grid.line_count() == line
    invariant every done: Int {
      every column: Int { grid.cell(column, done) == cell(lines[..line], column, done) }
    }

    grid.put(0, Spot { column: 0, line }, cells)
  }

  bare = grid.page(0, settings.page_width, settings.page_height)
  if settings.with_numbers and @try_number(settings) is :written {
    var spare = Grid.new()
    numbers.write(bare, @index, settings, encoding, edit spare, edit output)
  } else {
    bare.write(encoding, edit output)
  }
}
