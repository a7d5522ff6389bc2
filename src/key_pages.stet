// The pages that explain the keys, and follow the drawing's.
import ./braille { Encoding }
import ./chart { Settings }
import ./keys { Key }
import ./labels { Word }
import ./page { Grid, Output, Spot }

const heading: List<u8> = [0x20, 0x05, 0x11, 0x3d]  // ⠠⠅⠑⠽

// A key and the words that it stands for, and the lines of cells that show them.
pub type Entry {
  pub readonly key: Key,
  pub readonly words: List<Word>,
  pub readonly lines: List<List<u8>>,
}

// Returns none if it wouldn't fit under the heading of an empty page.
pub fn Entry.new(take key: Key, take words: List<Word>, settings: Settings) -> Entry? {
  var lines = List<List<u8>>(), line = copy key
  for word in words {
    if key.size + 1 + word.size > settings.page_width { return none }
    if line.size + 1 + word.size > settings.page_width {
      lines.push(line)
      line = List.filled(key.size, u8(0))
    }

    line.push(0)
    line.extend(word)
  }

  lines.push(line)
  if 1 + lines.size > settings.page_height { return none }
  Entry { key, words, lines }
}

pub data KeyPage { entries: List<Entry> }

// An entry starts a new page if the rest of the last can't hold it.
pub fn lay_out(entries: [Entry], settings: Settings) -> List<KeyPage> {
  var pages = List<KeyPage>(), lines_left = 0
  for entry in entries {
    if entry.lines.size > lines_left {
      pages.push(KeyPage { entries: [] })
      lines_left = settings.page_height - 1
    }

    pages[pages.size - 1].entries.push(entry)
    lines_left -= entry.lines.size
  }

  pages
}

pub fn write(pages: [KeyPage], settings: Settings, encoding: Encoding) -> Output {
  var output = Output { bytes: [] }
  for KeyPage { entries } in pages {
    write_page(
      [copy heading] + entries.flat_map(entry => entry.lines),
      settings,
      encoding,
      edit output,
    )
  }

  output
}

fn write_page(lines: [List<u8>], settings: Settings, encoding: Encoding, edit output: Output) {
  var grid = Grid.new()
  for line, cells in lines { grid.put(0, Spot { column: 0, line }, cells) }

  grid.page(0, settings.page_width, settings.page_height).write(encoding, edit output)
}
