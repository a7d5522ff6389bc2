import ./sketches { cells_of, on_paper }

fn numbered(page_width: Int, page_height: Int) -> Settings {
  on_paper(page_width, page_height, with_numbers: true)
}

// The first word is the key.
fn entry_of(text: Str, settings: Settings) -> Entry? {
  words = text.words().map(cells_of)
  Entry.new(words[0], words[1..], settings)
}

fn in_brf(texts: [Str], settings: Settings, first: Size = 0) -> Text {
  entries = texts.map(text => entry_of(text, settings) else panic("it should fit"))
  write(lay_out(entries, first, settings), settings, :brf).text().utf8_lossy().replace("\r\n", "|")
}

test "each line takes as many whole words as fit, and later ones start under the first word" {
  text = "⠅⠁⠁ ⠁⠃ ⠉ ⠙⠑⠋"
  expect in_brf([text], on_paper(12, 9)) == ",KEY|KAA AB C DEF|\u{c}"
  expect in_brf([text], on_paper(each(8, 11), 9)) == ",KEY|KAA AB C|    DEF|\u{c}"
  expect in_brf([text], on_paper(7, 9)) == ",KEY|KAA AB|    C|    DEF|\u{c}"
  expect in_brf([text], on_paper(Int.max_value(), Int.max_value())) == ",KEY|KAA AB C DEF|\u{c}"
}

test "an entry is too long if a word is too wide, or it leaves no line for the heading" {
  text = "⠅⠁ ⠁⠃ ⠙⠑⠋"
  expect entry_of(text, on_paper(6, 3)) is not none
  expect entry_of(text, on_paper(5, 9)) is none
  expect entry_of(text, on_paper(6, 2)) is none
  expect entry_of(text, on_paper(40, 1)) is none
}

test "an entry is never split, and each page has the heading" {
  texts = ["⠅⠁ ⠁", "⠅⠃ ⠃ ⠉", "⠅⠉ ⠙"]
  expect in_brf(texts, on_paper(4, 5)) == ",KEY|KA A|KB B|   C|KC D|\u{c}"
  expect in_brf(texts, on_paper(4, 4)) == ",KEY|KA A|KB B|   C|\u{c},KEY|KC D|\u{c}"
  expect in_brf(texts, on_paper(4, 3)) == ",KEY|KA A|\u{c},KEY|KB B|   C|\u{c},KEY|KC D|\u{c}"
}

test "with no entries there are no pages" { expect in_brf([], on_paper(40, 25)) == "" }

test "an entry shares the last line with the number only if a blank cell is left between them" {
  texts = ["⠅⠁ ⠁", "⠅⠃ ⠃"]
  expect in_brf(texts, numbered(7, 3), first: 8) == ",KEY|KA A|KB B #I|\u{c}"
  expect in_brf(texts, numbered(7, 3), first: 9) == ",KEY|KA A|    #AJ|\u{c},KEY|KB B|    #AA|\u{c}"
}

test "an entry that needs all of a page keeps it, and the page goes without its number" {
  texts = ["⠅⠁ ⠁⠁ ⠁⠁", "⠅⠃ ⠃"]
  expect in_brf(texts, numbered(7, 3)) == ",KEY|KA AA|   AA|\u{c},KEY|KB B|     #B|\u{c}"
}

test "a number that's wider than the paper takes no space on a key page" {
  expect in_brf(["⠅⠁ ⠁", "⠅⠃ ⠃"], numbered(4, 3), first: 999) == ",KEY|KA A|KB B|\u{c}"
}
