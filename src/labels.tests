import random
import system { FakeDisk }
import ./sketches { Label }

fn listed(found: Labels) -> List<Label> {
  List.filled_by(found.points.size, index => {
    Point { line_number, x, y } = found.points[index]
    Label { line_number, x, y, cells: found.cells(index) }
  })
}

fn parse(file: [u8], has_eight_dots: Bool) -> List<Label> {
  var found = Labels.new()
  _ = found.add_lines(file, 0, has_eight_dots)
  listed(found)
}

test "labels are read with their points and line numbers" {
  expect parse("\u{feff}# months\r\n12 30 ⠍⠁⠽\r\n\n -1\t0   ⠁ ⠃\u{2800}⣿ \n", true) == [
    Label { line_number: 2, x: 12, y: 30, cells: [0x0d, 0x01, 0x3d] },
    Label { line_number: 4, x: -1, y: 0, cells: [0x01, 0, 0x03, 0, 0xff] },
  ]
}

expect parse("", false).is_empty()

fn padding(are_spaces: [Bool]) -> Text {
  are_spaces.map(is_space => if is_space { " " } else { "\u{2800}" }).join("")
}

test "a label reads back from its text, without any blanks at its ends" (
  label: Label,
  before: List<Bool>,
  after: List<Bool>,
) {
  line = "{label.x} {label.y} {padding(before)}{label.text()}{padding(after)}\n"
  if label.cells.any(dots => dots != 0) {
    expect parse(line, true) == [Label { ..label.trimmed(), line_number: 1 }]
  } else {
    expect parse(line, true) fails BadLine { line_number: 1, problem: :blank }
  }
}

test "a bad line is refused, with its number" {
  expect parse("0 0 ⠁\n1 ⠁\n", false) fails BadLine { line_number: 2, problem: :bad_point }
  expect parse(each("1.5 2 ⠁\n", "1 99999999999999999999 ⠁\n"), false) fails BadLine {
    problem: :bad_point,
    ..,
  }

  expect parse(each("1 2 May\n", "1 2 \u{27ff}\n", "1 2 \u{2900}\n"), true) fails BadLine {
    problem: :not_braille,
    ..,
  }

  expect parse("1 2 ⡀\n", false) fails BadLine { problem: :too_many_dots, .. }
  expect parse("1 2\n", false) fails BadLine { problem: :blank, .. }
  expect parse([0xff, '\n'], false) fails BadLine { problem: :not_utf8, .. }
}

fn outcome(file: [u8], has_eight_dots: Bool) -> (List<Label>, BadLine?) {
  (parse(file, has_eight_dots), none) catch bad { ([], bad) }
}

type Kind = label | comment | blank

// Each way that Unicode has to end a line.
table Ending          | text: Str {
  lf                  | "\n"
  cr_lf               | "\r\n"
  cr                  | "\r"
  vertical_tab        | "\u{b}"
  form_feed           | "\u{c}"
  next_line           | "\u{85}"
  line_separator      | "\u{2028}"
  paragraph_separator | "\u{2029}"
}

test "however the lines end, every label is read or the file is refused" (
  lines: List<(Kind, Ending)>,
) {
  var file = "", written = List<Int>()
  for index, (kind, ending) in lines {
    if kind is :comment { file.add("# note") }
    if kind is :label {
      file.add("{index} 0 ⠁")
      written.push(index)
    }

    file.add(ending.text)
  }

  (found, bad) = outcome(file, false)
  if bad is none {
    expect found.map(label => label.x) == written
  } else {
    expect lines.any(((_, ending)) => not ending.text.ends_with("\n"))
  }
}

// Reads every start of the file that's at least `shortest` bytes long.
fn expect_whole_lines_or_refusal(file: [u8], shortest: Size) {
  whole = parse(file, false)
  for size in shortest..=file.size {
    kept = file[..size]
    io.save("labels", kept)
    ended = kept.count(byte => byte == '\n')
    if size == 0 or kept == byte_order_mark.bytes or kept.ends_with("\n") {
      expect listed(read("labels", false)) == whole.filter(label => label.line_number <= ended)
    } else {
      expect read("labels", false) fails BadLine(bad)
        and bad == BadLine { line_number: ended + 1, problem: :bad_line_end }
    }
  }
}

test "wherever a file is cut, it's refused unless all that's left is whole lines" (seed: u32)
    with Fs, Disk, FileInfo, FileControl = FakeDisk.new() {
  lines = ["6 1 ⠼⠁⠚⠚", " -12\t3 ⠁ ⠃ ", "# note", "", " "]
  var rng = random.new(seed), file = byte_order_mark.repeat(rng.below(2))
  for _ in 0..rng.below(4) {
    file.add("{lines[rng.below(lines.size)]}{"\r".repeat(rng.below(2))}\n")
  }

  expect_whole_lines_or_refusal(file, 0)
}

test "that's so around the end of a piece of the file too"
    with Fs, Disk, FileInfo, FileControl = FakeDisk.new() {
  comment = "#".repeat(piece_bytes - each(0, 1, 2, 9, 14, 15))
  expect_whole_lines_or_refusal("{comment}\r\n1 2 ⠁⠃\r\n3 4 ⠉\n", comment.size)
}

test "the shortcut reads a line as the long way does" (has_eight_dots: Bool, seed: u32) {
  odd: List<Text> = [
    "",
    " ",
    "\t",
    "\r",
    "\n",
    "-",
    "#",
    "007",
    "1234567",
    "\u{2800}",
    "⡀",
    "\u{2900}",
  ]
  var rng = random.new(seed)
  var parts: List<Text> = ["12", " ", "345", " ", "⠁", " ", "⠿", "⠃", "\n", "# the end\n"]
  for _ in 0..rng.below(4) { parts[rng.below(parts.size)] = odd[rng.below(odd.size)] }

  // A space in front sends a line the long way.
  line = parts.join("")
  expect outcome(line, has_eight_dots) == outcome(" {line}", has_eight_dots)
}

test "a file is read the same in pieces" with Fs, Disk, FileInfo, FileControl = FakeDisk.new() {
  lines = List.filled_by(6000, number => "{number} 7 ⠁⠃\n\n").join("")
  file = "\u{feff}{lines}1 2 {"⠉".repeat(50_000)}\n{lines}3 4 ⠙\n"
  io.save("labels", file)
  expect listed(read("labels", false)) == parse(file, false)
}

test "no label is lost wherever a piece of the file ends"
    with Fs, Disk, FileInfo, FileControl = FakeDisk.new() {
  comment = "#".repeat(piece_bytes - each(0..24))
  io.save("labels", "{comment}\r\n1 2 ⠁⠃\r\n3 4 ⠉\n")
  expect listed(read("labels", false)) == [
    Label { line_number: 2, x: 1, y: 2, cells: [0x01, 0x03] },
    Label { line_number: 3, x: 3, y: 4, cells: [0x09] },
  ]
}
