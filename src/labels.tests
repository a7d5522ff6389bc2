test "labels are read with their points and line numbers" {
  expect parse("\u{feff}# months\r\n12 30 ⠍⠁⠽\r\n\n -1\t0   ⠁ ⠃\u{2800}⣿ ", true) == [
    Label { line_number: 2, x: 12, y: 30, cells: [0x0d, 0x01, 0x3d] },
    Label { line_number: 4, x: -1, y: 0, cells: [0x01, 0, 0x03, 0, 0xff] },
  ]
}

expect parse("", false).is_empty()

test "a label reads back from its text" (label: Label) {
  line = "{label.x} {label.y} {label.text()}"
  if label.cells.any(dots => dots != 0) {
    expect parse(line, true) == [Label { ..label, line_number: 1 }]
  } else {
    expect parse(line, true) fails BadLine { line_number: 1, problem: :blank }
  }
}

test "a bad line is refused, with its number" {
  expect parse("0 0 ⠁\n1 ⠁", false) fails BadLine { line_number: 2, problem: :bad_point }
  expect parse(each("1.5 2 ⠁", "1 99999999999999999999 ⠁"), false) fails BadLine {
    problem: :bad_point,
    ..,
  }

  expect parse(each("1 2 May", "1 2 \u{27ff}", "1 2 \u{2900}"), true) fails BadLine {
    problem: :not_braille,
    ..,
  }

  expect parse("1 2 ⡀", false) fails BadLine { problem: :too_many_dots, .. }
  expect parse("1 2", false) fails BadLine { problem: :blank, .. }
  expect parse([0xff], false) fails BadLine { problem: :not_utf8, .. }
}
