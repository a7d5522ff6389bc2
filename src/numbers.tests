import ./sketches { cells_of, on_paper }

test "a number is the sign and then its digits" {
  expect spell(7) == cells_of("⠼⠛")
  expect spell(1204) == cells_of("⠼⠁⠃⠚⠙")
  expect spell(1_234_567_890) == cells_of("⠼⠁⠃⠉⠙⠑⠋⠛⠓⠊⠚")
}

test "it ends in the paper's last cell, unless it's wider than the paper" {
  expect start(0, on_paper(40, 25)) == Spot { column: 38, line: 24 }
  expect start(98, on_paper(3, 1)) == Spot { column: 0, line: 0 }
  expect start(99, on_paper(3, 1)) is none
  expect start(0, on_paper(1, 25)) is none
}

test "a number beyond a break brings in nothing from the next page, or from the last" {
  var grid = Grid.new(), spare = Grid.new(), output = Output { bytes: [] }
  grid.put(0, Spot { column: 0, line: 0 }, cells_of("⠅⠇⠍⠝"))
  write(grid.page(0, 3, 1), 8, on_paper(6, 3), :brf, edit spare, edit output)
  write(grid.page(3, 1, 1), 9, on_paper(6, 1), :brf, edit spare, edit output)
  expect output.text().utf8_lossy() == "KLM\r\n\r\n    #I\r\n\u{c}N  #AJ\r\n\u{c}"
}
