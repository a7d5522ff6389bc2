// Each word is a line, in which # is a cell with dots.
fn page_of(text: Str) -> Page {
  grid = text.words().map(word => word.bytes.map(mark => u8(mark == '#')))
  Page.crop(grid, 0, 0, grid[0].size, grid.size)
}

fn at(column: Size, line: Size) -> Spot { Spot { column, line } }

test "in clear space a label is centered on its point, as far as the page allows" {
  expect find_spot(page_of("......."), 3, at(3, 0), 2) == at(2, 0)
  expect find_spot(page_of("......."), 3, at(0, 0), 0) == at(0, 0)
  expect find_spot(page_of("......."), 3, at(6, 0), 0) == at(4, 0)
  expect find_spot(page_of("......."), 8, at(3, 0), 9) is none
}

test "a label keeps a cell away from the drawing, and within reach of its point" {
  expect find_spot(page_of("...#...."), 3, at(3, 0), 2) == at(5, 0)
  expect find_spot(page_of("....#..."), 3, at(4, 0), 2) == at(0, 0)
  expect find_spot(page_of("....#...."), 3, at(4, 0), 1) is none
  expect find_spot(page_of("... .#. ... ..."), 3, at(1, 1), 2) == at(0, 3)
  expect find_spot(page_of("... ... .#. ..."), 3, at(1, 2), 2) == at(0, 0)
  expect find_spot(page_of("... ... .#. ... ..."), 3, at(1, 2), 1) is none
  expect find_spot(page_of("#. .."), 1, at(1, 1), 5) is none
}

test "a tie goes to the higher spot, and then to the one on the left" {
  expect find_spot(page_of("..... ..... ..#.. ..... ....."), 1, at(2, 2), 2) == at(2, 0)
  expect find_spot(page_of("..#.."), 1, at(2, 0), 2) == at(0, 0)
}

test "the spaces inside a label aren't clear space" {
  var sheet = page_of(".....")
  sheet.add_label(at(0, 0), [1, 0, 0, 0, 1])
  expect find_spot(sheet, 1, at(2, 0), 5) is none
}
