import ./drawing { Drawing }
import ./plain
import ./sketches { grid_of, scatter, sketch }

fn pack(picture: Drawing, cell_height: CellHeight) -> List<List<u8>> {
  (width, height) = (picture.width.ceil_div(2), picture.height.ceil_div(cell_height))
  grid = grid_of(picture, cell_height)
  List.filled_by(height, line => List.filled_by(width, column => grid.lines[line][column]))
}

test "a small drawing, worked by hand" {
  picture = sketch("#.# .#. #.. ###")
  expect pack(picture, 3) == [[0x15, 0x01], [0x09, 0x01]]
  expect pack(picture, 4) == [[0xd5, 0x41]]
}

type Height = Int where 0 <= it <= 9

test "the vector code matches the plain version" (
  width: u8,
  height: Height,
  cell_height: CellHeight,
  seed: u32,
) {
  picture = scatter(width, height, seed)
  expect pack(picture, cell_height) == plain.pack(picture, cell_height)
}

test "it also matches at the edges of a vector" {
  picture = scatter(each(248, 255, 256, 257, 511, 512, 513, 777), 7, each(1, 2, 3, 4))
  cell_height = each(3, 4)
  expect pack(picture, cell_height) == plain.pack(picture, cell_height)
}
