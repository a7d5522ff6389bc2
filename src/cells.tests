import ./sketches { scatter, sketch }

// Sets one dot at a time, by its number in braille. Dot n is bit n - 1.
fn plain_pack(picture: Drawing, cell_height: Int) -> List<List<u8>> {
  dot_numbers = [[1, 2, 3, 7], [4, 5, 6, 8]]
  blank_line = List.filled((picture.width + 1) / 2, u8(0))
  var lines = List.filled((picture.height + cell_height - 1) / cell_height, blank_line)
  for y in 0..picture.height {
    for x in 0..picture.width {
      if picture.has_dot(x, y) {
        lines[y / cell_height][x / 2] += u8(1 << (dot_numbers[x % 2][y % cell_height] - 1))
      }
    }
  }

  lines
}

test "a small drawing, worked by hand" {
  picture = sketch("#.# .#. #.. ###")
  expect pack(picture, 3) == [[0x15, 0x01], [0x09, 0x01]]
  expect pack(picture, 4) == [[0xd5, 0x41]]
}

type Height = Int where 0 <= it <= 9

test "the vector code matches the plain version" (
  width: u8,
  height: Height,
  cell_height: CellHeight,
  seed: u32,
) {
  picture = scatter(width, height, seed)
  expect pack(picture, cell_height) == plain_pack(picture, cell_height)
}

test "it also matches at the edges of a vector" {
  picture = scatter(each(248, 255, 256, 257, 512, 777), 7, each(1, 2, 3, 4))
  cell_height = each(3, 4)
  expect pack(picture, cell_height) == plain_pack(picture, cell_height)
}
