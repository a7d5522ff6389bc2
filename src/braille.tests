fn written(encoding: Encoding, cells: [u8]) -> Text {
  var output = List<u8>()
  for dots in cells { encoding.write(dots, edit output) }
  output.utf8_lossy()
}

test "each cell is written as its Unicode pattern" {
  for dots in 0..256 {
    expect written(:unicode, [u8(dots)]).char_list().map(c => Int(c)) == [0x2800 + dots]
  }
}

test "each six-dot cell has its character in Braille ASCII" {
  in_ascii_order = "\u{2800}⠮⠐⠼⠫⠩⠯⠄⠷⠾⠡⠬⠠⠤⠨⠌⠴⠂⠆⠒⠲⠢⠖⠶⠦⠔⠱⠰⠣⠿⠜⠹⠈⠁⠃⠉⠙⠑⠋⠛⠓⠊⠚⠅⠇⠍⠝⠕⠏⠟⠗⠎⠞⠥⠧⠺⠭⠽⠵⠪⠳⠻⠘⠸"
  cells = in_ascii_order.char_list().map(c => u8(Int(c) - 0x2800))
  expect written(:brf, cells).bytes == List.filled_by(64, i => u8(32 + i))
}
