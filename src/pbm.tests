import ./sketches { scatter, sketch }

type Side = Int where 1 <= it <= 20

fn decode_bytes(file: [u8]) -> Drawing { decode(file) }

test "a plain file, with or without spaces and comments" {
  expected = sketch("#.# .#.")
  expect decode_bytes("P1\n3 2\n1 0 1\n0 1 0\n") == expected
  expect decode_bytes("P1 3 2 101010") == expected
  expect decode_bytes("P1\r\n# café\r\n3# wide\r\n2\r\n101 # top\r\n010\r\n# end") == expected
}

test "a raw file's spare bits aren't dots" {
  expect decode_bytes(concat(["P4\n3 2\n", [0b101_11111, 0b010_10101]])) == sketch("#.# .#.")
}

test "raw pixels may look like a space or a comment" {
  expect decode_bytes("P4 8 2\n #") == sketch("..#..... ..#...##")
  expect decode_bytes("P4 8 1\n#") == sketch("..#...##")
}

test "both forms read back" (width: Side, height: Side, seed: u32) {
  picture = scatter(width, height, seed)
  var plain = "P1 {width} {height}\n", raw = concat(["P4 {width} {height}\n"])
  for y in 0..height {
    for x in 0..width {
      plain.add(if picture.has_dot(x, y) { "1" } else { "0" })
      if x % 8 == 0 { raw.push(0) }
      if picture.has_dot(x, y) { raw[raw.size - 1] += u8(1 << (7 - x % 8)) }
    }
  }

  expect decode_bytes(plain) == picture
  expect decode_bytes(raw) == picture
}

test "a damaged file is refused" {
  expect decode_bytes(each("", "P", "P2 1 1 1 1")) fails :not_pbm
  expect decode_bytes(each("P1", "P11 1 1", "P1 0 1 ", "P1 1 -1 1", "P1 1 1x1")) fails :bad_size
  expect decode_bytes("P1 99999999999999999999 1 1") fails :bad_size
  expect decode_bytes("P1 2 1 12") fails :bad_pixel
  expect decode_bytes(each("P1 1 1", "P1 2 2 1 0 1", "P4 9 1 a")) fails :truncated
  expect decode_bytes(each("P1 1 1 1 1", "P4 8 1 aP4 8 1 a", "P4 8 1\r\na")) fails :trailing_data
}

test "a huge header on a small file is refused" {
  expect decode_bytes("{each("P1", "P4")} 9999999999999999 9999999999999999 1") fails :truncated
}

test "no changed byte makes the reader panic" (position: u8, byte: u8, is_raw: Bool) {
  var file = concat([if is_raw { "P4 #c\n9 2\nabcd" } else { "P1 #c\n3 2\n1 0 1\n010\n" }])
  file[Int(position) % file.size] = byte
  _ = decode_bytes(file) catch _ {}
}
