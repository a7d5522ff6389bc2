// Why the spare bits at the end of each row stay zero.
part of drawing

spec fn ends_blank(bits: [u8], width: Size, y: Int) -> Bool {
  width % 8 == 0 or (bits.get(y * row_bytes(width) + width / 8) else 0) & spare_bits(width) == 0
}

proof fn apart_from_spare_bits(width: Size, x: Size, y: Size) {
  require x < width
  claim every other_y: Size {
    if width % 8 != 0 and y * row_bytes(width) + x / 8 == other_y * row_bytes(width) + width / 8 {
      dot_bit(x) & spare_bits(width) == 0
    }
  }
}

proof fn stays_blank(byte: u8, dot: u8, spare: u8) {
  claim if byte & spare == 0 and dot & spare == 0 { (byte | dot) & spare == 0 }
}
