// A black-and-white drawing, in which each black pixel is one raised dot.
part proofs/drawing

// The rows run from the top. Each byte holds eight dots, the leftmost in its highest bit, and the
// spare bits at the end of a row are zero.
pub type Drawing {
  pub readonly width: Size,
  pub readonly height: Size,
  pub readonly bits: List<u8>,
}
  claim @bits.size == row_bytes(@width) * @height
  claim every y in 0..@height { ends_blank(@bits, @width, y) }

pub fn row_bytes(width: Size) -> Size { (width + 7) / 8 }

pub fn Drawing.blank(width: Size, height: Size) -> Drawing {
  Drawing { width, height, bits: List.filled(row_bytes(width) * height, u8(0)) }
}

// The spare bits at the end of each row may hold anything.
pub fn Drawing.from_bits(width: Size, height: Size, take bits: List<u8>) -> Drawing {
  require bits.size == row_bytes(width) * height

  if width % 8 != 0 {
    for y in 0..height { bits[y * row_bytes(width) + width / 8] &= ~spare_bits(width) }
  }

  Drawing { width, height, bits }
}

// Everything outside the drawing is blank.
pub fn Drawing.has_dot(self, x: Int, y: Int) -> Bool {
  @contains(x, y) and @bits[y * row_bytes(@width) + x / 8] & dot_bit(x) != 0
}

pub fn Drawing.contains(self, x: Int, y: Int) -> Bool { 0 <= x < @width and 0 <= y < @height }

pub fn Drawing.raise(edit self, x: Int, y: Int) {
  require @contains(x, y)

  proof apart_from_spare_bits(@width, x, y)
  at = y * row_bytes(@width) + x / 8
  proof stays_blank(@bits[at], dot_bit(x), spare_bits(@width))
  @bits[at] |= dot_bit(x)
}

pub fn dot_bit(x: Int) -> u8 { u8(0x80) >> x.floor_mod(8) }

// For a row whose last byte isn't full.
fn spare_bits(width: Size) -> u8 { u8(0xff) >> (width % 8) }
