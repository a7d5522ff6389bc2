// What claims mean by a drawing's dots. Nothing here is built into the program.
part proofs/words

// Rows of dots as a raw PBM file has them. Row 0 starts at the byte `start`.
pub spec data Bitmap { width: Int, start: Int, bytes: List<u8> }

// It's blank beyond either end of a row, and wherever the bytes run out.
pub spec fn Bitmap.has_dot(self, x: Int, y: Int) -> Bool {
  opaque
  0 <= x < @width and is_set(byte_at(@bytes, @start + y * @stride() + x / 8), x)
}

pub spec fn Bitmap.stride(self) -> Int { (@width + 7) / 8 }

// Whether the two have the same dots in the rows from `top` up to `bottom`.
pub spec fn Bitmap.matches(self, other: Bitmap, top: Int, bottom: Int) -> Bool {
  opaque
  @width == other.width and every y in top..bottom {
    every x in 0..@width { @has_dot(x, y) == other.has_dot(x, y) }
  }
}

pub proof fn finds_dot(picture: Bitmap, x: Int, y: Int, at: Int, i: Int) {
  require x >= 0, at == picture.start + y * picture.stride() + x / 8, i.floor_mod(8) == x % 8
  claim picture.has_dot(x, y) == (x < picture.width and is_set(byte_at(picture.bytes, at), i))
}

// A byte has its leftmost dot in its highest bit.
pub spec fn is_set(byte: u8, x: Int) -> Bool { (byte >> (7 - x.floor_mod(8))) & 1 == 1 }

pub spec fn byte_at(bytes: [u8], at: Int) -> u8 { bytes.get(at) else 0 }
