// A few of a drawing's rows, laid out so that vector code needn't test for the drawing's edges.
import ./bitmap { Bitmap }
import ./drawing { dot_bit, row_bytes }

// The bytes before the first row and after the last, into which a load may stray.
pub const padding = 128

// The rows from `top` up to `bottom`, and `margin` more on each side, which are blank if they're
// outside the drawing. They're packed as in a raw PBM file, so a reader has to mask off any bits
// that it loads from beyond either end of a row, including the spare ones in its last byte.
pub type Band {
  pub readonly width: Size,
  pub readonly top: Size,
  pub readonly bottom: Size,
  pub readonly margin: Size,
  pub readonly bytes: List<u8>,
}

// A count for each row of such a band fits in a byte.
pub const max_rows = 255

// The band's bytes are whatever the buffer held, until `fill` is called.
pub fn Band.new(width: Size, top: Size, bottom: Size, margin: Size, take buffer: List<u8>) -> Band {
  claim result.width == width, result.top == top, result.bottom == bottom, result.margin == margin

  size = row_bytes(width) * (bottom - top + 2 * margin) + 2 * padding
  buffer.reserve_exact(max(size - buffer.size, 0))
  buffer.grow_to(size, 0)
  Band { width, top, bottom, margin, bytes: buffer }
}

// `read` gets the y of the first row that's in the drawing, and the place for all such rows.
pub inline fn Band.fill<E>(edit self, height: Size, read: fn(Size, edit [u8]) fails E) {
  (first, end) = (max(@top - @margin, 0), min(@bottom + @margin, height))
  (from, to, limit) = (@start(first), @start(end), @start(@bottom + @margin))
  @bytes[padding..from].fill(0)
  read(first, edit @bytes[from..to])
  @bytes[to..limit].fill(0)
}

// Its rows have their numbers in the drawing. Those outside the band may hold anything.
pub spec fn Band.dots(self) -> Bitmap {
  Bitmap { width: @width, start: padding - (@top - @margin) * ((@width + 7) / 8), bytes: @bytes }
}

pub fn Band.into_buffer(take self) -> List<u8> { @bytes }

pub inline fn Band.stride(self) -> Size { row_bytes(@width) }

// Returns where a row starts in `bytes`.
pub inline fn Band.start(self, y: Int) -> Size { padding + (y - @top + @margin) * @stride() }

pub inline fn Band.has_dot(self, x: Int, y: Int) -> Bool {
  claim result == @dots().has_dot(x, y)

  0 <= x < @width and @bytes[@start(y) + x / 8] & dot_bit(x) != 0
}

pub inline fn load<n>(bytes: [u8], at: Int) -> [u8; n] {
  require 0 <= at <= bytes.size - n
  claim every k in 0..n { result[k] == bytes[at + k] }

  var vector = [u8(0); n]
  for k in 0..n { vector[k] = bytes[at + k] }
  vector
}

pub inline fn store<n>(edit bytes: [u8], at: Int, vector: [u8; n]) {
  require 0 <= at <= bytes.size - n
  claim every i, byte in bytes {
    byte == if at <= i < at + n { vector[i - at] } else { (old bytes)[i] }
  }

  for k in 0..n { bytes[at + k] = vector[k] }
}

// For a word whose highest bit is the dot at `left`, returns the bits that are inside the drawing.
pub inline fn inside_bits(left: Int, width: Size) -> u64 {
  claim bitmap.is_inside_mask(result, left, width)

  highest_bits(width - left) & ~highest_bits(-left)
}

inline fn highest_bits(count: Int) -> u64 {
  if count >= 64 { ~u64(0) } else if count <= 0 { 0 } else { ~(~u64(0) >> count) }
}
