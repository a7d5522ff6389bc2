// Reads a drawing from a portable bitmap: plain (P1), with a digit for each pixel, or raw (P4).
import ./drawing { Drawing, row_bytes }

pub table Problem | message: Str {
  not_pbm         | "not a PBM picture, which starts with P1 or P4"
  bad_size        | "the header needs a width and a height of at least 1"
  bad_pixel       | "a pixel is neither 0 nor 1"
  truncated       | "there are fewer pixels than the header says"
  trailing_data   | "there's more data after the last pixel"
}

const spaces = ascii_set_where(c => c is ' ' | '\t'..='\r')
const digits = ascii_set("0123456789")
const line_ends = ascii_set("\r\n")

// `size` is the number of bytes before the pixels.
pub data Header { is_raw: Bool, width: Size, height: Size, size: Size }

pub fn Header.raw_bytes(self) -> i128 { i128(row_bytes(@width)) * @height }

// A raw file's bytes become the drawing's, with no copy.
pub fn decode(take file: List<u8>) -> Drawing fails Problem {
  header = read_header(file)
  if not header.is_raw {
    return decode_plain(header.width, header.height, file[header.size..])
  }

  if file.size - header.size < header.raw_bytes() { fail :truncated }
  if file.size - header.size > header.raw_bytes() { fail :trailing_data }
  file.remove_range(0, header.size)
  Drawing.from_bits(header.width, header.height, file)
}

pub fn read_header(file: [u8]) -> Header fails Problem {
  is_raw = file.starts_with("P4")
  if not is_raw and not file.starts_with("P1") { fail :not_pbm }

  (width, after_width) = read_size(file[2..])
  (height, after_height) = read_size(after_width)
  if after_height.is_empty() { fail :truncated }

  // Just one separator ends the header, since a raw pixel byte can look like another.
  pixels = strip_separator(after_height) else fail :bad_size
  Header { is_raw, width, height, size: file.size - pixels.size }
}

fn decode_plain(width: Size, height: Size, pixels: [u8]) -> Drawing fails Problem {
  // This comes first, so that a false header can't ask for more memory than the file has bytes.
  if pixels.size < i128(width) * height { fail :truncated }

  var picture = Drawing.blank(width, height), rest = skip_separators(pixels)
  for y in 0..height {
    for x in 0..width {
      pixel = rest.first() else fail :truncated
      if pixel == '1' { picture.raise(x, y) } else if pixel != '0' { fail :bad_pixel }
      rest = skip_separators(rest[1..])
    }
  }

  if not rest.is_empty() { fail :trailing_data }
  picture
}

// Returns the number that comes after one or more separators, and the bytes that follow it.
fn read_size(bytes: [u8]) -> (Size, [u8]) fails Problem {
  rest = skip_separators(strip_separator(bytes) else fail :bad_size)
  end = rest.skip(0, digits)
  number = rest[..end].parse_digits(10) else fail :bad_size
  size = Size.of(number) else fail :bad_size
  if size == 0 { fail :bad_size }
  (size, rest[end..])
}

// A separator is one byte of white space, or a comment with the byte that ends its line.
fn strip_separator(bytes: [u8]) -> [u8]? {
  first = try bytes.first()
  if spaces.has(first) { return bytes[1..] }
  if first != '#' { return none }
  if bytes.find_in(line_ends) is some(end) { bytes[end + 1..] } else { bytes[bytes.size..] }
}

fn skip_separators(bytes: [u8]) -> [u8] {
  var rest = bytes
  while strip_separator(rest) is some(after) { rest = after }
  rest
}
