// The ways to write a cell in a file.
import ./band { load, store }

// Unicode's braille patterns can hold eight dots. A BRF file is in Braille ASCII, which has six.
pub table Encoding | cell_bytes: Size | line_end: Str {
  unicode          | 3                | "\n"
  brf              | 1                | "\r\n"
}

pub const form_feed: u8 = 0x0c

// The character for each six-dot cell.
const braille_ascii = " A1B'K2L@CIF/MSP\"E3H9O6R^DJG>NTQ,*5<-U8V.%[$+X!&;:4\\0Z7(_?W]#Y)="

pub fn Encoding.write(self, dots: u8, edit output: List<u8>) {
  require self is :unicode or dots < 64

  match self {
    :unicode => output.extend([0xe2, 0xa0 | (dots >> 6), 0x80 | (dots & 0x3f)])  // U+2800 + dots
    :brf => output.push(braille_ascii[dots])
  }
}

// The most cells whose Unicode fits in two vectors.
pub const vector_cells = 42

const ascii_vector = to_vector(braille_ascii)

fn to_vector(text: Str) -> [u8; 64] { load<64>(text, 0) }

// Stores the text for the first `vector_cells` of the cells, and may overwrite 128 bytes in all.
pub inline fn Encoding.store_cells(self, cells: [u8; 64], edit output: [u8], at: Size) {
  match self {
    :unicode => {
      var text = [u8(0); 192]
      for k in 0..64 {
        text[3 * k] = 0xe2
        text[3 * k + 1] = 0xa0 | (cells[k] >> 6)
        text[3 * k + 2] = 0x80 | (cells[k] & 0x3f)
      }

      store(edit output, at, load<128>(text, 0))
    }
    :brf => {
      var text = [u8(0); 64]
      for k in 0..64 { text[k] = ascii_vector[cells[k] & 0x3f] }
      store(edit output, at, text)
    }
  }
}

pub fn from_unicode(char: Char) -> u8? { u8.of(Int(char) - 0x2800) }
