// The ways to write a cell in a file.

// Unicode's braille patterns can hold eight dots. A BRF file is in Braille ASCII, which has six.
pub table Encoding | line_end: Str {
  unicode          | "\n"
  brf              | "\r\n"
}

pub const form_feed: u8 = 0x0c

// The character for each six-dot cell.
const braille_ascii = " A1B'K2L@CIF/MSP\"E3H9O6R^DJG>NTQ,*5<-U8V.%[$+X!&;:4\\0Z7(_?W]#Y)="

pub fn Encoding.write(self, dots: u8, edit output: List<u8>) {
  require self is :unicode or dots < 64

  match self {
    :unicode => output.extend([0xe2, 0xa0 | (dots >> 6), 0x80 | (dots & 0x3f)])  // U+2800 + dots
    :brf => output.push(braille_ascii[dots])
  }
}

pub fn from_unicode(char: Char) -> u8? { u8.of(Int(char) - 0x2800) }
