// How a word of 64 bits holds a row's dots, or a mask.
part of bitmap

// Whether a word has a dot this far from its left end, which is its highest bit.
pub spec fn is_on(word: u64, i: Int) -> Bool { 0 <= i < 64 and (word >> (63 - i)) & 1 == 1 }

pub spec fn shows_row(word: u64, picture: Bitmap, left: Int, y: Int) -> Bool {
  opaque
  every i in 0..64 { is_on(word, i) == picture.has_dot(left + i, y) }
}

pub spec fn is_inside_mask(word: u64, left: Int, width: Int) -> Bool {
  opaque
  every i in 0..64 { is_on(word, i) == (0 <= left + i < width) }
}

pub spec fn has_bit(mask: u64, k: Int) -> Bool { 0 <= k < 64 and (mask >> k) & 1 == 1 }

pub proof fn takes_lowest_bit(mask: u64) {
  spec lowest = mask.trailing_zeros()

  require mask != 0

  claim lowest < 64, has_bit(mask, lowest), every k in 0..64 { k >= lowest or not has_bit(mask, k) }
  claim every k in 0..64 {
    has_bit(mask & (mask - 1), k) == (k > lowest and has_bit(mask, k))
  }
}
