// Why a copy of some rows' bytes has those rows' dots.
part of source

proof fn same_bytes_match(one: Bitmap, other: Bitmap, top: Int, bottom: Int) {
  require one.width == other.width, one.width >= 0, other.start == 0
  require every at in top * one.stride()..bottom * one.stride() {
    byte_at(one.bytes, one.start + at) == byte_at(other.bytes, at)
  }

  claim one.matches(other, top, bottom)
}
