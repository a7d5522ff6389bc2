// Where a drawing's rows come from. A raw file is read a band at a time, as often as it's needed,
// which is faster than holding it. Anything else is read whole.
part proofs/source

import io
import ./band { Band }
import ./bitmap { Bitmap, byte_at }
import ./buffers { Buffers }
import ./drawing { Drawing, row_bytes }
import ./pbm

// The rows start at the offset `start`. `stat` is from before the header was read.
type RawFile { file: io.File, start: Size, stat: io.Stat }

type Rows = in_memory(Drawing) | in_file(RawFile)

pub type Source { pub readonly width: Size, pub readonly height: Size, rows: Rows }
  claim match @rows {
    :in_memory(picture) => picture.width == @width and picture.height == @height
    :in_file(raw) => raw.stat.size == raw.start + row_bytes(@width) * @height
  }

// A file with a longer header than this is read whole.
const header_bytes = 4096

pub fn Source.of(take picture: Drawing) -> Source {
  Source { width: picture.width, height: picture.height, rows: :in_memory(picture) }
}

// Opens standard input if there's no path.
pub fn Source.open(path: Path?) -> Source {
  opened = if path is some(named) { some(io.open(named)) } else { io.open_stdin() }
  file = take opened else return Source.of(pbm.decode(io.stdin().read_all()))
  stat = file.stat()
  header = raw_header(file, stat) else return Source.of(pbm.decode(file.into_reader().read_all()))
  rows = Rows.in_file(RawFile { file, start: header.size, stat })
  Source { width: header.width, height: header.height, rows }
}

// Returns none unless it's a whole raw PBM file. It's left to `pbm.decode` to say what's wrong.
fn raw_header(file: io.File, stat: io.Stat) -> pbm.Header? {
  if stat.kind is not :file { return none }
  start = try file.read_exact(0, min(stat.size, header_bytes))
  header = pbm.read_header(start) catch _ { return none }
  is_whole = header.size < start.size and header.size + header.raw_bytes() == stat.size
  if header.is_raw and is_whole { header } else { none }
}

pub fn Source.contains(self, x: Int, y: Int) -> Bool { 0 <= x < @width and 0 <= y < @height }

// A proof can't know that a file stays as it is. So claims are about any `contents` that every
// read has agreed with. A drawing in memory takes no notice of them.
pub spec fn Source.holds(self, contents: [u8]) -> Bool {
  if @rows is :in_file(raw) {
    io.holds(raw.file.name, contents) and contents.size == raw.stat.size
  }
}

// The drawing, which is blank above its first row and below its last.
pub spec fn Source.dots(self, contents: [u8]) -> Bitmap {
  opaque

  claim result.width == @width

  bytes = match @rows {
    :in_memory(picture) => picture.bits
    :in_file(raw) => contents[min(raw.start, contents.size)..]
  }

  Bitmap { width: @width, start: 0, bytes }
}

pub inline fn Source.with_band<R: Owned>(
  self,
  top: Size,
  bottom: Size,
  margin: Size,
  visit: fn(Band) -> R,
) -> R {
  rows = @read_band(top, bottom, margin, Buffers.fetch(:rows))
  answer = visit(rows)
  Buffers.put_back(:rows, rows.into_buffer())
  answer
}

fn Source.read_band(self, top: Size, bottom: Size, margin: Size, take buffer: List<u8>) -> Band {
  claim if succeeds {
    result.width == @width
      and result.top == top
      and result.bottom == bottom
      and result.margin == margin
  }

  // The band has the drawing's rows, whatever the buffer held.
  claim every contents: List<u8> {
    if succeeds and @holds(contents) {
      result.dots().matches(@dots(contents), top - margin, bottom + margin)
    }
  }

  var rows = Band.new(@width, top, bottom, margin, buffer)
  rows.fill(@height, (first, edit bytes) => @read_bytes(first * row_bytes(@width), edit bytes))
  prove every contents: List<u8> {
    if @holds(contents) {
      rows.dots().matches(@dots(contents), top - margin, bottom + margin)
    }
  } by {
    same_bytes_match(rows.dots(), @dots(contents), top - margin, bottom + margin)
  }

  rows
}

fn Source.read_bytes(self, offset: Size, edit bytes: [u8]) {
  claim every contents: List<u8> {
    if succeeds and @holds(contents) {
      every i, byte in bytes { byte == byte_at(@dots(contents).bytes, offset + i) }
    }
  }

  match @rows {
    :in_memory(picture) => bytes.copy_from(picture.bits[offset..offset + bytes.size])
    :in_file(raw) => raw.read(offset, edit bytes)
  }
}

// Fails if the file has changed, since its bands would then be from different drawings.
fn RawFile.read(self, offset: Size, edit bytes: [u8]) {
  size = @file.read_at(@start + offset, edit bytes)
  if size < bytes.size or @file.stat() != @stat { fail @file.error(:changed) }
}
