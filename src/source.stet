// Where a drawing's rows come from. A raw file is read a band at a time, as often as it's needed,
// which is faster than holding it. Anything else is read whole.
import io
import ./band { Band }
import ./buffers { Buffers }
import ./drawing { Drawing, row_bytes }
import ./pbm

// The rows start at the offset `start`. `stat` is from before the header was read.
type RawFile { file: io.File, start: Size, stat: io.Stat }

type Rows = in_memory(Drawing) | in_file(RawFile)

pub type Source { pub readonly width: Size, pub readonly height: Size, rows: Rows }

// A file with a longer header than this is read whole.
const header_bytes = 4096

pub fn Source.of(take picture: Drawing) -> Source {
  Source { width: picture.width, height: picture.height, rows: :in_memory(picture) }
}

// Opens standard input if there's no path.
pub fn Source.open(path: Path?) -> Source {
  opened = if path is some(named) { some(io.open(named)) } else { io.open_stdin() }
  file = take opened else return Source.of(pbm.decode(io.stdin().read_all()))
  stat = file.stat()
  header = raw_header(file, stat) else return Source.of(pbm.decode(file.into_reader().read_all()))
  rows = Rows.in_file(RawFile { file, start: header.size, stat })
  Source { width: header.width, height: header.height, rows }
}

// Returns none unless it's a whole raw PBM file. It's left to `pbm.decode` to say what's wrong.
fn raw_header(file: io.File, stat: io.Stat) -> pbm.Header? {
  if stat.kind is not :file { return none }
  start = try file.read_exact(0, min(stat.size, header_bytes))
  header = pbm.read_header(start) catch _ { return none }
  is_whole = header.size < start.size and header.size + header.raw_bytes() == stat.size
  if header.is_raw and is_whole { header } else { none }
}

pub fn Source.contains(self, x: Int, y: Int) -> Bool { 0 <= x < @width and 0 <= y < @height }

pub fn Source.with_band<R: Owned>(
  self,
  top: Size,
  bottom: Size,
  margin: Size,
  visit: fn(Band) -> R,
) -> R {
  var rows = Band.new(@width, top, bottom, margin, Buffers.fetch(:rows))
  rows.fill(@height, (first, edit bytes) => {
    offset = first * row_bytes(@width)
    match @rows {
      :in_memory(picture) => bytes.copy_from(picture.bits[offset..offset + bytes.size])
      :in_file(raw) => raw.read(offset, edit bytes)
    }
  })

  answer = visit(rows)
  Buffers.put_back(:rows, rows.into_buffer())
  answer
}

// Fails if the file has changed, since its bands would then be from different drawings.
fn RawFile.read(self, offset: Size, edit bytes: [u8]) {
  size = @file.read_at(@start + offset, edit bytes)
  if size < bytes.size or @file.stat() != @stat { fail @file.error(:changed) }
}
