// Deals the rows of pages out to the cores, first to place their labels and then to write them.
import cores
import io
import tasks
import ./band { Band }
import ./braille { Encoding }
import ./breaks { Span }
import ./buffers { Buffers }
import ./chart { Chart, Placed, Settings, Unplaced }
import ./drawing { row_bytes }
import ./labels { Labels, Point }
import ./page { Output }
import ./source { Source }

// How many rows of pages are in a batch.
pub type BatchSize = Int where it >= 1

pub data Batch { page_rows: Span, placed: List<Placed> }

type Progress { done: Size = 0 }

fn Progress.count(self) -> Size { @done }

fn Progress.add_one(edit self, advanced: tasks.Notify) {
  @done += 1
  advanced.wake_all()
}

// How many batches have been written.
locked port Written = Progress { count, add_one }

const batch_bytes = 256 * 1024

pub fn best_size(picture: Source, settings: Settings) -> BatchSize {
  max(batch_bytes / row_bytes(picture.width) / settings.cell_height / settings.page_height, 1)
}

// Returns all the batches in order, and the unplaced labels in the order that they're wanted.
pub fn place_labels(
  picture: Source,
  laid_out: Chart,
  wanted: Labels,
  size: BatchSize,
) -> (List<Batch>, List<Unplaced>) {
  var jobs = List.filled_by(laid_out.rows.size.ceil_div(size), index => {
    start = index * size
    (Span { start, end: start + min(size, laid_out.rows.size - start) }, List<Size>())
  })

  var unplaced = List<Unplaced>()
  for label, Point { x, y, .. } in wanted.points {
    if picture.contains(x, y) {
      jobs[breaks.find_span(laid_out.rows, y / laid_out.settings.cell_height) / size].1.push(label)
    } else {
      unplaced.push(Unplaced { label, reason: :outside })
    }
  }

  results = cores.map(jobs, ((page_rows, chosen)) => {
    if chosen.is_empty() { return (List<Placed>(), List<Unplaced>()) }
    lines = lines_for_labels(laid_out, page_rows, wanted, chosen)
    with_band(picture, laid_out, lines, rows => laid_out.place(rows, wanted, chosen))
  })

  var batches = List<Batch>()
  for (placed, left_over) in take results {
    batches.push(Batch { page_rows: jobs[batches.size].0, placed })
    unplaced.append(left_over)
  }

  unplaced.sort_by_int(entry => entry.label)
  (batches, unplaced)
}

// The cores stay only a little ahead of a slow reader, since each batch that waits takes memory.
pub fn write_pages(
  picture: Source,
  laid_out: Chart,
  wanted: Labels,
  batches: [Batch],
  encoding: Encoding,
) {
  (advanced, lead) = (tasks.Notify.new(), 2 * cores.count())
  with Written = Progress {} {
    _ = cores.fold_stream(
      0,
      (edit next) => {
        // The wait is only cut short once the fold has failed.
        if next == batches.size or not advanced.wait_until(() => next < Written.count() + lead) {
          return none
        }

        next += 1
        some(next - 1)
      },
      :in_order,
      (),
      index => batches[index].text(picture, laid_out, wanted, encoding),
      (edit _, take output) => {
        io.with_stdout(add => add(output.text()))
        Buffers.put_back(:text, output.bytes)
        Written.add_one(advanced)
      },
    )
  }
}

pub fn Batch.text(
  self,
  picture: Source,
  laid_out: Chart,
  wanted: Labels,
  encoding: Encoding,
) -> Output {
  with_band(picture, laid_out, lines_of(laid_out, @page_rows), rows => {
    var output = Output { bytes: Buffers.fetch(:text) }
    if output.bytes.is_empty() {
      output.bytes.reserve(min(4 * rows.bytes.size, 4 * batch_bytes))
    }

    laid_out.write(rows, @page_rows, wanted, @placed, encoding, edit output)
    output
  })
}

fn lines_of(laid_out: Chart, page_rows: Span) -> Span {
  Span { start: laid_out.rows[page_rows.start].start, end: laid_out.rows[page_rows.end - 1].end }
}

fn lines_for_labels(laid_out: Chart, page_rows: Span, wanted: Labels, chosen: [Size]) -> Span {
  var top = Int.max_value(), bottom = 0
  for label in chosen {
    y = wanted.points[label].y
    (top, bottom) = (min(top, y), max(bottom, y))
  }

  cell_height = laid_out.settings.cell_height
  near = laid_out.lines_near(top / cell_height, bottom / cell_height)
  all = lines_of(laid_out, page_rows)
  Span { start: max(near.start, all.start), end: min(near.end, all.end) }
}

fn with_band<R: Owned>(picture: Source, laid_out: Chart, lines: Span, visit: fn(Band) -> R) -> R {
  cell_height = laid_out.settings.cell_height
  picture.with_band(lines.start * cell_height, lines.end * cell_height, 0, visit)
}
