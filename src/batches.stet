// Deals the rows of pages out to the cores, first to place their labels and then to write them.
part proofs/batches

import cores
import io
import tasks
import ./bitmap { Bitmap }
import ./braille { Encoding }
import ./breaks { Span }
import ./buffers { Buffers }
import ./chart { Chart, Placed, Settings, Tried, Unplaced, is_drawn_alike, mentions, shows_lines }
import ./drawing { row_bytes }
import ./labels { Labels, Point }
import ./page { Output }
import ./sides
import ./source { Source }

// How many rows of pages are in a batch.
pub type BatchSize = Int where it >= 1

pub data Batch { page_rows: Span, placed: List<Placed> }

// The labels whose points are on some rows of pages: those that have their spots, and those to
// place.
data Job { page_rows: Span, settled: List<Placed> = [], chosen: List<Size> }

// The texts that have been written, in order. A claim can't put several tasks' writes in order
// itself, so this record is kept as they're made.
pub type Printed = ProofOnly<List<List<u8>>>

type Progress { done: Size = 0 }

fn Progress.count(self) -> Size { @done }

fn Progress.add_one(edit self, advanced: tasks.Notify) {
  @done += 1
  advanced.wake_all()
}

// How many batches have been written.
locked port Written = Progress { count, add_one }

const batch_bytes = 256 * 1024

pub fn best_size(picture: Source, settings: Settings) -> BatchSize {
  rows = batch_bytes / row_bytes(picture.width) / settings.cell_height / settings.page_height

  // A number's line is as wide as the paper, however narrow the drawing is.
  max(if settings.with_numbers { min(rows, batch_bytes / settings.page_width) } else { rows }, 1)
}

// Whether the batches have each row of pages once, in order, with labels that are whole on them.
pub spec fn covers_chart(batches: [Batch], laid_out: Chart, wanted: Labels) -> Bool {
  breaks.covers(batches.map(batch => batch.page_rows), laid_out.rows.size)
    and every batch in batches { laid_out.can_write(batch.page_rows, wanted, batch.placed) }
}

// Whether each label is either placed once, or listed once as unplaced.
pub spec fn accounts_for(wanted: Labels, batches: [Batch], unplaced: [Unplaced]) -> Bool {
  every label: Size {
    times_listed(batches, unplaced, label) == Int(label < wanted.points.size)
  }
}

pub spec fn times_listed(batches: [Batch], unplaced: [Unplaced], label: Int) -> Int {
  batches.sum(batch => batch.placed.count(entry => entry.label == label))
    + unplaced.count(entry => entry.label == label)
}

// Whether the placed labels are by their points and off the others', on their sides of the lines
// and clear of all else, and no other could be.
pub spec fn is_fair_plan(
  batches: [Batch],
  unplaced: [Unplaced],
  laid_out: Chart,
  picture: Source,
  contents: [u8],
  wanted: Labels,
) -> Bool {
  dots = picture.dots(contents)
  (every batch in batches { laid_out.is_well_placed(dots, wanted, batch.placed) })
    and every entry in unplaced {
      is_outside(picture, wanted, entry.label) or any batch in batches {
        laid_out.has_no_spot(dots, wanted, batch.placed, entry.label)
      }
    }
}

spec fn is_outside(picture: Source, wanted: Labels, label: Int) -> Bool {
  wanted.points.get(label) is some(point)
    and not (0 <= point.x < picture.width and 0 <= point.y < picture.height)
}

pub spec fn Batch.pages_text(
  self,
  laid_out: Chart,
  picture: Bitmap,
  wanted: Labels,
  encoding: Encoding,
) -> [u8] {
  opaque
  (first, end) = (laid_out.first_page(@page_rows.start), laid_out.first_page(@page_rows.end))
  laid_out.pages_text(picture, wanted, @placed, encoding, first, end)
}

// Returns all the batches in order, and the unplaced labels in the order that they're wanted.
pub fn place_labels(
  picture: Source,
  laid_out: Chart,
  wanted: Labels,
  size: BatchSize,
) -> (List<Batch>, List<Unplaced>) {
  proved require laid_out.reaches(picture.width, picture.height)
  claim if succeeds {
    covers_chart(result.0, laid_out, wanted) and accounts_for(wanted, result.0, result.1)
  }

  claim every contents: List<u8> {
    if succeeds and picture.holds(contents) {
      is_fair_plan(result.0, result.1, laid_out, picture, contents, wanted)
    }
  }

  var jobs = empty_jobs(laid_out.rows.size, size)
  outside = deal_labels(picture, laid_out, wanted, size, edit jobs)
  results = run_jobs(jobs, picture, laid_out, wanted)
  proof rows_are_covered(jobs, laid_out.rows.size, size)
  gather(jobs, results, outside)
}

// Places the chosen labels around those that the batches already have, and returns them in batches
// of their own. Any that find no spot are listed along with the `refused`.
pub fn place_more(
  picture: Source,
  laid_out: Chart,
  wanted: Labels,
  batches: [Batch],
  chosen: [Size],
  take refused: List<Unplaced>,
) -> (List<Batch>, List<Unplaced>) {
  proved require laid_out.reaches(picture.width, picture.height),
    can_take_more(batches, laid_out, wanted)
  claim if succeeds { are_alongside(batches, result.0, laid_out, wanted) }
  claim if succeeds {
    every batch in result.0 {
      every entry in batch.placed { chosen.has(entry.label) }
    }
  }

  claim every label: Size {
    if succeeds {
      times_listed(result.0, result.1, label)
        == chosen.count_of(label) + (old refused).count(entry => entry.label == label)
    }
  }

  claim every contents: List<u8> {
    if succeeds and picture.holds(contents) {
      is_fair_round(
        batches,
        result.0,
        result.1,
        old refused,
        laid_out,
        picture.dots(contents),
        wanted,
      )
    }
  }

  jobs = deal_more(laid_out, wanted, batches, chosen)
  results = run_jobs(jobs, picture, laid_out, wanted)
  prove every i, job in jobs {
    every entry in results[i].placed { job.chosen.has(entry.label) }
  }

  gather(jobs, results, refused)
}

fn deal_more(laid_out: Chart, wanted: Labels, batches: [Batch], chosen: [Size]) -> List<Job> {
  proved require can_take_more(batches, laid_out, wanted)
  claim are_jobs_for(result, batches), every job in result { job.has_its_points(laid_out, wanted) }
  claim every job in result {
    every label in job.chosen { chosen.has(label) }
  }

  claim every label: Size { times_dealt(result, [], label) == chosen.count_of(label) }

  spans = batches.map(batch => batch.page_rows)
  var jobs =
    batches.map(batch => Job { page_rows: batch.page_rows, settled: batch.placed, chosen: [] })
  for done, label in chosen {
    invariant are_jobs_for(jobs, batches),
      every job in jobs { job.has_its_points(laid_out, wanted) }
    invariant every other: Size {
      times_dealt(jobs, [], other) == chosen[..done].count_of(other)
    }

    row = breaks.find_span(laid_out.rows, wanted.points[label].y / laid_out.settings.cell_height)
    jobs[breaks.find_span(spans, row)].chosen.push(label)
  }

  jobs
}

// The two have to be for the same rows of pages.
pub fn merge(first: [Batch], second: [Batch]) -> List<Batch> {
  require second.size == first.size
  claim is_merged(result, first, second)

  List.filled_by(first.size, index => first[index].with_more(second[index].placed))
}

fn Batch.with_more(self, more: [Placed]) -> Batch {
  claim result.page_rows == @page_rows, chart.is_in_page_order(result.placed)
  claim is_permutation(result.placed, @placed + more)

  var placed = @placed + more
  placed.sort_by_int(entry => entry.page)
  Batch { page_rows: @page_rows, placed }
}

fn empty_jobs(row_count: Size, size: BatchSize) -> List<Job> {
  claim are_dealt(result, row_count, size), every job in result { job.chosen.is_empty() }

  List.filled_by(row_count.ceil_div(size), index => {
    start = index * size
    Job { page_rows: Span { start, end: start + min(size, row_count - start) }, chosen: [] }
  })
}

// Returns the labels whose points are outside the drawing.
fn deal_labels(
  picture: Source,
  laid_out: Chart,
  wanted: Labels,
  size: BatchSize,
  edit jobs: List<Job>,
) -> List<Unplaced> {
  proved require laid_out.reaches(picture.width, picture.height)
  proved require are_dealt(jobs, laid_out.rows.size, size),
    every job in jobs { job.chosen.is_empty() }
  claim are_dealt(jobs, laid_out.rows.size, size),
    every job in jobs { job.has_its_points(laid_out, wanted) }
  claim every label: Size {
    times_dealt(jobs, result, label) == Int(label < wanted.points.size)
  }

  claim every entry in result { is_outside(picture, wanted, entry.label) }

  var outside = List<Unplaced>()
  for label, Point { x, y, .. } in wanted.points {
    invariant every other: Size { times_dealt(jobs, outside, other) == Int(other < label) }

    if picture.contains(x, y) {
      row = breaks.find_span(laid_out.rows, y / laid_out.settings.cell_height)
      prove is_in_rows(laid_out, wanted, jobs[row / size].page_rows, label)
      jobs[row / size].chosen.push(label)
    } else {
      outside.push(Unplaced { label, reason: :outside })
    }
  }

  outside
}

fn run_jobs(jobs: [Job], picture: Source, laid_out: Chart, wanted: Labels) -> List<Tried> {
  proved require laid_out.reaches(picture.width, picture.height)
  proved require every job in jobs {
    job.has_its_points(laid_out, wanted)
      and laid_out.can_place_around(wanted, job.settled)
      and job.page_rows.start < job.page_rows.end <= laid_out.rows.size
  }

  claim if succeeds {
    result.size == jobs.size
      and every i, job in jobs { job.is_answered_by(result[i], laid_out, wanted) }
  }

  claim every contents: List<u8> {
    if succeeds and picture.holds(contents) {
      every i, tried in result {
        laid_out.is_fair(
          picture.dots(contents),
          wanted,
          jobs[i].settled,
          tried.placed,
          tried.unplaced,
        )
      }
    }
  }

  cores.map(jobs, job => job.run(picture, laid_out, wanted))
}

fn Job.run(self, picture: Source, laid_out: Chart, wanted: Labels) -> Tried {
  proved require laid_out.reaches(picture.width, picture.height)
  proved require @has_its_points(laid_out, wanted),
    @page_rows.start < @page_rows.end <= laid_out.rows.size
  proved require laid_out.can_place_around(wanted, @settled)
  claim if succeeds { @is_answered_by(result, laid_out, wanted) }
  claim every contents: List<u8> {
    if succeeds and picture.holds(contents) {
      laid_out.is_fair(picture.dots(contents), wanted, @settled, result.placed, result.unplaced)
    }
  }

  if @chosen.is_empty() { return Tried { placed: [], unplaced: [] } }
  lines = lines_for_labels(laid_out, @page_rows, wanted, @chosen)
  laid_out.with_band(picture, lines, rows => {
    tried = laid_out.place(rows, wanted, @settled, @chosen)
    proof @stays_in_its_rows(tried, laid_out, rows.dots(), wanted)
    prove every contents: List<u8> {
      if shows_lines(rows.dots(), picture.dots(contents), laid_out, lines) {
        laid_out.is_fair(picture.dots(contents), wanted, @settled, tried.placed, tried.unplaced)
      }
    } by {
      @needs_only_its_lines(tried, laid_out, rows.dots(), picture.dots(contents), wanted, lines)
    }

    tried
  })
}

fn gather(
  jobs: [Job],
  take results: List<Tried>,
  take outside: List<Unplaced>,
) -> (List<Batch>, List<Unplaced>) {
  proved require results.size == jobs.size, every i, job in jobs { job.is_counted_in(results[i]) }
  claim result.0.size == jobs.size
  claim every i, batch in result.0 {
    batch.page_rows == jobs[i].page_rows and batch.placed == results[i].placed
  }

  claim every label: Size {
    times_listed(result.0, result.1, label) == times_dealt(jobs, outside, label)
  }

  claim every entry in result.1 {
    outside.has(entry) or any tried in results { tried.unplaced.has(entry) }
  }

  spec (all, first) = (results, outside)
  var batches = List<Batch>(), unplaced = outside
  for index, Tried { placed, unplaced: left_over } in take results {
    invariant batches.size == index

    invariant every label: Size {
      times_listed(batches, unplaced, label) == times_dealt(jobs[..index], first, label)
    }

    batches.push(Batch { page_rows: jobs[index].page_rows, placed })
    unplaced.append(left_over)
  }

  unplaced.sort_by_int(entry => entry.label)
  (batches, unplaced)
}

// Writes the batches' pages, and then the `ending`. The cores stay only a little ahead of a slow
// reader, since each batch that waits takes memory.
pub fn write_pages(
  picture: Source,
  laid_out: Chart,
  wanted: Labels,
  batches: [Batch],
  encoding: Encoding,
  ending: [u8],
) -> Printed {
  proved require laid_out.reaches(picture.width, picture.height),
    covers_chart(batches, laid_out, wanted)
  claim if succeeds {
    result.size == batches.size + 1 and result[batches.size] == ending
  }

  claim every contents: List<u8> {
    if succeeds and picture.holds(contents) {
      every i in 0..batches.size {
        result[i] == batches[i].pages_text(laid_out, picture.dots(contents), wanted, encoding)
      }
    }
  }

  nothing: Printed = proof_only([])
  (advanced, lead) = (tasks.Notify.new(), 2 * cores.count())
  var record = with Written = Progress {} {
    (all, _) = cores.fold_stream(
      0,
      (edit next) => {
        if next == batches.size { return none }
        if not advanced.wait_until(() => next < Written.count() + lead) {
          fail io.Error { path: "standard output", reason: :canceled }
        }

        next += 1
        some(next - 1)
      },
      :in_order,
      nothing,
      index => batches[index].text(picture, laid_out, wanted, encoding),
      (edit printed, take output) => {
        print(output.text(), edit printed)
        Buffers.put_back(:text, output.bytes)
        Written.add_one(advanced)
      },
    )

    all
  }

  print(ending, edit record)
  record
}

fn print(text: [u8], edit printed: Printed) {
  claim if succeeds { io.printed() == text and printed == old printed + [text] }

  io.with_stdout(add => add(text))
  printed = proof_only(printed + [text])
}

pub fn Batch.text(
  self,
  picture: Source,
  laid_out: Chart,
  wanted: Labels,
  encoding: Encoding,
) -> Output {
  proved require laid_out.reaches(picture.width, picture.height),
    laid_out.can_write(@page_rows, wanted, @placed)
  claim every contents: List<u8> {
    if succeeds and picture.holds(contents) {
      result.written() == @pages_text(laid_out, picture.dots(contents), wanted, encoding)
    }
  }

  laid_out.with_band(picture, lines_of(laid_out, @page_rows), rows => {
    var output = Output { bytes: Buffers.fetch(:text) }
    if output.bytes.is_empty() {
      output.bytes.reserve(min(4 * rows.bytes.size, 4 * batch_bytes))
    }

    laid_out.write(rows, @page_rows, wanted, @placed, encoding, edit output)
    prove every contents: List<u8> {
      if shows_lines(
        rows.dots(),
        picture.dots(contents),
        laid_out,
        lines_of(laid_out, @page_rows),
      ) {
        output.written() == @pages_text(laid_out, picture.dots(contents), wanted, encoding)
      }
    } by {
      @has_same_text(
        laid_out,
        rows.dots(),
        picture.dots(contents),
        wanted,
        encoding,
        laid_out.first_page(@page_rows.end),
      )
    }

    output
  })
}

fn lines_of(laid_out: Chart, page_rows: Span) -> Span {
  Span { start: laid_out.rows[page_rows.start].start, end: laid_out.rows[page_rows.end - 1].end }
}

fn lines_for_labels(laid_out: Chart, page_rows: Span, wanted: Labels, chosen: [Size]) -> Span {
  claim every label in chosen { has_lines_for(result, laid_out, page_rows, wanted, label) }

  var top = Int.max_value(), bottom = 0
  for done, label in chosen {
    invariant every i in 0..done {
      chosen[i] < wanted.points.size and top <= wanted.points[chosen[i]].y <= bottom
    }

    y = wanted.points[label].y
    (top, bottom) = (min(top, y), max(bottom, y))
  }

  cell_height = laid_out.settings.cell_height
  near = laid_out.lines_near(top / cell_height, bottom / cell_height)
  all = lines_of(laid_out, page_rows)
  Span { start: max(near.start, all.start), end: min(near.end, all.end) }
}
