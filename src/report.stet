// Words what the operator should know about a chart. Positions are in the drawing's dots.
import cores
import unix { Stderr }
import ./batches { Printed }
import ./braille { Encoding }
import ./cells { cell_width }
import ./chart { Chart, Placed, Unplaced }
import ./cuts { Axis, Counts }
import ./labels { Labels, Point }
import ./numbers
import ./plans { Plan }
import ./regions { Packed, Region }
import ./survey { Survey }

const lines_per_write = 512

// Some of the report couldn't be written.
pub data Lost {}

// The lines that list these labels as unplaced.
pub spec fn listing(unplaced: [Unplaced], wanted: Labels) -> [u8] {
  unplaced.flat_map(entry => unplaced_line(entry, wanted))
}

spec fn unplaced_line(entry: Unplaced, wanted: Labels) -> [u8] {
  opaque
  Point { line_number, x, y } = wanted.points.get(entry.label) else return []
  "unplaced label ".bytes
    + Encoding.unicode.cells_text(wanted.cells_of(entry.label))
    + " (line {line_number}, at {x},{y}): {entry.reason.message}\n".bytes
}

// The lines that list these labels as keyed. `shown` has their keys.
pub spec fn keyed_listing(keyed: [Placed], wanted: Labels, shown: Labels) -> [u8] {
  keyed.flat_map(entry => keyed_line(entry, wanted, shown))
}

spec fn keyed_line(entry: Placed, wanted: Labels, shown: Labels) -> [u8] {
  opaque
  Point { line_number, x, y } = wanted.points.get(entry.label) else return []
  "keyed label ".bytes
    + Encoding.unicode.cells_text(wanted.cells_of(entry.label))
    + " (line {line_number}, at {x},{y}): ".bytes
    + Encoding.unicode.cells_text(shown.cells_of(entry.label))
    + " on page {entry.page + 1}\n".bytes
}

// The lines that list the pages that go without their numbers.
pub spec fn unnumbered_listing(laid_out: Chart, plan: Plan) -> [u8] {
  if not laid_out.settings.with_numbers { return [] }
  outcomes = laid_out.numbering + plan.key_pages.map(one => one.number_outcome(laid_out.settings))
  unnumbered_lines(outcomes, 0, outcomes.size)
}

spec fn unnumbered_lines(outcomes: [numbers.Outcome], start: Int, end: Int) -> [u8] {
  decreases end - start

  if end <= start { return [] }
  unnumbered_lines(outcomes, start, end - 1) + unnumbered_line(outcomes, end - 1)
}

spec fn unnumbered_line(outcomes: [numbers.Outcome], page: Int) -> [u8] {
  opaque
  some(:left_out(reason)) = outcomes.get(page) else return []
  "page {page + 1} has no number: {reason.message}\n".bytes
}

// The lines that warn of these regions.
pub spec fn warnings(crowded: [Packed], laid_out: Chart) -> [u8] {
  crowded.flat_map(part => warning_lines(part.held, laid_out))
}

spec fn warning_lines(crowded: [Region], laid_out: Chart) -> [u8] {
  crowded.flat_map(region => warning_line(region, laid_out))
}

spec fn warning_line(region: Region, laid_out: Chart) -> [u8] {
  opaque
  Region { left, top, right, bottom, first_x } = region
  "warning: lines too close to feel apart from {left},{top} to {right},{bottom}".bytes
    + ", starting on page {laid_out.page_with(first_x, top) + 1}\n".bytes
}

// A record of what was written after the layout.
pub data Reported {
  warnings: ProofOnly<List<u8>>,
  keyed: ProofOnly<List<u8>>,
  listing: ProofOnly<List<u8>>,
  unnumbered: ProofOnly<List<u8>>,
}

pub fn print(found: Survey, laid_out: Chart, wanted: Labels, plan: Plan) -> Reported {
  claim if succeeds {
    result.warnings == warnings(found.crowded, laid_out)
      and result.keyed == keyed_listing(plan.keyed, wanted, plan.shown(wanted))
      and result.listing == listing(plan.unplaced, wanted)
      and result.unnumbered == unnumbered_listing(laid_out, plan)
  }

  print_layout(found.counts, laid_out, plan.key_pages.size)
  warned = print_warnings(found.crowded, laid_out)
  keyed = print_keyed(plan.keyed, wanted, plan.shown(wanted))
  unplaced = print_unplaced(plan.unplaced, wanted)
  Reported {
    warnings: warned,
    keyed,
    listing: unplaced,
    unnumbered: print_unnumbered(laid_out, plan),
  }
}

// Says how to lay the sheets side by side, and what each break cuts.
fn print_layout(counts: Counts, laid_out: Chart, key_page_count: Size) {
  (across, down) = (laid_out.columns.size, laid_out.rows.size)
  var pages = "{(across * down).with_noun("page", "pages")}, {across} across and {down} down"
  if key_page_count > 0 {
    pages.add(", and {key_page_count.with_noun("key page", "key pages")}")
  }

  write("{pages}\n")
  for axis in Axis.all {
    cell_length = if axis is :x { cell_width } else { laid_out.settings.cell_height }
    spans = if axis is :x { laid_out.columns } else { laid_out.rows }
    _ = print_parts(spans[1..].chunks(lines_per_write).list(), part => {
      var text = ""
      for span in part {
        cut = counts.along(axis)[span.start].with_noun("line", "lines")
        text.add("the break before {axis.name}={span.start * cell_length} cuts {cut}\n")
      }

      text
    })
  }
}

fn print_warnings(crowded: [Packed], laid_out: Chart) -> ProofOnly<List<u8>> {
  claim if succeeds { result == warnings(crowded, laid_out) }

  printed = print_parts(crowded, part => word_warnings(part.regions(), laid_out))
  proof_only(printed.flat_map(text => text))
}

fn word_warnings(crowded: [Region], laid_out: Chart) -> Text {
  claim result == warning_lines(crowded, laid_out)

  var text = ""
  for region in crowded { add_warning(region, laid_out, edit text) }

  text
}

fn add_warning(region: Region, laid_out: Chart, edit text: Text) {
  claim text.bytes == (old text).bytes + warning_line(region, laid_out)

  Region { left, top, right, bottom, first_x } = region
  (index, _) = laid_out.locate(first_x, top)
  text.add("warning: lines too close to feel apart from {left},{top} to {right},{bottom}")
  text.add(", starting on page {index + 1}\n")
}

fn print_keyed(keyed: [Placed], wanted: Labels, shown: Labels) -> ProofOnly<List<u8>> {
  claim if succeeds { result == keyed_listing(keyed, wanted, shown) }

  parts = keyed.chunks(lines_per_write).list()
  printed = print_parts(parts, part => word_keyed(part, wanted, shown))
  proof joins_keyed(parts, printed, wanted, shown)
  proof_only(printed.flat_map(text => text))
}

proof fn joins_keyed(parts: [List<Placed>], texts: [List<u8>], wanted: Labels, shown: Labels) {
  require texts.size == parts.size,
    every i in 0..texts.size { texts[i] == keyed_listing(parts[i], wanted, shown) }
  claim texts.flat_map(text => text) == keyed_listing(parts.flat_map(part => part), wanted, shown)

  if parts.size > 0 {
    joins_keyed(parts[..parts.size - 1], texts[..texts.size - 1], wanted, shown)
  }
}

fn word_keyed(keyed: [Placed], wanted: Labels, shown: Labels) -> Text {
  claim result == keyed_listing(keyed, wanted, shown)

  var text = ""
  for entry in keyed { add_keyed(entry, wanted, shown, edit text) }

  text
}

fn add_keyed(entry: Placed, wanted: Labels, shown: Labels, edit text: Text) {
  claim text.bytes == (old text).bytes + keyed_line(entry, wanted, shown)

  point = wanted.points[entry.label]
  text.add("keyed label {wanted.text(entry.label)} (line {point.line_number}")
  text.add(", at {point.x},{point.y}): {shown.text(entry.label)} on page {entry.page + 1}\n")
}

fn print_unplaced(unplaced: [Unplaced], wanted: Labels) -> ProofOnly<List<u8>> {
  claim if succeeds { result == listing(unplaced, wanted) }

  parts = unplaced.chunks(lines_per_write).list()
  printed = print_parts(parts, part => word_unplaced(part, wanted))
  proof joins_listings(parts, printed, wanted)
  proof_only(printed.flat_map(text => text))
}

proof fn joins_listings(parts: [List<Unplaced>], texts: [List<u8>], wanted: Labels) {
  require texts.size == parts.size,
    every i in 0..texts.size { texts[i] == listing(parts[i], wanted) }
  claim texts.flat_map(text => text) == listing(parts.flat_map(part => part), wanted)

  if parts.size > 0 {
    joins_listings(parts[..parts.size - 1], texts[..texts.size - 1], wanted)
  }
}

fn word_unplaced(unplaced: [Unplaced], wanted: Labels) -> Text {
  claim result == listing(unplaced, wanted)

  var text = ""
  for entry in unplaced { add_unplaced(entry, wanted, edit text) }

  text
}

fn add_unplaced(entry: Unplaced, wanted: Labels, edit text: Text) {
  claim text.bytes == (old text).bytes + unplaced_line(entry, wanted)

  point = wanted.points[entry.label]
  text.add("unplaced label {wanted.text(entry.label)} (line {point.line_number}")
  text.add(", at {point.x},{point.y}): {entry.reason.message}\n")
}

fn print_unnumbered(laid_out: Chart, plan: Plan) -> ProofOnly<List<u8>> {
  claim if succeeds { result == unnumbered_listing(laid_out, plan) }

  if not laid_out.settings.with_numbers { return proof_only([]) }
  outcomes = laid_out.numbering + plan.key_pages.map(one => one.try_number(laid_out.settings))
  starts = List.filled_by(outcomes.size.ceil_div(lines_per_write), part => part * lines_per_write)
  printed = print_parts(starts, start => word_unnumbered(outcomes, start))
  proof joins_unnumbered(outcomes, printed)
  proof_only(printed.flat_map(text => text))
}

proof fn joins_unnumbered(outcomes: [numbers.Outcome], texts: [List<u8>]) {
  require (texts.size - 1) * lines_per_write < outcomes.size
  require every i in 0..texts.size { texts[i] == unnumbered_part(outcomes, i * lines_per_write) }
  claim texts.flat_map(text => text)
    == unnumbered_lines(outcomes, 0, min(texts.size * lines_per_write, outcomes.size))

  if texts.size > 0 {
    joins_unnumbered(outcomes, texts[..texts.size - 1])
    end = min(texts.size * lines_per_write, outcomes.size)
    splits_unnumbered(outcomes, (texts.size - 1) * lines_per_write, end)
  }
}

proof fn splits_unnumbered(outcomes: [numbers.Outcome], middle: Int, end: Int) {
  require 0 <= middle <= end
  decreases end - middle
  claim unnumbered_lines(outcomes, 0, end)
    == unnumbered_lines(outcomes, 0, middle) + unnumbered_lines(outcomes, middle, end)

  if middle < end { splits_unnumbered(outcomes, middle, end - 1) }
}

spec fn unnumbered_part(outcomes: [numbers.Outcome], start: Int) -> [u8] {
  unnumbered_lines(outcomes, start, min(start + lines_per_write, outcomes.size))
}

fn word_unnumbered(outcomes: [numbers.Outcome], start: Size) -> Text {
  claim result == unnumbered_part(outcomes, start)

  var text = ""
  for page in start..min(start + lines_per_write, outcomes.size) {
    invariant text == unnumbered_lines(outcomes, start, page)

    if outcomes[page] is :left_out(reason) {
      text.add("page {page + 1} has no number: {reason.message}\n")
    }
  }

  text
}

// Words the parts on all cores, and prints them in order.
inline fn print_parts<T>(parts: [T], word: concurrent fn(T) -> Text) -> Printed {
  nothing: Printed = proof_only([])
  cores.fold(
    parts,
    :in_order,
    nothing,
    word,
    (edit printed, take text) => write_part(text, edit printed),
  )
}

fn write_part(text: Str, edit printed: Printed) {
  claim if succeeds {
    Stderr.write(text.bytes) returned :done and printed == old printed + [text.bytes]
  }

  write(text)
  printed = proof_only(printed + [text.bytes])
}

fn write(text: Str) {
  if Stderr.write(text) is not :done { fail Lost {} }
}
