// Words what the operator should know about a chart. Positions are in the drawing's dots.
import cores
import unix { Stderr }
import ./batches { Printed }
import ./braille { Encoding }
import ./cells { cell_width }
import ./chart { Chart, Placed, Unplaced }
import ./cuts { Axis, Counts }
import ./labels { Labels, Point }
import ./numbers
import ./plans { Plan }
import ./regions { Packed, Region }
import ./survey { Survey }

const lines_per_write = 512

// Some of the report couldn't be written.
pub data Lost {}

// The lines that list these labels as unplaced.
pub spec fn listing(unplaced: [Unplaced], wanted: Labels) -> [u8] {
  unplaced.flat_map(entry => unplaced_line(entry, wanted))
}

spec fn unplaced_line(entry: Unplaced, wanted: Labels) -> [u8] {
  opaque
  Point { line_number, x, y } = wanted.points.get(entry.label) else return []
  "unplaced label ".bytes
    + Encoding.unicode.cells_text(wanted.cells_of(entry.label))
    + " (line {line_number}, at {x},{y}): {entry.reason.message}\n".bytes
}

// The lines that list these labels as keyed. `shown` has their keys.
pub spec fn keyed_listing(keyed: [Placed], wanted: Labels, shown: Labels) -> [u8] {
  keyed.flat_map(entry => keyed_line(entry, wanted, shown))
}

spec fn keyed_line(entry: Placed, wanted: Labels, shown: Labels) -> [u8] {
  opaque
  Point { line_number, x, y } = wanted.points.get(entry.label) else return []
  "keyed label ".bytes
    + Encoding.unicode.cells_text(wanted.cells_of(entry.label))
    + " (line {line_number}, at {x},{y}): ".bytes
    + Encoding.unicode.cells_text(shown.cells_of(entry.label))
    + " on page {entry.page + 1}\n".bytes
}

// The lines that list the pages that go without their numbers.
pub spec fn unnumbered_listing(laid_out: Chart, plan: Plan) -> [u8] {
  if not laid_out.settings.with_numbers { return [] }
  outcomes = laid_out.numbering + plan.key_pages.map(one => one.number_outcome(laid_out.settings))
  unnumbered_lines(outcomes, outcomes.size)
}

// Those for the first `count` pages.
spec fn unnumbered_lines(outcomes: [numbers.Outcome], count: Int) -> [u8] {
  decreases count

  if count <= 0 { return [] }
  earlier = unnumbered_lines(outcomes, count - 1)
  some(:left_out(reason)) = outcomes.get(count - 1) else return earlier
  earlier + unnumbered_line(count - 1, reason)
}

spec fn unnumbered_line(page: Int, reason: numbers.Reason) -> [u8] {
  opaque
  "page {page + 1} has no number: {reason.message}\n".bytes
}

// The lines that warn of these regions.
pub spec fn warnings(crowded: [Packed], laid_out: Chart) -> [u8] {
  crowded.flat_map(part => warning_lines(part.held, laid_out))
}

spec fn warning_lines(crowded: [Region], laid_out: Chart) -> [u8] {
  crowded.flat_map(region => warning_line(region, laid_out))
}

spec fn warning_line(region: Region, laid_out: Chart) -> [u8] {
  opaque
  Region { left, top, right, bottom, first_x } = region
  "warning: lines too close to feel apart from {left},{top} to {right},{bottom}".bytes
    + ", starting on page {laid_out.page_with(first_x, top) + 1}\n".bytes
}

// A record of what was written after the layout.
pub data Reported {
  warnings: ProofOnly<List<u8>>,
  keyed: ProofOnly<List<u8>>,
  listing: ProofOnly<List<u8>>,
  unnumbered: ProofOnly<List<u8>>,
}

pub fn print(found: Survey, laid_out: Chart, wanted: Labels, plan: Plan) -> Reported {
  claim if succeeds {
    result.warnings == warnings(found.crowded, laid_out)
      and result.keyed == keyed_listing(plan.keyed, wanted, plan.shown(wanted))
      and result.listing == listing(plan.unplaced, wanted)
      and result.unnumbered == unnumbered_listing(laid_out, plan)
  }

  print_layout(found.counts, laid_out, plan.key_pages.size)
  Reported {
    warnings: print_warnings(found.crowded, laid_out),
    keyed: print_list(plan.keyed, KeyedLines { wanted, shown: plan.shown(wanted) }),
    listing: print_list(plan.unplaced, UnplacedLines { wanted }),
    unnumbered: print_unnumbered(laid_out, plan),
  }
}

// Says how to lay the sheets side by side, and what each break cuts.
fn print_layout(counts: Counts, laid_out: Chart, key_page_count: Size) {
  (across, down) = (laid_out.columns.size, laid_out.rows.size)
  var pages = "{(across * down).with_noun("page", "pages")}, {across} across and {down} down"
  if key_page_count > 0 {
    pages.add(", and {key_page_count.with_noun("key page", "key pages")}")
  }

  write("{pages}\n")
  for axis in Axis.all {
    cell_length = if axis is :x { cell_width } else { laid_out.settings.cell_height }
    spans = if axis is :x { laid_out.columns } else { laid_out.rows }
    _ = print_parts(spans[1..].chunks(lines_per_write).list(), part => {
      var text = ""
      for span in part {
        cut = counts.along(axis)[span.start].with_noun("line", "lines")
        text.add("the break before {axis.name}={span.start * cell_length} cuts {cut}\n")
      }

      text
    })
  }
}

// The regions are already in parts, and are only unpacked as each is worded.
fn print_warnings(crowded: [Packed], laid_out: Chart) -> ProofOnly<List<u8>> {
  claim if succeeds { result == warnings(crowded, laid_out) }

  printed = print_parts(crowded, part => word_warnings(part.regions(), laid_out))
  proof_only(printed.flat_map(text => text))
}

fn word_warnings(crowded: [Region], laid_out: Chart) -> Text {
  claim result == warning_lines(crowded, laid_out)

  word_list(crowded, WarningLines { laid_out })
}

fn print_unnumbered(laid_out: Chart, plan: Plan) -> ProofOnly<List<u8>> {
  claim if succeeds { result == unnumbered_listing(laid_out, plan) }

  if not laid_out.settings.with_numbers { return proof_only([]) }
  outcomes = laid_out.numbering + plan.key_pages.map(one => one.try_number(laid_out.settings))
  print_list(find_unnumbered(outcomes), UnnumberedLines {})
}

data Unnumbered { page: Size, reason: numbers.Reason }

fn find_unnumbered(outcomes: [numbers.Outcome]) -> List<Unnumbered> {
  claim lines_for(result, UnnumberedLines {}) == unnumbered_lines(outcomes, outcomes.size)

  var found = List<Unnumbered>()
  for page, outcome in outcomes {
    invariant lines_for(found, UnnumberedLines {}) == unnumbered_lines(outcomes, page)

    if outcome is :left_out(reason) { found.push(Unnumbered { page, reason }) }
  }

  found
}

// One kind of line in the report. `line` says what's to be printed for an item, and `add_line` is
// proved to add just that.
trait Wording<T> {
  spec line(self, item: T) -> [u8]
  add_line(self, item: T, edit text: Text)
    claim text.bytes == (old text).bytes + @line(item)
}

data WarningLines { laid_out: read Chart }

WarningLines is Wording<Region> {
  spec fn line(self, region: Region) -> [u8] { warning_line(region, @laid_out) }

  fn add_line(self, region: Region, edit text: Text) {
    Region { left, top, right, bottom, first_x } = region
    (index, _) = @laid_out.locate(first_x, top)
    text.add("warning: lines too close to feel apart from {left},{top} to {right},{bottom}")
    text.add(", starting on page {index + 1}\n")
  }
}

data KeyedLines { wanted: read Labels, shown: read Labels }

KeyedLines is Wording<Placed> {
  spec fn line(self, entry: Placed) -> [u8] { keyed_line(entry, @wanted, @shown) }

  fn add_line(self, entry: Placed, edit text: Text) {
    point = @wanted.points[entry.label]
    text.add("keyed label {@wanted.text(entry.label)} (line {point.line_number}")
    text.add(", at {point.x},{point.y}): {@shown.text(entry.label)} on page {entry.page + 1}\n")
  }
}

data UnplacedLines { wanted: read Labels }

UnplacedLines is Wording<Unplaced> {
  spec fn line(self, entry: Unplaced) -> [u8] { unplaced_line(entry, @wanted) }

  fn add_line(self, entry: Unplaced, edit text: Text) {
    point = @wanted.points[entry.label]
    text.add("unplaced label {@wanted.text(entry.label)} (line {point.line_number}")
    text.add(", at {point.x},{point.y}): {entry.reason.message}\n")
  }
}

data UnnumberedLines {}

UnnumberedLines is Wording<Unnumbered> {
  spec fn line(self, entry: Unnumbered) -> [u8] { unnumbered_line(entry.page, entry.reason) }

  fn add_line(self, entry: Unnumbered, edit text: Text) {
    text.add("page {entry.page + 1} has no number: {entry.reason.message}\n")
  }
}

spec fn lines_for<T, W: Wording<T>>(items: [T], wording: W) -> [u8] {
  items.flat_map(item => wording.line(item))
}

// Prints each item's line, and returns a record of them.
fn print_list<T, W: Wording<T>>(items: [T], wording: W) -> ProofOnly<List<u8>> {
  claim if succeeds { result == lines_for(items, wording) }

  parts = items.chunks(lines_per_write).list()
  printed = print_parts(parts, part => word_list(part, wording))
  proof joins_parts(parts, printed, wording)
  proof_only(printed.flat_map(text => text))
}

proof fn joins_parts<T, W: Wording<T>>(parts: [List<T>], texts: [List<u8>], wording: W) {
  require texts.size == parts.size,
    every i in 0..texts.size { texts[i] == lines_for(parts[i], wording) }
  claim texts.flat_map(text => text) == lines_for(parts.flat_map(part => part), wording)

  if parts.size > 0 {
    joins_parts(parts[..parts.size - 1], texts[..texts.size - 1], wording)
  }
}

fn word_list<T, W: Wording<T>>(items: [T], wording: W) -> Text {
  claim result == lines_for(items, wording)

  var text = ""
  for item in items { wording.add_line(item, edit text) }

  text
}

// Words the parts on all cores, and prints them in order.
inline fn print_parts<T>(parts: [T], word: concurrent fn(T) -> Text) -> Printed {
  nothing: Printed = proof_only([])
  cores.fold(
    parts,
    :in_order,
    nothing,
    word,
    (edit printed, take text) => write_part(text, edit printed),
  )
}

fn write_part(text: Str, edit printed: Printed) {
  claim if succeeds {
    Stderr.write(text.bytes) returned :done and printed == old printed + [text.bytes]
  }

  write(text)
  printed = proof_only(printed + [text.bytes])
}

fn write(text: Str) {
  if Stderr.write(text) is not :done { fail Lost {} }
}
