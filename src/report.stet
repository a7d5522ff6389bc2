// Words what the operator should know about a chart. Positions are in the drawing's dots.
part proofs/report

import cores
import unix { Stderr }
import ./batches { Printed }
import ./braille { Encoding }
import ./cells { cell_width }
import ./chart { Chart, Placed, Unplaced }
import ./cuts { Axis, Counts }
import ./labels { Labels, Point }
import ./numbers
import ./plans { Plan }
import ./regions { Packed, Region }
import ./survey { Survey }

const lines_per_write = 512

// Some of the report couldn't be written.
pub data Lost {}

// The lines that list these labels as unplaced.
pub spec fn listing(unplaced: [Unplaced], wanted: Labels) -> [u8] {
  lines_of(UnplacedList { unplaced, wanted }, 0, unplaced.size)
}

spec fn unplaced_line(entry: Unplaced, wanted: Labels) -> [u8] {
  opaque
  Point { line_number, x, y } = wanted.points.get(entry.label) else return []
  "unplaced label ".bytes
    + Encoding.unicode.cells_text(wanted.cells_of(entry.label))
    + " (line {line_number}, at {x},{y}): {entry.reason.message}\n".bytes
}

// The lines that list these labels as keyed. `shown` has their keys.
pub spec fn keyed_listing(keyed: [Placed], wanted: Labels, shown: Labels) -> [u8] {
  lines_of(KeyedList { keyed, wanted, shown }, 0, keyed.size)
}

spec fn keyed_line(entry: Placed, wanted: Labels, shown: Labels) -> [u8] {
  opaque
  Point { line_number, x, y } = wanted.points.get(entry.label) else return []
  "keyed label ".bytes
    + Encoding.unicode.cells_text(wanted.cells_of(entry.label))
    + " (line {line_number}, at {x},{y}): ".bytes
    + Encoding.unicode.cells_text(shown.cells_of(entry.label))
    + " on page {entry.page + 1}\n".bytes
}

// The lines that list the pages that go without their numbers.
pub spec fn unnumbered_listing(laid_out: Chart, plan: Plan) -> [u8] {
  if not laid_out.settings.with_numbers { return [] }
  count = laid_out.numbering.size + plan.key_pages.size
  lines_of(UnnumberedList { laid_out, plan }, 0, count)
}

spec fn unnumbered_line(outcomes: [numbers.Outcome], page: Int) -> [u8] {
  opaque
  some(:left_out(reason)) = outcomes.get(page) else return []
  "page {page + 1} has no number: {reason.message}\n".bytes
}

// The lines that warn of these regions.
pub spec fn warnings(crowded: [Packed], laid_out: Chart) -> [u8] {
  crowded.flat_map(part => warning_lines(part.held, laid_out))
}

spec fn warning_lines(crowded: [Region], laid_out: Chart) -> [u8] {
  crowded.flat_map(region => warning_line(region, laid_out))
}

spec fn warning_line(region: Region, laid_out: Chart) -> [u8] {
  opaque
  Region { left, top, right, bottom, first_x } = region
  "warning: lines too close to feel apart from {left},{top} to {right},{bottom}".bytes
    + ", starting on page {laid_out.page_with(first_x, top) + 1}\n".bytes
}

// A record of what was written after the layout.
pub data Reported {
  warnings: ProofOnly<List<u8>>,
  keyed: ProofOnly<List<u8>>,
  listing: ProofOnly<List<u8>>,
  unnumbered: ProofOnly<List<u8>>,
}

pub fn print(found: Survey, laid_out: Chart, wanted: Labels, plan: Plan) -> Reported {
  claim if succeeds {
    result.warnings == warnings(found.crowded, laid_out)
      and result.keyed == keyed_listing(plan.keyed, wanted, plan.shown(wanted))
      and result.listing == listing(plan.unplaced, wanted)
      and result.unnumbered == unnumbered_listing(laid_out, plan)
  }

  Plan { keyed, unplaced, .. } = plan
  print_layout(found.counts, laid_out, plan.key_pages.size)
  Reported {
    warnings: print_warnings(found.crowded, laid_out),
    keyed: print_list(KeyedList { keyed, wanted, shown: plan.shown(wanted) }, keyed.size),
    listing: print_list(UnplacedList { unplaced, wanted }, unplaced.size),
    unnumbered: print_unnumbered(laid_out, plan),
  }
}

// Says how to lay the sheets side by side, and what each break cuts.
fn print_layout(counts: Counts, laid_out: Chart, key_page_count: Size) {
  (across, down) = (laid_out.columns.size, laid_out.rows.size)
  var pages = "{(across * down).with_noun("page", "pages")}, {across} across and {down} down"
  if key_page_count > 0 {
    pages.add(", and {key_page_count.with_noun("key page", "key pages")}")
  }

  write("{pages}\n")
  for axis in Axis.all {
    cell_length = if axis is :x { cell_width } else { laid_out.settings.cell_height }
    spans = if axis is :x { laid_out.columns } else { laid_out.rows }
    _ = print_parts(spans[1..].chunks(lines_per_write).list(), part => {
      var text = ""
      for span in part {
        cut = counts.along(axis)[span.start].with_noun("line", "lines")
        text.add("the break before {axis.name}={span.start * cell_length} cuts {cut}\n")
      }

      text
    })
  }
}

// The regions are already in parts, and are only unpacked as each is worded.
fn print_warnings(crowded: [Packed], laid_out: Chart) -> ProofOnly<List<u8>> {
  claim if succeeds { result == warnings(crowded, laid_out) }

  printed = print_parts(crowded, part => word_warnings(part.regions(), laid_out))
  proof_only(printed.flat_map(text => text))
}

fn word_warnings(crowded: [Region], laid_out: Chart) -> Text {
  claim result == warning_lines(crowded, laid_out)

  var text = ""
  for region in crowded { add_warning(region, laid_out, edit text) }

  text
}

fn add_warning(region: Region, laid_out: Chart, edit text: Text) {
  claim text.bytes == (old text).bytes + warning_line(region, laid_out)

  Region { left, top, right, bottom, first_x } = region
  (index, _) = laid_out.locate(first_x, top)
  text.add("warning: lines too close to feel apart from {left},{top} to {right},{bottom}")
  text.add(", starting on page {index + 1}\n")
}

fn print_unnumbered(laid_out: Chart, plan: Plan) -> ProofOnly<List<u8>> {
  claim if succeeds { result == unnumbered_listing(laid_out, plan) }

  if not laid_out.settings.with_numbers { return proof_only([]) }
  print_list(UnnumberedList { laid_out, plan }, laid_out.numbering.size + plan.key_pages.size)
}

// A list in the report. `line` says what's to be printed for an item, and `add_line` is proved to
// add just that. It goes by index, so that millions of pages needn't be gathered to be listed.
trait Listing {
  spec line(self, index: Int) -> [u8]
  add_line(self, index: Size, edit text: Text)
    claim text.bytes == (old text).bytes + @line(index)
}

data KeyedList { keyed: [Placed], wanted: read Labels, shown: read Labels }

KeyedList is Listing {
  spec fn line(self, index: Int) -> [u8] {
    if @keyed.get(index) is some(entry) { keyed_line(entry, @wanted, @shown) } else { [] }
  }

  fn add_line(self, index: Size, edit text: Text) {
    entry = @keyed[index]
    point = @wanted.points[entry.label]
    text.add("keyed label {@wanted.text(entry.label)} (line {point.line_number}")
    text.add(", at {point.x},{point.y}): {@shown.text(entry.label)} on page {entry.page + 1}\n")
  }
}

data UnplacedList { unplaced: [Unplaced], wanted: read Labels }

UnplacedList is Listing {
  spec fn line(self, index: Int) -> [u8] {
    if @unplaced.get(index) is some(entry) { unplaced_line(entry, @wanted) } else { [] }
  }

  fn add_line(self, index: Size, edit text: Text) {
    entry = @unplaced[index]
    point = @wanted.points[entry.label]
    text.add("unplaced label {@wanted.text(entry.label)} (line {point.line_number}")
    text.add(", at {point.x},{point.y}): {entry.reason.message}\n")
  }
}

// It has an item for every page, and no line for one that has its number.
data UnnumberedList { laid_out: read Chart, plan: read Plan }

UnnumberedList is Listing {
  spec fn line(self, page: Int) -> [u8] {
    for_keys = @plan.key_pages.map(one => one.number_outcome(@laid_out.settings))
    unnumbered_line(@laid_out.numbering + for_keys, page)
  }

  fn add_line(self, page: Size, edit text: Text) {
    outcome = @laid_out.numbering.get(page)
      else @plan.key_pages[page - @laid_out.numbering.size].try_number(@laid_out.settings)
    if outcome is :left_out(reason) {
      text.add("page {page + 1} has no number: {reason.message}\n")
    }
  }
}

// The lines for the items from `start` up to `end`, in order.
spec fn lines_of<L: Listing>(list: L, start: Int, end: Int) -> [u8] {
  decreases end - start

  if end <= start { return [] }
  lines_of(list, start, end - 1) + list.line(end - 1)
}

// Prints the lines for a list of `count` items, and returns a record of them.
fn print_list<L: Listing>(list: L, count: Size) -> ProofOnly<List<u8>> {
  claim if succeeds { result == lines_of(list, 0, count) }

  starts = List.filled_by(count.ceil_div(lines_per_write), part => part * lines_per_write)
  printed = print_parts(starts, start => word_part(list, count, start))
  proof joins_parts(list, count, printed)
  proof_only(printed.flat_map(text => text))
}

fn word_part<L: Listing>(list: L, count: Size, start: Size) -> Text {
  claim result == part_lines(list, count, start)

  var text = ""
  for index in start..min(start + lines_per_write, count) { list.add_line(index, edit text) }

  text
}

// Words the parts on all cores, and prints them in order.
inline fn print_parts<T>(parts: [T], word: concurrent fn(T) -> Text) -> Printed {
  nothing: Printed = proof_only([])
  cores.fold(
    parts,
    :in_order,
    nothing,
    word,
    (edit printed, take text) => write_part(text, edit printed),
  )
}

fn write_part(text: Str, edit printed: Printed) {
  claim if succeeds {
    Stderr.write(text.bytes) returned :done and printed == old printed + [text.bytes]
  }

  write(text)
  printed = proof_only(printed + [text.bytes])
}

fn write(text: Str) {
  if Stderr.write(text) is not :done { fail Lost {} }
}
