// Words what the operator should know about a chart. Positions are in the drawing's dots.
import cores
import unix { Stderr }
import ./cells { cell_width }
import ./chart { Chart, Unplaced }
import ./cuts { Axis, Counts }
import ./labels { Labels }
import ./regions { Region }
import ./survey { Survey }

const lines_per_write = 512

// Some of the report couldn't be written.
pub data Lost {}

pub fn print(found: Survey, laid_out: Chart, wanted: Labels, unplaced: [Unplaced]) {
  print_layout(found.counts, laid_out)
  print_parts(found.crowded, (part, edit text) => {
    for region in part.regions() { add_warning(region, laid_out, edit text) }
  })

  print_each(unplaced, (entry, edit text) => add_unplaced(entry, wanted, edit text))
}

// Says how to lay the sheets side by side, and what each break cuts.
fn print_layout(counts: Counts, laid_out: Chart) {
  (across, down) = (laid_out.columns.size, laid_out.rows.size)
  write("{(across * down).with_noun("page", "pages")}, {across} across and {down} down\n")
  for axis in Axis.all {
    cell_length = if axis is :x { cell_width } else { laid_out.settings.cell_height }
    spans = if axis is :x { laid_out.columns } else { laid_out.rows }
    print_each(spans[1..], (span, edit text) => {
      cut = counts.along(axis)[span.start].with_noun("line", "lines")
      text.add("the break before {axis.name}={span.start * cell_length} cuts {cut}\n")
    })
  }
}

fn add_warning(region: Region, laid_out: Chart, edit text: Text) {
  Region { left, top, right, bottom, first_x } = region
  (index, _) = laid_out.locate(first_x, top)
  text.add("warning: lines too close to feel apart from {left},{top} to {right},{bottom}")
  text.add(", starting on page {index + 1}\n")
}

fn add_unplaced(entry: Unplaced, wanted: Labels, edit text: Text) {
  point = wanted.points[entry.label]
  text.add("unplaced label {wanted.text(entry.label)} (line {point.line_number}")
  text.add(", at {point.x},{point.y}): {entry.reason.message}\n")
}

fn print_each<T>(items: [T], add_line: concurrent fn(T, edit Text)) {
  print_parts(items.chunks(lines_per_write).list(), (chunk, edit text) => {
    for item in chunk { add_line(item, edit text) }
  })
}

// Words the parts on all cores, and prints them in order.
fn print_parts<T>(parts: [T], add_lines: concurrent fn(T, edit Text)) {
  cores.fold(
    parts,
    :in_order,
    (),
    part => {
      var text = ""
      add_lines(part, edit text)
      text
    },
    (edit _, take text) => write(text),
  )
}

fn write(text: Str) {
  if Stderr.write(text) is not :done { fail Lost {} }
}
