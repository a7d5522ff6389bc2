// Words what the operator should know about a chart. Positions are in the drawing's dots.
import ./cells { cell_width }
import ./chart { Chart }
import ./cuts { Axis, Counts }
import ./labels { Label }
import ./regions { Region }

// Says how to lay the sheets side by side, and what each break cuts.
pub fn layout(counts: Counts, laid_out: Chart) -> List<Text> {
  pages = (laid_out.columns.size * laid_out.rows.size).with_noun("page", "pages")
  var lines: List<Text> = ["{pages}, {laid_out.columns.size} across and {laid_out.rows.size} down"]
  for axis in Axis.all {
    cell_length = if axis is :x { cell_width } else { laid_out.settings.cell_height }
    spans = if axis is :x { laid_out.columns } else { laid_out.rows }
    for span in spans[1..] {
      cut = counts.along(axis)[span.start].with_noun("line", "lines")
      lines.push("the break before {axis.name}={span.start * cell_length} cuts {cut}")
    }
  }

  lines
}

pub fn unplaced_label(label: Label, reason: chart.Reason) -> Text {
  place = "line {label.line_number}, at {label.x},{label.y}"
  "unplaced label {label.text()} ({place}): {reason.message}"
}

pub fn warning(region: Region, laid_out: Chart) -> Text {
  (index, _) = laid_out.locate(region.first_x, region.top)
  corners = "{region.left},{region.top} to {region.right},{region.bottom}"
  "warning: lines too close to feel apart from {corners}, starting on page {index + 1}"
}
