// Compares all that the command writes with what the plain versions give, on generated input.
import server/scenarios { CommandResult, run_command, write_file }
import ../breaks { Percent }
import ../chart { Chart }
import ../cuts { Counts }
import ../drawing { Drawing }
import ../labels { Labels }
import ../main { CellDots, with_tool }
import ../placement { Reach }
import ../plain
import ../sketches { Label, on_paper, random_labels, raw_file, strokes, wordy_labels }
import ../source { Source }

type Side = Int where 1 <= it <= 40
type Small = Int where 1 <= it <= 10

data Request {
  width: Small,
  height: Small,
  dots: CellDots,
  min_fill: Percent,
  line_width: Small,
  reach: Reach,
  gap: Small,
  with_numbers: Bool,
}

// Works out all that the command should write, from the plain versions.
fn Request.expected(self, picture: Drawing, wanted: [Label], with_keys: Bool) -> CommandResult {
  cell_height = @dots / 2
  counts = Counts {
    columns: List.filled_by(
      picture.width.ceil_div(2),
      at => plain.lines_cut(picture, :x, 2 * at, @line_width),
    ),
    lines: List.filled_by(
      picture.height.ceil_div(cell_height),
      at => plain.lines_cut(picture, :y, cell_height * at, @line_width),
    ),
  }

  settings = on_paper(
    @width,
    @height,
    cell_height: cell_height,
    min_fill: @min_fill,
    reach: @reach,
    with_numbers: @with_numbers,
  )

  // The plain version takes only the pages from the chart, and finds the points for itself.
  laid_out = Chart.new(Source.of(picture), counts, Labels.new(), settings)
  plain.Embossed { text: pages, unplaced, keyed, key_page_count, numbering } =
    plain.emboss(picture, laid_out, wanted, :unicode, with_keys)
  lefts = plain.page_starts(counts.columns, @width, @min_fill)
  tops = plain.page_starts(counts.lines, @height, @min_fill)
  var stderr = "{(lefts.size * tops.size).with_noun("page", "pages")}, {lefts.size} across and {tops.size} down"
  stderr.add(match key_page_count {
    0 => "\n"
    1 => ", and 1 key page\n"
    else => ", and {key_page_count} key pages\n"
  })

  for at in lefts[1..] {
    cut = counts.columns[at].with_noun("line", "lines")
    stderr.add("the break before x={2 * at} cuts {cut}\n")
  }

  for at in tops[1..] {
    cut = counts.lines[at].with_noun("line", "lines")
    stderr.add("the break before y={cell_height * at} cuts {cut}\n")
  }

  for region in plain.find_crowded(picture, @gap) {
    row = tops.count(at => cell_height * at <= region.top) - 1
    number = row * lefts.size + lefts.count(at => 2 * at <= region.first_x)
    stderr.add("warning: lines too close to feel apart from {region.left},{region.top}")
    stderr.add(" to {region.right},{region.bottom}, starting on page {number}\n")
  }

  for entry in keyed {
    label = wanted[entry.label].trimmed()
    key = Label { ..label, cells: entry.key }
    stderr.add("keyed label {label.text()} (line {label.line_number}")
    stderr.add(", at {label.x},{label.y}): {key.text()} on page {entry.page + 1}\n")
  }

  for entry in unplaced {
    label = wanted[entry.label].trimmed()
    stderr.add("unplaced label {label.text()} (line {label.line_number}")
    stderr.add(", at {label.x},{label.y}): {entry.reason.message}\n")
  }

  for index, outcome in numbering {
    if outcome is :left_out(reason) {
      stderr.add("page {index + 1} has no number: {reason.message}\n")
    }
  }

  CommandResult {
    exit_code: if unplaced.is_empty() { 0 } else { 1 },
    stdout: pages.utf8_lossy(),
    stderr,
  }
}

fn expect_plain_result(request: Request, picture: Drawing, wanted: [Label], with_keys: Bool) {
  with_tool(() => {
    write_file("raw.pbm", raw_file(picture))
    write_file("labels", wanted.map(label => label.line()).join(""))
    paper = "--width {request.width} --height {request.height} --dots {request.dots}"
    cutting = "--min-fill {request.min_fill} --line-width {request.line_width}"
    spacing = "--reach {request.reach} --gap {request.gap}"
    keys = if with_keys { "--keys" } else { "" }
    numbers = if request.with_numbers { "--numbers" } else { "" }
    expect run_command("raw.pbm --labels labels {paper} {cutting} {spacing} {keys} {numbers}")
      == request.expected(picture, wanted, with_keys)
  })
}

test "all that's written for a raw file matches the plain versions" (
  width: Side,
  height: Side,
  request: Request,
  seed: u32,
) with scenarios {
  (picture, wanted) = (strokes(width, height, seed), random_labels(width, height, seed))
  expect_plain_result(request, picture, wanted, with_keys: false)
}

test "all that's written with keys matches the plain versions" (
  width: Side,
  height: Side,
  request: Request,
  seed: u32,
) with scenarios {
  (picture, wanted) = (strokes(width, height, seed), wordy_labels(width, height, seed))
  expect_plain_result(request, picture, wanted, with_keys: true)
}

// Generated paper is often too small for any entry.
test "it matches too where there are several key pages" with scenarios {
  request = Request {
    width: 10,
    height: 6,
    dots: 6,
    min_fill: 75,
    line_width: 4,
    reach: 2,
    gap: 1,
    with_numbers: each(false, true),
  }

  seed = u32(each(0..30))
  expect_plain_result(request, strokes(40, 40, seed), wordy_labels(40, 40, seed), with_keys: true)
}
