// The command line, and the steps of a run.
part promises

import cli
import cores
import io
import system
import tasks
import ./batches
import ./braille { Encoding }
import ./breaks { PageLength, Percent }
import ./chart { Chart }
import ./crowding { Gap }
import ./cuts { LineWidth }
import ./key_pages
import ./labels { Labels }
import ./pbm
import ./placement { Reach }
import ./plans { Plan }
import ./report
import ./source { Source }
import ./survey

pub type CellDots = Int where it == 6 or it == 8, "has to be 6 or 8"

// Repacks a PBM drawing, or - for standard input, into pages of braille cells for an embosser.
data Options {
  drawing: cli.FileOrDash,
  width: PageLength,            // cells on each line of a page
  height: PageLength,           // lines on a page
  labels: cli.File?,            // a line for each label: x, y and Unicode braille
  dots: CellDots = 6,           // dots in a cell, 6 or 8
  format: Encoding = :unicode,  // how to write the cells
  min_fill: Percent = 75,       // the percent of a page that has to come before a break
  line_width: LineWidth = 4,    // the most dots across that count as one line
  reach: Reach = 4,             // the most cells from a label to its point
  gap: Gap = 2,                 // warn of lines with fewer blank dots between them
  keys: Bool,                   // give a short key to a label that doesn't fit, and add key pages
  numbers: Bool,                // put a braille page number at the bottom right of each sheet
} where format is :unicode or dots == 6, "BRF can't hold eight-dot cells"

Options is cli.Cli { drawing as "DRAWING", format as "--format" }

const exit_unplaced_labels: u8 = 1
const exit_bad_input: u8 = 2
const exit_lost_output: u8 = 3

// A smaller drawing takes less time than starting the threads would.
const min_dots_for_threads = 2_000_000

// The blank lines and cells that lead up to a number are written out, and take memory.
const max_numbered_side = 10_000

type Failure = bad_input(Text) | lost_output(Text)

fn main() -> u8 {
  run(read_options()) catch failure {
    match failure {
      cli.Error(e) => cli.report(e)
      io.Error(e) => report_error(exit_bad_input, e.unquoted())
      Failure.bad_input(message) => report_error(exit_bad_input, message)
      Failure.lost_output(message) => report_error(exit_lost_output, message)
    }
  }
}

fn read_options() -> Options {
  // A second --labels would otherwise replace the first, whose labels would go missing unnoticed.
  options = cli.read<Options>("tactile", reject_repeats: true)

  // `reject_repeats` only covers the options that take a value.
  for flag in ["--keys", "--numbers"] {
    if Env.args().count(argument => argument == flag) > 1 {
      fail cli.invalid("tactile", "{system.unquoted_line(flag)} was given twice")
    }
  }

  if options.numbers and max(options.width, options.height) > max_numbered_side {
    fail Failure.bad_input("the paper is too large to write out as far as a number")
  }

  options
}

fn run(options: Options) -> u8 {
  // Nothing but the pages goes to standard output, and no file is changed.
  claim never uses Stdout except [batches.print]
  claim never uses batches.print except [batches.write_pages]
  claim never uses files except [files.read]

  // The drawing is embossed just once.
  claim never uses batches.write_pages except [emboss]
  claim emboss.calls.size <= 1

  // It keeps to the options, and exits with 0 only if every label was placed or keyed.
  claim if succeeds {
    any emboss(_, given) returned done {
      given == options and (result == 0) == done.plan.unplaced.is_empty()
    }
  }

  picture = open_drawing(options.drawing)
  if picture.width * picture.height < min_dots_for_threads { cores.at_most(1) }
  if emboss(picture, options).plan.unplaced.is_empty() { 0 } else { exit_unplaced_labels }
}

// Writes the report and the pages. promises.stet spells out each rule.
fn emboss(picture: Source, options: Options) -> Embossed {
  // The drawing
  claim if succeeds { result.is_laid_out_as_asked(picture, options) }
  claim if succeeds { result.has_best_breaks(picture, options) }
  claim if succeeds { result.warns_of_close_lines(picture, options) }
  claim if succeeds { result.numbers_its_pages(picture, options) }

  // The labels
  claim if succeeds { result.loses_no_label(options) }
  claim if succeeds { result.places_labels_fairly(picture) }
  claim if succeeds { result.names_the_right_points(picture, options) } by {
    result.has_every_point(picture)
  }

  // The keys, which are added to labels that are placed in full just once
  claim batches.place_labels.calls.size <= 1
  claim if succeeds { result.keeps_labels_in_full() }
  claim if succeeds { result.has_keys_only_if_asked(options) }
  claim if succeeds { result.explains_its_keys() }

  // The pages, which aren't started again, even after a failure
  claim batches.write_pages.calls.size <= 1
  claim if succeeds { result.keeps_to_its_dots(options) }
  claim if succeeds { result.writes_every_page(picture, options) }

  // The labels are read while the other cores get on with the drawing.
  (found, wanted) = tasks.all(
    () => survey.run(picture, options.survey_rules(), survey.best_band_height(picture.width)),
    () => read_labels(options.labels, options.dots),
  )

  laid_out = Chart.new(picture, found.counts, wanted, options.settings())
  (plan, in_full, left_over) = plan_labels(picture, laid_out, wanted, options.keys)

  // The report comes first, so that it's complete even if the pages' reader goes away.
  attempt = some(report.print(found, laid_out, wanted, plan)) catch _ { none }
  pages = write_plan(picture, laid_out, wanted, plan, options.format)

  // Only the exit code is likely to get through, and without it a lost warning would go unnoticed.
  reported = attempt else fail Failure.lost_output("the report is incomplete")
  Embossed { found, laid_out, wanted, in_full, left_over, plan, reported, pages }
}

fn Options.survey_rules(self) -> survey.Rules {
  survey.Rules { cell_height: @dots / 2, line_width: @line_width, gap: @gap }
}

fn Options.settings(self) -> chart.Settings {
  chart.Settings {
    page_width: @width,
    page_height: @height,
    cell_height: @dots / 2,
    min_fill: @min_fill,
    reach: @reach,
    with_numbers: @numbers,
  }
}

// Places the labels in full, and then any keys. For the claims, it also returns how the labels
// stood in between.
inline fn plan_labels(
  picture: Source,
  laid_out: Chart,
  wanted: Labels,
  with_keys: Bool,
) -> (Plan, ProofOnly<List<batches.Batch>>, ProofOnly<List<chart.Unplaced>>) {
  proved require laid_out.reaches(picture.width, picture.height)

  (in_full, left_over) =
    batches.place_labels(picture, laid_out, wanted, batches.best_size(picture, laid_out.settings))
  spec without_keys = (in_full, left_over)
  plan = if with_keys {
    plans.add_keys(picture, laid_out, wanted, in_full, left_over)
  } else {
    Plan { batches: in_full, unplaced: left_over }
  }

  (plan, proof_only(without_keys.0), proof_only(without_keys.1))
}

// Writes the drawing's pages, and then the key pages.
inline fn write_plan(
  picture: Source,
  laid_out: Chart,
  wanted: Labels,
  plan: Plan,
  format: Encoding,
) -> batches.Printed {
  proved require laid_out.reaches(picture.width, picture.height)
  proved require plan.is_complete(laid_out, wanted), plan.key_pages_fit(laid_out.settings)

  ending = key_pages.write(plan.key_pages, laid_out.settings, format)
  shown = plan.shown(wanted)
  batches.write_pages(picture, laid_out, shown, plan.batches, format, ending.text()) catch e {
    fail Failure.lost_output("the output is incomplete: {e.unquoted()}")
  }
}

fn open_drawing(file: cli.FileOrDash) -> Source {
  Source.open(file.path()) catch pbm.Problem(problem) {
    fail Failure.bad_input("{file.text()}: {problem.message}")
  }
}

fn read_labels(given: cli.File?, dots: CellDots) -> Labels {
  claim if succeeds and dots == 6 { result.has_six_dots() }
  claim if succeeds and given is not none {
    any labels.read(_, _) returned in_file { in_file == result }
  }

  file = given else return Labels.new()
  labels.read(file.path(), has_eight_dots: dots == 8) catch labels.BadLine(e) {
    fail Failure.bad_input("{file.text()}:{e.line_number}: {e.problem.message}")
  }
}

fn report_error(exit_code: u8, message: Str) -> u8 {
  io.report(exit_code, "tactile: {system.unquoted_line(message)}")
}
