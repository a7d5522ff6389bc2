// The command line, and the steps of a run.
import cli
import cores
import io
import system
import tasks
import ./batches
import ./braille { Encoding }
import ./breaks { PageLength, Percent }
import ./chart { Chart }
import ./crowding { Gap }
import ./cuts { LineWidth }
import ./key_pages
import ./labels { Labels }
import ./pbm
import ./placement { Reach }
import ./plans { Plan }
import ./report
import ./source { Source }
import ./survey

pub type CellDots = Int where it == 6 or it == 8, "has to be 6 or 8"

// Repacks a PBM drawing, or - for standard input, into pages of braille cells for an embosser.
data Options {
  drawing: cli.FileOrDash,
  width: PageLength,            // cells on each line of a page
  height: PageLength,           // lines on a page
  labels: cli.File?,            // a line for each label: x, y and Unicode braille
  dots: CellDots = 6,           // dots in a cell, 6 or 8
  format: Encoding = :unicode,  // how to write the cells
  min_fill: Percent = 75,       // the percent of a page that has to come before a break
  line_width: LineWidth = 4,    // the most dots across that count as one line
  reach: Reach = 4,             // the most cells from a label to its point
  gap: Gap = 2,                 // warn of lines with fewer blank dots between them
  keys: Bool,                   // give a short key to a label that doesn't fit, and add key pages
  numbers: Bool,                // put a braille page number at the bottom right of each sheet
} where format is :unicode or dots == 6, "BRF can't hold eight-dot cells"

Options is cli.Cli { drawing as "DRAWING", format as "--format" }

const exit_unplaced_labels: u8 = 1
const exit_bad_input: u8 = 2
const exit_lost_output: u8 = 3

// A smaller drawing takes less time than starting the threads would.
const min_dots_for_threads = 2_000_000

// The blank lines and cells that lead up to a number are written out, and take memory.
const max_numbered_side = 10_000

type Failure = bad_input(Text) | lost_output(Text)

// What a run worked out, and a record of what it wrote. `in_full` and `left_over` are how the
// labels stood before any keys were added.
data Embossed {
  found: survey.Survey,
  laid_out: Chart,
  wanted: Labels,
  in_full: ProofOnly<List<batches.Batch>>,
  left_over: ProofOnly<List<chart.Unplaced>>,
  plan: Plan,
  reported: report.Reported,
  pages: batches.Printed,
}

spec fn Embossed.shown(self) -> Labels { @plan.shown(@wanted) }

fn main() -> u8 {
  run(read_options()) catch failure {
    match failure {
      cli.Error(e) => cli.report(e)
      io.Error(e) => report_error(exit_bad_input, e.unquoted())
      Failure.bad_input(message) => report_error(exit_bad_input, message)
      Failure.lost_output(message) => report_error(exit_lost_output, message)
    }
  }
}

fn read_options() -> Options {
  // A second --labels would otherwise replace the first, whose labels would go missing unnoticed.
  options = cli.read<Options>("tactile", reject_repeats: true)

  // `reject_repeats` only covers the options that take a value.
  for flag in ["--keys", "--numbers"] {
    if Env.args().count(argument => argument == flag) > 1 {
      fail cli.invalid("tactile", "{system.unquoted_line(flag)} was given twice")
    }
  }

  if options.numbers and max(options.width, options.height) > max_numbered_side {
    fail Failure.bad_input("the paper is too large to write out as far as a number")
  }

  options
}

fn run(options: Options) -> u8 {
  // Nothing but the pages goes to standard output, and no file is changed.
  claim never uses Stdout except [batches.print]
  claim never uses batches.print except [batches.write_pages]
  claim never uses files except [files.read]

  // The drawing is embossed just once.
  claim never uses batches.write_pages except [emboss]
  claim emboss.calls.size <= 1

  // It keeps to the options, and exits with 0 only if every label was placed or keyed.
  claim if succeeds {
    any emboss(_, given) returned done {
      given == options and (result == 0) == done.plan.unplaced.is_empty()
    }
  }

  picture = open_drawing(options.drawing)
  if picture.width * picture.height < min_dots_for_threads { cores.at_most(1) }
  if emboss(picture, options).plan.unplaced.is_empty() { 0 } else { exit_unplaced_labels }
}

// Writes the report and the pages. rules.stet says what a reader then finds on them.
fn emboss(picture: Source, options: Options) -> Embossed {
  // The pages reach the drawing's last column and row.
  claim if succeeds { result.laid_out.reaches(picture.width, picture.height) }

  // They're for the paper, the cells and the reach that were asked for.
  claim if succeeds {
    chart.Settings { page_width, page_height, cell_height, reach, .. } = result.laid_out.settings
    page_width == options.width
      and page_height == options.height
      and 2 * cell_height == options.dots
      and reach == options.reach
  }

  // The labels are those that were read, if a file of them was named.
  claim if succeeds and options.labels is not none {
    any labels.read(_, _) returned in_file { in_file == result.wanted }
  }

  // Each label or its key is whole on a page, or else the report lists it as unplaced, and none is
  // in two places.
  claim if succeeds {
    result.plan.is_complete(result.laid_out, result.wanted)
      and result.reported.listing == report.listing(result.plan.unplaced, result.wanted)
  }

  // The labels are placed in full just once, and keys move or lose none of those.
  claim batches.place_labels.calls.size <= 1
  claim if succeeds {
    (any batches.place_labels(_, _, _, _) returned first {
      first.0 == result.in_full and first.1 == result.left_over
    })
      and batches.accounts_for(result.wanted, result.in_full, result.left_over)
      and result.plan.only_adds_keys(result.in_full, result.wanted)
  }

  // There are keys only if they're asked for.
  claim if succeeds and not options.keys {
    Plan { batches: planned, unplaced, keyed, shortened, .. } = result.plan
    planned == result.in_full
      and unplaced == result.left_over
      and keyed.is_empty()
      and shortened is none
  }

  // The key pages explain just the keys that are on the drawing, and the report lists those.
  claim if succeeds {
    result.plan.explains_its_keys(result.wanted)
      and result.plan.key_pages_fit(result.laid_out.settings)
      and result.reported.keyed
        == report.keyed_listing(result.plan.keyed, result.wanted, result.shown())
  }

  // No label or key on a six-dot page has dot 7 or 8.
  claim if succeeds and options.dots == 6 {
    result.wanted.has_six_dots() and result.shown().has_six_dots()
  }

  // Each break cuts the fewest of the drawing's lines, among the positions that are allowed for it.
  claim every contents: List<u8> {
    if succeeds and picture.holds(contents) {
      result.found.counts.are_of(
        picture.dots(contents),
        picture.height,
        options.dots / 2,
        options.line_width,
      )
        and breaks.is_best_split(
          result.laid_out.columns,
          result.found.counts.columns,
          breaks.Rules { page_length: options.width, min_fill: options.min_fill },
        )
        and breaks.is_best_split(result.laid_out.rows, result.found.counts.lines, breaks.Rules {
          page_length: options.height,
          min_fill: options.min_fill,
        })
    }
  }

  // A placed label is by its point and off the others', on its side of the lines, and clear of all
  // else. An unplaced one has no such spot. That's so of the labels in full, and again once the
  // keys are among them.
  claim every contents: List<u8> {
    if succeeds and picture.holds(contents) {
      batches.is_fair_plan(
        result.in_full, result.left_over, result.laid_out, picture, contents, result.wanted,
      )
    }
  }

  claim every contents: List<u8> {
    if succeeds and picture.holds(contents) {
      batches.is_fair_plan(
        result.plan.batches,
        result.plan.unplaced,
        result.laid_out,
        picture,
        contents,
        result.shown(),
      )
    }
  }

  // Those other points are just those of the labels that are inside the drawing.
  claim if succeeds {
    result.laid_out.points.are_of(result.wanted, picture.width, picture.height, options.dots / 2)
  }

  // A label or key is never nearer to another label's point on its page than to its own.
  claim every contents: List<u8> {
    if succeeds and picture.holds(contents) {
      every batch in result.plan.batches {
        every entry in batch.placed {
          result.laid_out.names_its_point(picture.width, picture.height, result.shown(), entry)
        }
      }
    }
  }

  // What's written is the text of every page, with the drawing's cells, the labels and the number.
  claim every contents: List<u8> {
    if succeeds and picture.holds(contents) {
      result.pages.size == result.plan.batches.size + 1 and every i, batch in result.plan.batches {
        result.pages[i] == batch.pages_text(
          result.laid_out,
          picture.dots(contents),
          result.shown(),
          options.format,
        )
      }
    }
  }

  // The key pages come last.
  claim if succeeds {
    result.pages.last()
      == key_pages.text(result.plan.key_pages, result.laid_out.settings, options.format)
  }

  // If numbers are asked for, each page has its own if there's room, or else the report lists it.
  claim every contents: List<u8> {
    if succeeds and picture.holds(contents) {
      result.laid_out.is_well_numbered(picture.dots(contents))
    }
  }

  claim if succeeds {
    result.laid_out.settings.with_numbers == options.numbers
      and result.plan.key_pages_follow(result.laid_out)
      and result.reported.unnumbered == report.unnumbered_listing(result.laid_out, result.plan)
  }

  // The pages aren't started again, even after a failure.
  claim batches.write_pages.calls.size <= 1

  // The report warns of each dot that's crowded at this gap, or at a narrower one.
  claim every contents: List<u8> {
    if succeeds and picture.holds(contents) {
      survey.warns_of_all(result.found.crowded, picture.dots(contents), picture.height, options.gap)
        and result.reported.warnings == report.warnings(result.found.crowded, result.laid_out)
    }
  }

  settings = chart.Settings {
    page_width: options.width,
    page_height: options.height,
    cell_height: options.dots / 2,
    min_fill: options.min_fill,
    reach: options.reach,
    with_numbers: options.numbers,
  }

  rules = survey.Rules {
    cell_height: settings.cell_height,
    line_width: options.line_width,
    gap: options.gap,
  }

  // The labels are read while the other cores get on with the drawing.
  (found, wanted) = tasks.all(
    () => survey.run(picture, rules, survey.best_band_height(picture.width)),
    () => read_labels(options.labels, options.dots),
  )

  laid_out = Chart.new(picture, found.counts, wanted, settings)
  (in_full, left_over) =
    batches.place_labels(picture, laid_out, wanted, batches.best_size(picture, settings))
  spec without_keys = (in_full, left_over)
  plan = if options.keys {
    plans.add_keys(picture, laid_out, wanted, in_full, left_over)
  } else {
    Plan { batches: in_full, unplaced: left_over }
  }

  prove every contents: List<u8> {
    every entry: chart.Placed {
      if laid_out.fits(picture.dots(contents), plan.shown(wanted), entry) {
        laid_out.names_its_point(picture.width, picture.height, plan.shown(wanted), entry)
      }
    }
  } by {
    laid_out.keeps_labels_by_their_own(
      picture.dots(contents),
      picture.width,
      picture.height,
      wanted,
      plan.shown(wanted),
    )
  }

  // The report comes first, so that it's complete even if the pages' reader goes away.
  attempt = some(report.print(found, laid_out, wanted, plan)) catch _ { none }
  ending = key_pages.write(plan.key_pages, settings, options.format)
  shown = plan.shown(wanted)
  pages = batches.write_pages(
    picture,
    laid_out,
    shown,
    plan.batches,
    options.format,
    ending.text(),
  ) catch e {
    fail Failure.lost_output("the output is incomplete: {e.unquoted()}")
  }

  // Only the exit code is likely to get through, and without it a lost warning would go unnoticed.
  reported = attempt else fail Failure.lost_output("the report is incomplete")
  Embossed {
    found,
    laid_out,
    wanted,
    in_full: proof_only(without_keys.0),
    left_over: proof_only(without_keys.1),
    plan,
    reported,
    pages,
  }
}

fn open_drawing(file: cli.FileOrDash) -> Source {
  Source.open(file.path()) catch pbm.Problem(problem) {
    fail Failure.bad_input("{file.text()}: {problem.message}")
  }
}

fn read_labels(given: cli.File?, dots: CellDots) -> Labels {
  claim if succeeds and dots == 6 { result.has_six_dots() }
  claim if succeeds and given is not none {
    any labels.read(_, _) returned in_file { in_file == result }
  }

  file = given else return Labels.new()
  labels.read(file.path(), has_eight_dots: dots == 8) catch labels.BadLine(e) {
    fail Failure.bad_input("{file.text()}:{e.line_number}: {e.problem.message}")
  }
}

fn report_error(exit_code: u8, message: Str) -> u8 {
  io.report(exit_code, "tactile: {system.unquoted_line(message)}")
}
