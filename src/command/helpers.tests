// What the tests of the whole command share: ways to run it, what to expect of it, and drawings.
import server/scenarios { CommandResult, run_command, write_file }

pub fn on_large_paper(arguments: Str, input: Str = "") -> CommandResult {
  run_command("--width 40 --height 25 {arguments}", input: input)
}

// Runs on a drawing in which each word is a row. Blank cells come back as _, so that they show.
pub fn labeled(rows: Str, wanted: Str, options: Str) -> CommandResult {
  write_file("chart.pbm", "P1 {rows.find_or_end(' ')} {rows.words().count()} {rows}")
  write_file("labels", wanted)
  result = run_command("chart.pbm --labels labels {options}")
  CommandResult { ..result, stdout: result.stdout.replace("\u{2800}", "_") }
}

pub const one_page = "1 page, 1 across and 1 down\n"

pub fn printed(cells: Str) -> CommandResult {
  CommandResult { stdout: "{cells}\u{c}", stderr: one_page }
}

pub fn refusal(message: Str) -> CommandResult {
  CommandResult { exit_code: 2, stderr: "tactile: {message}\n" }
}

pub fn report_lines(result: CommandResult) -> List<Text> {
  result.stderr.lines().map(line => line.replace("\u{2800}", "_"))
}

pub const nearer_to_another = "all the clear space on its side is nearer to another label's point"

// A row of the drawing for `labeled`, with `size` dots from `start` on.
pub fn run_of_dots(width: Int, start: Int, size: Int) -> Text {
  "{"0".repeat(start)}{"1".repeat(size)}{"0".repeat(width - start - size)} "
}

pub fn solid_row(width: Int) -> Text { "{"1".repeat(width)} " }

// Three level lines, each on a line of cells of its own.
pub fn level_lines(width: Int) -> Text {
  blank = run_of_dots(width, 0, 0)
  "{blank}{run_of_dots(width, 0, 20)}{blank}".repeat(3)
}

// The rows of two boxes that stand side by side, without their top edge.
pub fn two_boxes(width: Int, inner_height: Int) -> Text {
  blanks = "0".repeat(width / 2 - 2)
  "1{blanks}10{blanks}1 ".repeat(inner_height) + solid_row(width)
}
