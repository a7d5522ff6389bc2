// The command line, and all of the program's input and output.
import cli
import io
import system
import ./braille { Encoding }
import ./cells
import ./drawing { Drawing }
import ./pbm

type CellDots = Int where it == 6 or it == 8, "has to be 6 or 8"

// Repacks a PBM drawing, or - for standard input, into braille cells for an embosser.
data Options {
  drawing: cli.FileOrDash,
  dots: CellDots = 6,           // dots in a cell, 6 or 8
  format: Encoding = :unicode,  // how to write the cells
} where format is :unicode or dots == 6, "BRF can't hold eight-dot cells"

Options is cli.Cli { drawing as "DRAWING", format as "--format" }

const exit_bad_input: u8 = 2
const exit_lost_output: u8 = 3

type BadInput { message: Text }

fn main() -> u8 {
  options = cli.read<Options>("tactile") catch e { return cli.report(e) }
  picture = read_drawing(options.drawing) catch e { return report_error(exit_bad_input, e.message) }
  print_lines(cells.pack(picture, options.dots / 2), options.format) catch e {
    return report_error(exit_lost_output, "the output is incomplete: {e}")
  }

  0
}

fn read_drawing(file: cli.FileOrDash) -> Drawing {
  bytes = io.reader_or_stdin(file.path()).read_all() catch e {
    fail BadInput { message: e.unquoted() }
  }

  pbm.decode(bytes) catch problem {
    fail BadInput { message: "{file.text()}: {problem.message}" }
  }
}

fn print_lines(lines: [List<u8>], encoding: Encoding) {
  io.with_stdout(add => {
    for line in lines {
      var output = List<u8>()
      for dots in line { encoding.write(dots, edit output) }
      output.push('\n')
      add(output)
    }
  })
}

fn report_error(exit_code: u8, message: Str) -> u8 {
  io.report(exit_code, "tactile: {system.unquoted_line(message)}")
}
