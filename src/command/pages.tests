// The pages of a drawing, and the report on its breaks and crowded lines.
import server/scenarios { CommandResult, run_command, write_file }
import ../main { with_tool }
import ./helpers { labeled, on_large_paper, one_page, printed, run_of_dots, solid_row }

test "each size of cell, and each format" with scenarios {
  with_tool(() => {
    expect on_large_paper("box.pbm") == printed("⠏⠹\n⠉⠉\n")
    expect on_large_paper("box.pbm --dots 8") == printed("⣏⣹\n")
    expect on_large_paper("box.pbm --format brf") == printed("P?\r\nCC\r\n")
    expect on_large_paper("-", "P1 1 1 1") == printed("⠁\n")
  })
}

test "pages come in reading order, and each break is reported" with scenarios {
  with_tool(() => {
    expect run_command("box.pbm --width 1 --height 1") == CommandResult {
      stdout: "⠏\n\u{c}⠹\n\u{c}⠉\n\u{c}⠉\n\u{c}",
      stderr: """
        4 pages, 2 across and 2 down
        the break before x=2 cuts 2 lines
        the break before y=3 cuts 2 lines

        """,
    }
  })
}

test "a break avoids a line that's wider than --line-width" with scenarios {
  with_tool(() => {
    rows = solid_row(12) + run_of_dots(12, 7, 2).repeat(4) + solid_row(12)
    expect labeled(rows, "", "--width 4 --height 2 --line-width 2") == CommandResult {
      stdout: "⠉⠉⠉\n⠤⠤⠤\n\u{c}⠹⠏⠉\n⠼⠧⠤\n\u{c}",
      stderr: "2 pages, 2 across and 1 down\nthe break before x=6 cuts 2 lines\n",
    }
  })
}

test "a blank page keeps its place" with scenarios {
  with_tool(() => {
    result = run_command("- --width 1 --height 1", input: "P1 5 1 10001")
    expect result.stdout == "⠁\n\u{c}\n\u{c}⠁\n\u{c}"
  })
}

test "paper may be of any size" with scenarios {
  with_tool(() => {
    write_file("labels", "3 0 ⠁\n")
    paper = "--width {Int.max_value()} --height {Int.max_value()}"
    expect run_command("box.pbm --labels labels {paper}") == printed("⠏⠹\u{2800}⠁\n⠉⠉\n")
  })
}

test "close lines get a warning, and are embossed as drawn" with scenarios {
  with_tool(() => {
    close = "P1 7 2 0000101 0000101"
    layout = "2 pages, 2 across and 1 down\nthe break before x=4 cuts 0 lines\n"
    expect run_command("- --width 2 --height 1", input: close) == CommandResult {
      stdout: "\n\u{c}⠃⠃\n\u{c}",
      stderr: "{layout}warning: lines too close to feel apart from 4,0 to 6,1, starting on page 2\n",
    }

    expect run_command("- --width 2 --height 1 --gap 1", input: close).stderr == layout
  })
}

test "a wider gap warns of lines that are further apart" with scenarios {
  with_tool(() => {
    expect labeled("00001001 ".repeat(3), "", "--width 40 --height 25 --gap 3") == CommandResult {
      stdout: "__⠇⠸\n\u{c}",
      stderr: "{one_page}warning: lines too close to feel apart from 4,0 to 7,2, starting on page 1\n",
    }
  })
}
