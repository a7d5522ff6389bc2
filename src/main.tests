// These tests run the real main on a simulated machine. Those in command/ do too, by subject.
import server/scenarios { CommandResult, run_command, write_file }
import ./command/helpers { labeled, on_large_paper, printed, refusal, report_lines, run_of_dots }
import ./sketches { raw_file, strokes }

pub fn with_tool(scene: fn()) {
  scenarios.run(main, autostart: false, files: [("box.pbm", "P1 4 4 1111 1001 1001 1111")], scene)
}

test "each size of cell, and each format" with scenarios {
  with_tool(() => {
    expect on_large_paper("box.pbm") == printed("⠏⠹\n⠉⠉\n")
    expect on_large_paper("box.pbm --dots 8") == printed("⣏⣹\n")
    expect on_large_paper("box.pbm --format brf") == printed("P?\r\nCC\r\n")
    expect on_large_paper("-", "P1 1 1 1") == printed("⠁\n")
  })
}

test "pages come in reading order, and each break is reported" with scenarios {
  with_tool(() => {
    expect run_command("box.pbm --width 1 --height 1") == CommandResult {
      stdout: "⠏\n\u{c}⠹\n\u{c}⠉\n\u{c}⠉\n\u{c}",
      stderr: """
        4 pages, 2 across and 2 down
        the break before x=2 cuts 2 lines
        the break before y=3 cuts 2 lines

        """,
    }
  })
}

test "a blank page keeps its place" with scenarios {
  with_tool(() => {
    result = run_command("- --width 1 --height 1", input: "P1 5 1 10001")
    expect result.stdout == "⠁\n\u{c}\n\u{c}⠁\n\u{c}"
  })
}

test "bad input is refused before anything is written" with scenarios {
  with_tool(() => {
    expect on_large_paper("x") == refusal("x: no such file or folder")
    expect on_large_paper("box.pbm --labels x") == refusal("x: no such file or folder")
    expect on_large_paper("-", "P1 2 2 1")
      == refusal("-: there are fewer pixels than the header says")
  })
}

test "an option that's out of range is refused" with scenarios {
  with_tool(() => {
    for options in ["--dots 7", "--dots 8 --format brf", "--min-fill 101"] {
      result = on_large_paper("box.pbm {options}")
      expect result.exit_code == 2 and result.stdout == ""
    }

    no_paper = run_command("box.pbm --width 0 --height 25")
    expect no_paper.exit_code == 2 and no_paper.stdout == ""
  })
}

test "padding neither moves a label nor makes it too wide" with scenarios {
  with_tool(() => {
    (before, after) = ("\u{2800}".repeat(30), "\u{2800}".repeat(38))
    wanted = "2 1 {before}⠠⠚⠁⠝\n2 10 \u{2800} ⠠⠋⠑⠃\u{2800}\u{2800}⠼⠁ {after}\n"
    expect labeled(run_of_dots(8, 0, 0).repeat(15), wanted, "--width 40 --height 25")
      == printed("⠠⠚⠁⠝\n\n\n⠠⠋⠑⠃__⠼⠁\n")
  })
}

test "the report leaves out a label's padding" with scenarios {
  with_tool(() => {
    wanted = "0 0 \u{2800}⠁⠁⠁⠁  ⠃⠃⠃⠃\u{2800}\n9 9 \u{2800} ⠉ \u{2800}\n"
    expect report_lines(labeled("0", wanted, "--width 7 --height 3 --keys"))[1..] == [
      "keyed label ⠁⠁⠁⠁__⠃⠃⠃⠃ (line 1, at 0,0): ⠅⠁ on page 1",
      "unplaced label ⠉ (line 2, at 9,9): its point is outside the drawing",
    ]
  })
}

test "a bad file of labels is refused" with scenarios {
  with_tool(() => {
    write_file("labels", "0 0 ⠁\n0 0 ⣿\n")
    expect on_large_paper("box.pbm --labels labels")
      == refusal("labels:2: the label uses dot 7 or 8, which needs --dots 8")
  })
}

test "labels aren't lost in a comment whose line ends in just CR" with scenarios {
  with_tool(() => {
    write_file("labels", "# x y label\r3 0 ⠁\r0 3 ⠃\r")
    expect on_large_paper("box.pbm --labels labels")
      == refusal("labels:1: each line has to end in LF or CR LF")
  })
}

test "a file of labels that's cut short doesn't emboss 1 for 100" with scenarios {
  with_tool(() => {
    expect labeled(run_of_dots(16, 0, 0).repeat(3), "6 1 ⠼⠁", "--width 40 --height 25")
      == refusal("labels:1: each line has to end in LF or CR LF")
  })
}

test "a file of labels may be empty, or have just a byte order mark" with scenarios {
  with_tool(() => {
    write_file("labels", each("", "\u{feff}"))
    expect on_large_paper("box.pbm --labels labels") == on_large_paper("box.pbm")
  })
}

test "a second file of labels doesn't quietly replace the first" with scenarios {
  with_tool(() => {
    write_file("title", "3 0 ⠁\n")
    write_file("axes", "0 3 ⠃\n")
    result = on_large_paper("box.pbm --labels title --labels axes")
    expect result.exit_code == 2 and result.stdout == ""
  })
}

test "a flag is refused if it's given twice, as any option is" with scenarios {
  with_tool(() => {
    flag = each("--keys", "--numbers")
    result = on_large_paper("box.pbm {flag} {flag}")
    expect result.exit_code == 2 and result.stdout == ""
    expect result.stderr.contains("{flag} was given twice")
  })
}

test "close lines get a warning, and are embossed as drawn" with scenarios {
  with_tool(() => {
    close = "P1 7 2 0000101 0000101"
    layout = "2 pages, 2 across and 1 down\nthe break before x=4 cuts 0 lines\n"
    expect run_command("- --width 2 --height 1", input: close) == CommandResult {
      stdout: "\n\u{c}⠃⠃\n\u{c}",
      stderr: "{layout}warning: lines too close to feel apart from 4,0 to 6,1, starting on page 2\n",
    }

    expect run_command("- --width 2 --height 1 --gap 1", input: close).stderr == layout
  })
}

test "paper may be of any size" with scenarios {
  with_tool(() => {
    write_file("labels", "3 0 ⠁\n")
    paper = "--width {Int.max_value()} --height {Int.max_value()}"
    expect run_command("box.pbm --labels labels {paper}") == printed("⠏⠹\u{2800}⠁\n⠉⠉\n")
  })
}

test "a raw file gives the same pages by name and on standard input" with scenarios {
  with_tool(() => {
    for comment in ["", "#{"x".repeat(4087)}\n", "#{"x".repeat(5000)}\n"] {
      raw = "P4 {comment}4 2\nao"
      write_file("raw.pbm", raw)
      expect on_large_paper("raw.pbm") == printed("⠘⠃\n")
      expect on_large_paper("-", raw) == printed("⠘⠃\n")
    }
  })
}

test "a damaged raw file is refused before anything is written" with scenarios {
  with_tool(() => {
    write_file("short", "P4 4 2\na")
    write_file("long", "P4 4 2\naaa")
    write_file("comment", "P4 8 1#{"x".repeat(4090)}")
    expect on_large_paper("short") == refusal("short: there are fewer pixels than the header says")
    expect on_large_paper("long") == refusal("long: there's more data after the last pixel")
    expect on_large_paper("comment")
      == refusal("comment: there are fewer pixels than the header says")
  })
}

test "a raw file is refused wherever it's cut short" with scenarios {
  with_tool(() => {
    file = raw_file(strokes(11, 10, 1), "#c\n")
    for size in 0..file.size {
      write_file("cut", file[..size])
      result = on_large_paper("cut")
      expect result.exit_code == 2 and result.stdout == ""
    }
  })
}

test "a header may end anywhere around the end of the first read" with scenarios {
  with_tool(() => {
    picture = strokes(11, 10, 1)
    write_file("short", raw_file(picture))
    expected = on_large_paper("short")
    expect expected.exit_code == 0
    for size in 4080..4096 {
      write_file("long", raw_file(picture, "#{"x".repeat(size)}\n"))
      expect on_large_paper("long") == expected
    }
  })
}

test "whatever fails, a run that exits with 0 or 1 has written everything" with scenarios {
  with_tool(() => {
    write_file("raw.pbm", raw_file(strokes(11, 10, 1)))
    write_file("labels", "10 9 ⠁\n11 9 ⠃\n10 9{" ⠉".repeat(30)}\n")
    arguments = "raw.pbm --labels labels {each("", "--keys", "--keys --numbers")}"
    expected = on_large_paper(arguments)
    expect expected.exit_code == 1
    expect expected.stderr.contains("keyed") == arguments.contains("--keys")
    simulate(() => {
      result = on_large_paper(arguments)
      match result.exit_code {
        0 | 1 => expect result == expected
        2 => expect result.stdout == ""
        else => expect expected.stdout.starts_with(result.stdout)
      }
    })
  })
}
