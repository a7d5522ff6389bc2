// Reading the drawing and the labels, and refusing a file that's damaged.
import server/scenarios { write_file }
import ../main { with_tool }
import ../sketches { raw_file, strokes }
import ./helpers { labeled, on_large_paper, printed, refusal, report_lines, run_of_dots }

test "bad input is refused before anything is written" with scenarios {
  with_tool(() => {
    expect on_large_paper("x") == refusal("x: no such file or folder")
    expect on_large_paper("box.pbm --labels x") == refusal("x: no such file or folder")
    expect on_large_paper("-", "P1 2 2 1")
      == refusal("-: there are fewer pixels than the header says")
  })
}

test "a plain file that's cut short is refused" with scenarios {
  with_tool(() => {
    write_file("chart.pbm", "P1\n4 3\n1111\n1001\n11")
    expect on_large_paper("chart.pbm")
      == refusal("chart.pbm: there are fewer pixels than the header says")
  })
}

test "a raw file's header may have a comment on a line of its own" with scenarios {
  with_tool(() => {
    expect on_large_paper("-", "P4\n# two rows\n4 2\nao") == printed("⠘⠃\n")
  })
}

test "a raw file gives the same pages by name and on standard input" with scenarios {
  with_tool(() => {
    for comment in ["", "#{"x".repeat(4087)}\n", "#{"x".repeat(5000)}\n"] {
      raw = "P4 {comment}4 2\nao"
      write_file("raw.pbm", raw)
      expect on_large_paper("raw.pbm") == printed("⠘⠃\n")
      expect on_large_paper("-", raw) == printed("⠘⠃\n")
    }
  })
}

test "a damaged raw file is refused before anything is written" with scenarios {
  with_tool(() => {
    write_file("short", "P4 4 2\na")
    write_file("long", "P4 4 2\naaa")
    write_file("comment", "P4 8 1#{"x".repeat(4090)}")
    expect on_large_paper("short") == refusal("short: there are fewer pixels than the header says")
    expect on_large_paper("long") == refusal("long: there's more data after the last pixel")
    expect on_large_paper("comment")
      == refusal("comment: there are fewer pixels than the header says")
  })
}

test "a raw file is refused wherever it's cut short" with scenarios {
  with_tool(() => {
    file = raw_file(strokes(11, 10, 1), "#c\n")
    for size in 0..file.size {
      write_file("cut", file[..size])
      result = on_large_paper("cut")
      expect result.exit_code == 2 and result.stdout == ""
    }
  })
}

test "a header may end anywhere around the end of the first read" with scenarios {
  with_tool(() => {
    picture = strokes(11, 10, 1)
    write_file("short", raw_file(picture))
    expected = on_large_paper("short")
    expect expected.exit_code == 0
    for size in 4080..4096 {
      write_file("long", raw_file(picture, "#{"x".repeat(size)}\n"))
      expect on_large_paper("long") == expected
    }
  })
}

test "padding neither moves a label nor makes it too wide" with scenarios {
  with_tool(() => {
    (before, after) = ("\u{2800}".repeat(30), "\u{2800}".repeat(38))
    wanted = "2 1 {before}⠠⠚⠁⠝\n2 10 \u{2800} ⠠⠋⠑⠃\u{2800}\u{2800}⠼⠁ {after}\n"
    expect labeled(run_of_dots(8, 0, 0).repeat(15), wanted, "--width 40 --height 25")
      == printed("⠠⠚⠁⠝\n\n\n⠠⠋⠑⠃__⠼⠁\n")
  })
}

test "the report leaves out a label's padding" with scenarios {
  with_tool(() => {
    wanted = "0 0 \u{2800}⠁⠁⠁⠁  ⠃⠃⠃⠃\u{2800}\n9 9 \u{2800} ⠉ \u{2800}\n"
    expect report_lines(labeled("0", wanted, "--width 7 --height 3 --keys"))[1..] == [
      "keyed label ⠁⠁⠁⠁__⠃⠃⠃⠃ (line 1, at 0,0): ⠅⠁ on page 1",
      "unplaced label ⠉ (line 2, at 9,9): its point is outside the drawing",
    ]
  })
}

test "a bad file of labels is refused" with scenarios {
  with_tool(() => {
    write_file("labels", "0 0 ⠁\n0 0 ⣿\n")
    expect on_large_paper("box.pbm --labels labels")
      == refusal("labels:2: the label uses dot 7 or 8, which needs --dots 8")
    expect labeled("00000000 ".repeat(3), "2 1 ⠼⠁\n6 1 ⡁\n", "--width 40 --height 25")
      == refusal("labels:2: the label uses dot 7 or 8, which needs --dots 8")
  })
}

test "labels aren't lost in a comment whose line ends in just CR" with scenarios {
  with_tool(() => {
    write_file("labels", "# x y label\r3 0 ⠁\r0 3 ⠃\r")
    expect on_large_paper("box.pbm --labels labels")
      == refusal("labels:1: each line has to end in LF or CR LF")
  })
}

test "a file of labels that's cut short doesn't emboss 1 for 100" with scenarios {
  with_tool(() => {
    expect labeled(run_of_dots(16, 0, 0).repeat(3), "6 1 ⠼⠁", "--width 40 --height 25")
      == refusal("labels:1: each line has to end in LF or CR LF")
  })
}

test "a file of labels may be empty, or have just a byte order mark" with scenarios {
  with_tool(() => {
    write_file("labels", each("", "\u{feff}"))
    expect on_large_paper("box.pbm --labels labels") == on_large_paper("box.pbm")
  })
}

test "a file of labels from Windows is read, and its skipped lines are counted" with scenarios {
  with_tool(() => {
    wanted = "\u{feff}# x y label\r\n\r\n2 1 ⠼⠁\r\n6 1 ⠠⠁⠏⠗⠊⠇\r\n"
    result = labeled("00000000 ".repeat(3), wanted, "--width 4 --height 3")
    expect result.exit_code == 1 and result.stdout == "⠼⠁\n\u{c}"
    expect report_lines(result)[1..]
      == ["unplaced label ⠠⠁⠏⠗⠊⠇ (line 4, at 6,1): it's wider than the page that has its point"]
  })
}
