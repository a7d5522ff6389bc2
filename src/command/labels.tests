// Where labels go, and how those with no spot are listed.
import server/scenarios { CommandResult, run_command, write_file }
import ../main { with_tool }
import ./helpers {
  labeled, level_lines, nearer_to_another, on_large_paper, one_page, printed, report_lines,
  run_of_dots, solid_row,
}

fn printed_without(label: Str, cells: Str) -> CommandResult {
  reason = "all the clear space within reach is across a line from its point"
  CommandResult {
    ..printed(cells),
    exit_code: 1,
    stderr: "{one_page}unplaced label {label}: {reason}\n",
  }
}

test "a label may use the paper beyond the drawing" with scenarios {
  with_tool(() => {
    write_file("labels", "3 0 ⠃⠕⠭\n0 3 ⠁\n")
    expect on_large_paper("box.pbm --labels labels") == printed("⠏⠹\u{2800}⠃⠕⠭\n⠉⠉\n\n⠁\n")
  })
}

test "unplaced labels are listed, and the pages are still written" with scenarios {
  with_tool(() => {
    write_file("labels", "4 0 ⠁\n0 0 ⠃⠃⠃⠃⠃\n0 0 ⠉\n0 0 ⠙\n")
    expect run_command("box.pbm --labels labels --width 4 --height 2") == CommandResult {
      exit_code: 1,
      stdout: "⠏⠹\u{2800}⠉\n⠉⠉\n\u{c}",
      stderr: one_page + """
        unplaced label ⠁ (line 1, at 4,0): its point is outside the drawing
        unplaced label ⠃⠃⠃⠃⠃ (line 2, at 0,0): it's wider than the page that has its point
        unplaced label ⠙ (line 4, at 0,0): there's no clear space within reach of its point

        """,
    }
  })
}

test "a label is listed if the nearest clear space is out of reach" with scenarios {
  with_tool(() => {
    result = labeled(run_of_dots(16, 0, 8).repeat(3), "2 1 ⠼⠑\n", "--width 8 --height 1 --reach 3")
    expect result.exit_code == 1 and result.stdout == "⠿⠿⠿⠿\n\u{c}"
    expect report_lines(result)[1..]
      == ["unplaced label ⠼⠑ (line 1, at 2,1): there's no clear space within reach of its point"]
  })
}

test "a thin segment's value isn't put in the next segment, and takes no space" with scenarios {
  with_tool(() => {
    (edge, sides) = ("11111111111111 ", "10000000000001 ")
    bar = "{edge}{sides.repeat(5)}{edge}{sides.repeat(13)}{edge}"
    expect labeled(bar, "7 3 ⠼⠑\n", "--width 7 --height 7") == printed_without(
      "⠼⠑ (line 1, at 7,3)",
      "⠏⠉⠉⠉⠉⠉⠹\n⠇_____⠸\n⠏⠉⠉⠉⠉⠉⠹\n⠇_____⠸\n⠇_____⠸\n⠇_____⠸\n⠧⠤⠤⠤⠤⠤⠼\n",
    )

    expect labeled(bar, "7 3 ⠼⠑\n7 13 ⠼⠁⠃\n", "--width 7 --height 7") == printed_without(
      "⠼⠑ (line 1, at 7,3)",
      "⠏⠉⠉⠉⠉⠉⠹\n⠇_____⠸\n⠏⠉⠉⠉⠉⠉⠹\n⠇_____⠸\n⠇_⠼⠁⠃_⠸\n⠇_____⠸\n⠧⠤⠤⠤⠤⠤⠼\n",
    )
  })
}

test "a label goes further from its point to stay on its side" with scenarios {
  with_tool(() => {
    blank = "000000000000 "
    rows = "{blank.repeat(7)}111111111111 {blank}{"001000000100 ".repeat(3)}{blank.repeat(9)}"
    result = labeled(rows, "5 8 ⠁⠃\n", "--width 6 --height 7")
    expect result.exit_code == 0
    expect result.stdout == "\n\n⠒⠒⠒⠒⠒⠒\n_⠇__⠸\n\n_⠁⠃\n\u{c}"
  })
}

test "a point on a thick line may leave it on either side, but not cross another" with scenarios {
  with_tool(() => {
    (blank, line) = ("000000000000 ", "111111111111 ")
    rows = "{blank.repeat(6)}{line}{line}{blank.repeat(3)}{line}"
    expect labeled(rows, "5 7 ⠁⠃\n", "--width 6 --height 4") == printed("_⠁⠃\n\n⠛⠛⠛⠛⠛⠛\n⠤⠤⠤⠤⠤⠤\n")
    expect labeled(rows, "5 11 ⠁⠃\n", "--width 6 --height 4")
      == printed_without("⠁⠃ (line 1, at 5,11)", "\n\n⠛⠛⠛⠛⠛⠛\n⠤⠤⠤⠤⠤⠤\n")
  })
}

test "either route to a label will do" with scenarios {
  with_tool(() => {
    rows = "00000000110010000011 00000000000010000000 11000000000000000000 "
      + "00000000000000000000 ".repeat(3)
      + "10000000000000000000 10000000001000000000 10000000001000000000"
    result = labeled(rows, "0 0 ⠁⠃\n10 0 ⠉⠙\n", "--width 5 --height 3 --min-fill 100")
    expect result.exit_code == 0
    expect result.stdout == "⠤___⠉\n\n⠇_⠁⠃\n\u{c}_⠃__⠉\n\n⠆_⠉⠙\n\u{c}"
  })
}

test "a route can't slip through a slanted line, on a later page of eight-dot cells"
    with scenarios {
  with_tool(() => {
    blank = "{"0".repeat(24)} "
    slant = List.filled_by(7, down => "{"0".repeat(18 - down)}1{"0".repeat(5 + down)} ").join("")
    rows = "{blank.repeat(16)}{slant}{blank.repeat(9)}"
    result = labeled(rows, "13 17 ⡁\n", "--width 6 --height 4 --dots 8 --min-fill 100")
    expect result.exit_code == 1 and result.stderr.contains("across a line")
    expect result.stdout == "\n\u{c}\n\u{c}\n\u{c}_⢀⠔⠁\n⠔⠁\n\u{c}"
  })
}

test "neither other labels nor the paper beyond the drawing block a route" with scenarios {
  with_tool(() => {
    wanted = "1 1 ⠿⠿\n1 1 ⠿⠿\n1 1 ⠁⠃\n1 1 ⠉⠙\n"
    result = labeled("0000 0000 0000", wanted, "--width 2 --height 5 --format brf")
    expect result.exit_code == 1 and result.stderr.contains("no clear space")
    expect result.stdout == "==\r\n\r\n==\r\n\r\nAB\r\n\u{c}"
  })
}

test "a label that's pushed aside doesn't go to the end of another line" with scenarios {
  with_tool(() => {
    (rows, line) = (level_lines(30) + run_of_dots(30, 0, 0).repeat(12), "⠒".repeat(10))
    expect labeled(rows, "22 1 ⠼⠁\n22 4 ⠼⠃\n22 7 ⠼⠉\n", "--width 40 --height 25")
      == printed("{line}_⠼⠁\n{line}____⠼⠃\n{line}_⠼⠉\n")
  })
}

test "a label is listed if all of its clear space is nearer to another's point" with scenarios {
  with_tool(() => {
    sides = "1000000000000001 "
    rows = "{solid_row(16)}{sides.repeat(5)}1111001111001111 {sides.repeat(16)}{solid_row(16)}"
    expect labeled(rows, "5 3 ⠼⠑\n7 15 ⠼⠊\n", "--width 40 --height 25") == CommandResult {
      exit_code: 1,
      stdout: "⠏⠉⠉⠉⠉⠉⠉⠹\n⠇______⠸\n⠏⠉_⠉⠉_⠉⠹\n⠇______⠸\n⠇______⠸\n⠇_⠼⠊___⠸\n⠇______⠸\n⠧⠤⠤⠤⠤⠤⠤⠼\n\u{c}",
      stderr: "{one_page}unplaced label ⠼⠑ (line 1, at 5,3): {nearer_to_another}\n",
    }
  })
}

test "a tie is allowed, and a point on another page or outside the drawing doesn't count"
    with scenarios {
  with_tool(() => {
    wanted = "0 1 ⠁\n0 1 ⠃\n8 1 ⠉\n8 1 ⠙\n14 1 ⠑\n22 1 ⠋\n22 1 ⠛\n22 1 ⠓\n26 1 ⠊\n"
    result = labeled(run_of_dots(26, 0, 0).repeat(3), wanted, "--width 7 --height 1 --min-fill 100")
    expect result.exit_code == 1 and result.stdout == "⠁_⠃_⠉_⠙\n\u{c}⠑_⠛_⠋_⠓\n\u{c}"
    expect report_lines(result)[2..]
      == ["unplaced label ⠊ (line 9, at 26,1): its point is outside the drawing"]

    // These are outside, though their cells have some of the drawing.
    outside = labeled("00000", "0 0 ⠁\n0 0 ⠃\n{each("5 0", "4 1")} ⠉\n", "--width 3 --height 1")
    expect outside.stdout == "⠁_⠃\n\u{c}"
  })
}
