// Keys for the labels that don't fit, and the pages that explain them.
import server/scenarios
import ../main { with_tool }
import ./helpers {
  labeled, level_lines, nearer_to_another, on_large_paper, report_lines, solid_row, two_boxes,
}

test "a label that doesn't fit gets a key, but only if keys are asked for" with scenarios {
  with_tool(() => {
    (rows, wanted) = (solid_row(28) + two_boxes(28, 13), "6 7 ⠠⠋⠕⠉⠥⠎ ⠕⠗⠙⠑⠗\n20 7 ⠼⠑\n")
    result = labeled(rows, wanted, "--width 16 --height 5 --keys")
    expect result.exit_code == 0
    expect result.stdout
      == "⠏⠉⠉⠉⠉⠉⠹⠉⠉⠉⠉⠉⠉⠹\n⠇_____⠸______⠸\n⠇_⠅⠁__⠸__⠼⠑__⠸\n⠇_____⠸______⠸\n⠧⠤⠤⠤⠤⠤⠼⠤⠤⠤⠤⠤⠤⠼\n\u{c}"
        + "⠠⠅⠑⠽\n⠅⠁_⠠⠋⠕⠉⠥⠎_⠕⠗⠙⠑⠗\n\u{c}"
    expect report_lines(result) == [
      "1 page, 1 across and 1 down, and 1 key page",
      "keyed label ⠠⠋⠕⠉⠥⠎_⠕⠗⠙⠑⠗ (line 1, at 6,7): ⠅⠁ on page 1",
    ]

    without = labeled(rows, wanted, "--width 16 --height 5")
    expect without.exit_code == 1 and not without.stdout.contains("⠅")
  })
}

test "labels with the same words share a key, even on different pages" with scenarios {
  with_tool(() => {
    rows = solid_row(28) + two_boxes(28, 13) + two_boxes(28, 14)
    wanted = "20 22 ⠠⠏⠁⠎⠎⠑⠙\n6 22 ⠠⠝⠕⠞  ⠞⠑⠎⠞⠑⠙\n20 7 ⠠⠋⠁⠊⠇⠑⠙\n6 7 ⠠⠝⠕⠞ ⠞⠑⠎⠞⠑⠙\n"
    result = labeled(rows, wanted, "--width 14 --height 5 --min-fill 100 --keys")
    expect result.exit_code == 0
    expect result.stdout
      == "⠏⠉⠉⠉⠉⠉⠹⠉⠉⠉⠉⠉⠉⠹\n⠇_____⠸______⠸\n⠇_⠅⠁__⠸__⠅⠃__⠸\n⠇_____⠸______⠸\n⠧⠤⠤⠤⠤⠤⠼⠤⠤⠤⠤⠤⠤⠼\n\u{c}"
        + "⠇_____⠸______⠸\n⠇_____⠸______⠸\n⠇_⠅⠁__⠸__⠅⠉__⠸\n⠇_____⠸______⠸\n⠧⠤⠤⠤⠤⠤⠼⠤⠤⠤⠤⠤⠤⠼\n\u{c}"
        + "⠠⠅⠑⠽\n⠅⠁_⠠⠝⠕⠞_⠞⠑⠎⠞⠑⠙\n⠅⠃_⠠⠋⠁⠊⠇⠑⠙\n⠅⠉_⠠⠏⠁⠎⠎⠑⠙\n\u{c}"
    expect report_lines(result)[2..] == [
      "keyed label ⠠⠏⠁⠎⠎⠑⠙ (line 1, at 20,22): ⠅⠉ on page 2",
      "keyed label ⠠⠝⠕⠞__⠞⠑⠎⠞⠑⠙ (line 2, at 6,22): ⠅⠁ on page 2",
      "keyed label ⠠⠋⠁⠊⠇⠑⠙ (line 3, at 20,7): ⠅⠃ on page 1",
      "keyed label ⠠⠝⠕⠞_⠞⠑⠎⠞⠑⠙ (line 4, at 6,7): ⠅⠁ on page 1",
    ]
  })
}

test "no key is a word of a label, whether that's placed or not" with scenarios {
  with_tool(() => {
    wanted = "6 7 ⠠⠋⠕⠉⠥⠎ ⠕⠗⠙⠑⠗\n20 7 ⠅⠁\n99 7 ⠼⠊ ⠅⠃\n"
    result = labeled(solid_row(28) + two_boxes(28, 13), wanted, "--width 14 --height 5 --keys")
    expect result.exit_code == 1
    expect result.stdout
      == "⠏⠉⠉⠉⠉⠉⠹⠉⠉⠉⠉⠉⠉⠹\n⠇_____⠸______⠸\n⠇_⠅⠉__⠸__⠅⠁__⠸\n⠇_____⠸______⠸\n⠧⠤⠤⠤⠤⠤⠼⠤⠤⠤⠤⠤⠤⠼\n\u{c}"
        + "⠠⠅⠑⠽\n⠅⠉_⠠⠋⠕⠉⠥⠎\n___⠕⠗⠙⠑⠗\n\u{c}"
    expect report_lines(result)[1..] == [
      "keyed label ⠠⠋⠕⠉⠥⠎_⠕⠗⠙⠑⠗ (line 1, at 6,7): ⠅⠉ on page 1",
      "unplaced label ⠼⠊_⠅⠃ (line 3, at 99,7): its point is outside the drawing",
    ]
  })
}

test "a key doesn't take a later label's spot, and with no keys there's no key page"
    with scenarios {
  with_tool(() => {
    (edge, sides) = (solid_row(14), "10000000000001 ")
    bar = "{edge}{sides.repeat(4)}{edge}{sides.repeat(14)}{edge}"
    result = labeled(bar, "6 13 ⠠⠝⠕⠞ ⠗⠥⠝\n6 13 ⠼⠑\n", "--width 7 --height 7 --keys")
    expect result.exit_code == 1
    expect result.stdout == "⠏⠉⠉⠉⠉⠉⠹\n⠧⠤⠤⠤⠤⠤⠼\n⠇_____⠸\n⠇_____⠸\n⠇_⠼⠑__⠸\n⠇_____⠸\n⠧⠤⠤⠤⠤⠤⠼\n\u{c}"
    expect report_lines(result) == [
      "1 page, 1 across and 1 down",
      "unplaced label ⠠⠝⠕⠞_⠗⠥⠝ (line 1, at 6,13): there's no clear space within reach of its point",
    ]
  })
}

test "an entry that the rest of a key page can't hold starts the next" with scenarios {
  with_tool(() => {
    wanted = "5 7 ⠠⠝⠕ ⠁⠇⠞ ⠞⠑⠭⠞ ⠕⠝ ⠞⠓⠑ ⠇⠕⠛⠕\n17 7 ⠠⠇⠕⠺ ⠞⠑⠭⠞ ⠉⠕⠝⠞⠗⠁⠎⠞\n"
    result = labeled(solid_row(24) + two_boxes(24, 13), wanted, "--width 12 --height 5 --keys")
    expect result.exit_code == 0
    expect result.stdout
      == "⠏⠉⠉⠉⠉⠹⠉⠉⠉⠉⠉⠹\n⠇____⠸_____⠸\n⠇_⠅⠁_⠸_⠅⠃__⠸\n⠇____⠸_____⠸\n⠧⠤⠤⠤⠤⠼⠤⠤⠤⠤⠤⠼\n\u{c}"
        + "⠠⠅⠑⠽\n⠅⠁_⠠⠝⠕_⠁⠇⠞\n___⠞⠑⠭⠞_⠕⠝\n___⠞⠓⠑_⠇⠕⠛⠕\n\u{c}"
        + "⠠⠅⠑⠽\n⠅⠃_⠠⠇⠕⠺_⠞⠑⠭⠞\n___⠉⠕⠝⠞⠗⠁⠎⠞\n\u{c}"
    expect result.stderr.starts_with("1 page, 1 across and 1 down, and 2 key pages\nkeyed")
  })
}

test "a label that's too long for a key page is unplaced, and its key takes no space"
    with scenarios {
  with_tool(() => {
    blanks = "0".repeat(14)
    rows = "11111111111111{blanks} {"10000000000001{blanks} ".repeat(4)}"
      + solid_row(28)
      + two_boxes(28, 14)
    wanted = "20 13 ⠠⠊⠝⠁⠉⠉⠑⠎⠎⠊⠃⠇⠑\n20 13{" ⠍⠊⠎⠎⠊⠝⠛".repeat(7)}\n6 3 ⠠⠝⠕⠞ ⠞⠑⠎⠞⠑⠙\n20 13 ⠠⠋⠁⠊⠇⠑⠙\n"
    result = labeled(rows, wanted, "--width 14 --height 7 --keys")
    expect result.exit_code == 1
    expect result.stdout
      == "⠏⠉⠉⠉⠉⠉⠹\n⠧⠤⠤⠤⠤⠤⠼⠤⠤⠤⠤⠤⠤⠤\n⠇_____⠸______⠸\n⠇_____⠸______⠸\n⠇_____⠸__⠅⠁__⠸\n⠇_____⠸______⠸\n⠧⠤⠤⠤⠤⠤⠼⠤⠤⠤⠤⠤⠤⠼\n\u{c}"
        + "⠠⠅⠑⠽\n⠅⠁_⠠⠋⠁⠊⠇⠑⠙\n\u{c}"
    expect result.stderr.lines().filter_map(line => line.cut_text("): ").1) == [
      "⠅⠁ on page 1",
      "it's too long for a key page",
      "it's too long for a key page",
      "all the clear space within reach is across a line from its point",
    ]
  })
}

test "the key pages are in the drawing's format" with scenarios {
  with_tool(() => {
    (rows, wanted) =
      (solid_row(28) + two_boxes(28, 13), "6 7 ⠠⠋⠕⠉⠥⠎ ⠕⠗⠙⠑⠗\n20 7 ⠠⠉⠕⠇⠕⠥⠗ ⠉⠕⠝⠞⠗⠁⠎⠞\n")
    result = labeled(rows, wanted, "--width 14 --height 5 --format brf --keys")
    expect result.exit_code == 0 and result.stderr.count("keyed label ⠠") == 2
    expect result.stdout
      == "PCCCCC?CCCCCC?\r\nL     _      _\r\nL KA  _  KB  _\r\nL     _      _\r\nV-----#------#\r\n\u{c}"
        + ",KEY\r\nKA ,FOCUS\r\n   ORDER\r\nKB ,COLOUR\r\n   CONTRAST\r\n\u{c}"
  })
}

test "keys have three letters if too few of two are left" with scenarios {
  with_tool(() => {
    letters = "⠁⠃⠉⠙⠑⠋⠛⠓⠊⠚⠅⠇⠍⠝⠕⠏⠟⠗⠎⠞⠥⠧⠺⠭⠽⠵".char_list()
    all_but_zz = List.filled_by(415, at => "{letters[10 + at / 26]}{letters[at % 26]}").join(" ")
    wanted = "6 9 ⡋⠕⠉⠥⠎\n20 9 ⡉⠕⠇⠕⠥⠗\n-1 0 {all_but_zz}\n"
    rows = solid_row(28) + two_boxes(28, 18)
    result = labeled(rows, wanted, "--width 14 --height 5 --dots 8 --keys")
    expect result.exit_code == 1 and result.stderr.count("keyed") == 2
    expect result.stdout
      == "⡏⠉⠉⠉⠉⠉⢹⠉⠉⠉⠉⠉⠉⢹\n⡇_____⢸______⢸\n⡇_⠅⠁⠁_⢸__⠅⠁⠃_⢸\n⡇_____⢸______⢸\n⣇⣀⣀⣀⣀⣀⣸⣀⣀⣀⣀⣀⣀⣸\n\u{c}"
        + "⠠⠅⠑⠽\n⠅⠁⠁_⡋⠕⠉⠥⠎\n⠅⠁⠃_⡉⠕⠇⠕⠥⠗\n\u{c}"
  })
}

test "keys may be asked for with no labels, and on paper of any size" with scenarios {
  with_tool(() => {
    expect on_large_paper("--keys box.pbm") == on_large_paper("box.pbm")
    paper = "--width {Int.max_value()} --height {Int.max_value()}"
    result = labeled(solid_row(28) + two_boxes(28, 13), "6 7 ⠁⠃⠉ ⠙⠑⠋\n", "{paper} --keys")
    expect result.exit_code == 0 and result.stdout.ends_with("\u{c}⠠⠅⠑⠽\n⠅⠁_⠁⠃⠉_⠙⠑⠋\n\u{c}")
  })
}

test "a key doesn't go to the end of another line either" with scenarios {
  with_tool(() => {
    (wanted, line) = ("22 1 ⠼⠁\n22 4 ⠠⠋⠁⠊⠇⠑⠙\n22 7 ⠠⠏⠁⠎⠎⠑⠙\n", "⠒".repeat(10))
    result = labeled(level_lines(26), wanted, "--width 13 --height 3 --keys")
    expect result.exit_code == 1
    expect result.stdout == "{line}_⠼⠁\n{line}\n{line}_⠅⠁\n\u{c}⠠⠅⠑⠽\n⠅⠁_⠠⠏⠁⠎⠎⠑⠙\n\u{c}"
    expect report_lines(result)[1..] == [
      "keyed label ⠠⠏⠁⠎⠎⠑⠙ (line 3, at 22,7): ⠅⠁ on page 1",
      "unplaced label ⠠⠋⠁⠊⠇⠑⠙ (line 2, at 22,4): {nearer_to_another}",
    ]
  })
}
