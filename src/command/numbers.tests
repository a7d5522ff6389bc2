// Page numbers, and the pages that go without.
import server/scenarios { CommandResult }
import ../main { with_tool }
import ./helpers { labeled, printed, refusal, report_lines, run_of_dots, solid_row, two_boxes }

test "each page's number ends in the paper's last cell" with scenarios {
  with_tool(() => {
    rows = [(28, 4), (22, 6), (16, 6), (10, 6), (4, 6), (0, 4)].map(
      ((x, size)) => run_of_dots(32, x, size)
    )
    result = labeled(rows.join(""), "", "--width 8 --height 5 --numbers")
    expect result.exit_code == 0
    expect result.stdout == "\n⠤⠤⠒⠒⠒⠉⠉⠉\n\n\n______⠼⠁\n\u{c}⠤⠤⠤⠒⠒⠒⠉⠉\n\n\n\n______⠼⠃\n\u{c}"
    expect result.stderr == labeled(rows.join(""), "", "--width 8 --height 5").stderr
  })
}

test "a number is in that corner even beyond a break, and on a blank page" with scenarios {
  with_tool(() => {
    axis = run_of_dots(28, 0, 1)
    rows = run_of_dots(28, 0, 14)
      + "1000000000000000111111111111 {axis}{axis}1000000000000011111110000000 {axis.repeat(9)}"
      + run_of_dots(28, 0, 0)
      + run_of_dots(28, 3, 1).repeat(9)
    result = labeled(rows, "", "--width 8 --height 6 --numbers")
    expect result.exit_code == 0
    expect result.stdout
      == "⠏⠉⠉⠉⠉⠉⠉\n⠇\n⠇\n⠇\n⠃\n______⠼⠁\n\u{c}_⠒⠒⠒⠒⠒⠒\n⠒⠒⠒⠂\n\n\n\n______⠼⠃\n\u{c}"
        + "_⠸\n_⠸\n_⠸\n\n\n______⠼⠉\n\u{c}\n\n\n\n\n______⠼⠙\n\u{c}"
  })
}

test "numbers are in the drawing's format" with scenarios {
  with_tool(() => {
    blank = run_of_dots(88, 0, 0)
    result =
      labeled(blank + solid_row(88) + blank, "", "--width 4 --height 3 --format brf --numbers")
    pages = "#A #B #C #D #E #F #G #H #I #AJ #AA".words()
      .map(number => "3333\r\n\r\n{number.pad_start(4)}\r\n\u{c}")
    expect result.exit_code == 0 and result.stdout == pages.join("")
  })
}

test "the key pages' numbers go on from the drawing's" with scenarios {
  with_tool(() => {
    (rows, wanted) = (solid_row(28) + two_boxes(28, 13), "6 7 ⠠⠋⠕⠉⠥⠎ ⠕⠗⠙⠑⠗\n20 7 ⠼⠑\n")
    result = labeled(rows, wanted, "--width 16 --height 7 --keys --numbers")
    expect result.exit_code == 0 and result.stderr.contains("keyed")
    expect result.stdout
      == "⠏⠉⠉⠉⠉⠉⠹⠉⠉⠉⠉⠉⠉⠹\n⠇_____⠸______⠸\n⠇_⠅⠁__⠸__⠼⠑__⠸\n⠇_____⠸______⠸\n⠧⠤⠤⠤⠤⠤⠼⠤⠤⠤⠤⠤⠤⠼\n"
        + "\n______________⠼⠁\n\u{c}"
        + "⠠⠅⠑⠽\n⠅⠁_⠠⠋⠕⠉⠥⠎_⠕⠗⠙⠑⠗\n\n\n\n\n______________⠼⠃\n\u{c}"
  })
}

test "an entry that would run into a number starts the next key page" with scenarios {
  with_tool(() => {
    (rows, wanted) = (run_of_dots(16, 0, 0).repeat(6), "0 0 ⠠⠝⠕⠞ ⠗⠑⠁⠙\n14 0 ⠠⠁⠇⠞ ⠞⠑⠭⠞\n")
    result = labeled(rows, wanted, "--width 8 --height 5 --keys --numbers")
    expect result.exit_code == 0 and result.stderr.count("keyed") == 2
    expect result.stdout
      == "⠅⠁____⠅⠃\n\n\n\n______⠼⠁\n\u{c}"
        + "⠠⠅⠑⠽\n⠅⠁_⠠⠝⠕⠞\n___⠗⠑⠁⠙\n\n______⠼⠃\n\u{c}"
        + "⠠⠅⠑⠽\n⠅⠃_⠠⠁⠇⠞\n___⠞⠑⠭⠞\n\n______⠼⠉\n\u{c}"
  })
}

test "a number has the same cells with eight dots" with scenarios {
  with_tool(() => {
    rows = run_of_dots(16, 0, 1).repeat(7) + solid_row(16)
    result = labeled(rows, "15 7 ⠠⠚⠁⠝\n40 2 ⠠⠋⠑⠃\n", "--width 14 --height 5 --dots 8 --numbers")
    expect result.exit_code == 1 and result.stderr.contains("unplaced")
    expect result.stdout == "⡇\n⣇⣀⣀⣀⣀⣀⣀⣀\n\n_____⠠⠚⠁⠝\n____________⠼⠁\n\u{c}"
  })
}

test "a page whose number is wider than the paper goes without, and is listed" with scenarios {
  with_tool(() => {
    result =
      labeled(solid_row(40) + run_of_dots(40, 0, 0).repeat(2), "", "--width 2 --height 3 --numbers")
    pages = "⠁⠃⠉⠙⠑⠋⠛⠓⠊".char_list().map(digit => "⠉⠉\n\n⠼{digit}\n\u{c}")
    expect result.exit_code == 0 and result.stdout == pages.join("") + "⠉⠉\n\u{c}"
    expect result.stderr.ends_with(
      "cuts 1 line\npage 10 has no number: it's wider than the paper\n"
    )
  })
}

test "a page with a dot in its number's cells keeps the dot, and is listed last" with scenarios {
  with_tool(() => {
    result = labeled("110000001000000001000000", "99 0 ⠁\n", "--width 3 --height 1 --numbers")
    expect result.stdout == "⠉⠼⠁\n\u{c}_⠁\n\u{c}__⠈\n\u{c}_⠼⠙\n\u{c}"
    expect report_lines(result).last_items(3) == [
      "unplaced label ⠁ (line 1, at 99,0): its point is outside the drawing",
      "page 2 has no number: it would cover part of the drawing",
      "page 3 has no number: it would cover part of the drawing",
    ]
  })
}

test "a label doesn't take the corner of a page that goes without its number" with scenarios {
  with_tool(() => {
    rows = run_of_dots(16, 0, 0).repeat(299) + run_of_dots(16, 8, 1)
    result = labeled(rows, "12 298 ⠼⠑\n", "--width 8 --height 1 --numbers")
    pages = result.stdout.split('\u{c}').list()
    expect result.exit_code == 0 and pages.size == 101
    expect pages[4] == "______⠼⠑\n" and pages[99] == "_⠼⠑_⠄\n"
    expect result.stderr.ends_with("page 100 has no number: it would cover part of the drawing\n")
  })
}

test "a number that's wider than the paper keeps no space" with scenarios {
  with_tool(() => {
    result = labeled("0000 ".repeat(30), "3 29 ⠁⠃\n", "--width 2 --height 1 --numbers")
    expect result.exit_code == 0 and result.stdout.ends_with("⠼⠊\n\u{c}⠁⠃\n\u{c}")
  })
}

test "a label whose only spot is the number's is keyed, or else listed" with scenarios {
  with_tool(() => {
    (rows, wanted) = ("00 ".repeat(9), "0 8 ⠁⠃⠉⠙\n")
    options = "--width 7 --height 3 --reach 0 --numbers"
    expect labeled(rows, wanted, options) == printed("\n\n⠁⠃⠉⠙_⠼⠁\n")

    longer = "0 8 ⠁⠃ ⠉⠙\n"
    result = labeled(rows, longer, options)
    expect result.exit_code == 1 and result.stderr.contains("no clear space")
    expect result.stdout == "\n\n_____⠼⠁\n\u{c}"

    keyed = labeled(rows, longer, "{options} --keys")
    expect keyed.exit_code == 0 and keyed.stdout == "\n\n⠅⠁___⠼⠁\n\u{c}⠠⠅⠑⠽\n⠅⠁_⠁⠃\n___⠉⠙\n\u{c}"
    expect keyed.stderr.ends_with("\npage 2 has no number: it would run into a key's entry\n")
  })
}

const allowed_sides: List<Int> = [1, 2, 40, 2000, 3000, 10_000]

test "paper of up to 10,000 by 10,000 is written out as far as its number" with scenarios {
  with_tool(() => {
    (width, height) = (each(allowed_sides), each(allowed_sides))
    options = "--width {width} --height {height} --numbers"
    blank = labeled("0", "", options)
    if width == 1 {
      expect blank.exit_code == 0 and blank.stdout == "\n\u{c}"
    } else {
      to_number = "{"\n".repeat(height - 1)}{"_".repeat(width - 2)}⠼⠁\n"
      expect blank == printed(to_number)
      if height > 1 { expect labeled("1", "", options) == printed("⠁{to_number}") }
    }
  })
}

test "any larger paper is refused with numbers, and doesn't use up the memory" with scenarios {
  with_tool(() => {
    huge_sides: List<Int> = [10_001, 1 << 20, 1 << 31, 100_000_000_000, 1 << 48, Int.max_value()]
    (huge, other) = (each(huge_sides), each(allowed_sides + huge_sides))
    for (width, height) in [(huge, other), (other, huge)] {
      for rows in ["0", "0000 1111 0000"] {
        expect labeled(rows, "", "--width {width} --height {height} --numbers")
          == refusal("the paper is too large to write out as far as a number")
      }
    }
  })
}
