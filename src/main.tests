// These tests run the real main on a simulated machine. Those in command/ do too, by subject.
import server/scenarios { run_command, write_file }
import ./command/helpers { on_large_paper }
import ./sketches { raw_file, strokes }

pub fn with_tool(scene: fn()) {
  scenarios.run(main, autostart: false, files: [("box.pbm", "P1 4 4 1111 1001 1001 1111")], scene)
}

test "an option that's out of range is refused" with scenarios {
  with_tool(() => {
    for options in ["--dots 7", "--dots 8 --format brf", "--min-fill 101"] {
      result = on_large_paper("box.pbm {options}")
      expect result.exit_code == 2 and result.stdout == ""
    }

    no_paper = run_command("box.pbm --width 0 --height 25")
    expect no_paper.exit_code == 2 and no_paper.stdout == ""
  })
}

test "a second file of labels doesn't quietly replace the first" with scenarios {
  with_tool(() => {
    write_file("title", "3 0 ⠁\n")
    write_file("axes", "0 3 ⠃\n")
    result = on_large_paper("box.pbm --labels title --labels axes")
    expect result.exit_code == 2 and result.stdout == ""
  })
}

test "a flag is refused if it's given twice, as any option is" with scenarios {
  with_tool(() => {
    flag = each("--keys", "--numbers")
    result = on_large_paper("box.pbm {flag} {flag}")
    expect result.exit_code == 2 and result.stdout == ""
    expect result.stderr.contains("{flag} was given twice")
  })
}

test "whatever fails, a run that exits with 0 or 1 has written everything" with scenarios {
  with_tool(() => {
    write_file("raw.pbm", raw_file(strokes(11, 10, 1)))
    write_file("labels", "10 9 ⠁\n11 9 ⠃\n10 9{" ⠉".repeat(30)}\n")
    arguments = "raw.pbm --labels labels {each("", "--keys", "--keys --numbers")}"
    expected = on_large_paper(arguments)
    expect expected.exit_code == 1
    expect expected.stderr.contains("keyed") == arguments.contains("--keys")
    simulate(() => {
      result = on_large_paper(arguments)
      match result.exit_code {
        0 | 1 => expect result == expected
        2 => expect result.stdout == ""
        else => expect expected.stdout.starts_with(result.stdout)
      }
    })
  })
}
