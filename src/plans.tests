import ./drawing { Drawing }
import ./sketches { chart_of, on_paper }

// Plans a blank drawing that fills two pages of 8 by 3, side by side. Returns a line for each label
// that's keyed, and then for each that's unplaced.
fn outcomes(file: Str) -> List<Text> {
  picture = Drawing.blank(32, 9)
  var wanted = Labels.new()
  _ = wanted.add_lines(file, 0, true)
  settings = on_paper(8, 3, min_fill: 100, reach: 0)
  (held, laid_out) = (Source.of(picture), chart_of(picture, wanted, settings))
  (in_full, left_over) = batches.place_labels(held, laid_out, wanted, 1)
  plan = add_keys(held, laid_out, wanted, in_full, left_over)
  plan.keyed.map(entry => "{entry.label} {plan.shown(wanted).text(entry.label)}")
    + plan.unplaced.map(entry => "{entry.label} {entry.reason.name}")
}

test "keys are dealt out by page, then line, then cell" {
  expect outcomes("16 0 ⠿⠿⠿⠿ ⠿⠿⠿⠁\n0 8 ⠿⠿⠿⠿ ⠿⠿⠿⠃\n15 0 ⠿⠿⠿⠿ ⠿⠿⠿⠉\n0 0 ⠿⠿⠿⠿ ⠿⠿⠿⠙\n")
    == ["0 ⠅⠙", "1 ⠅⠉", "2 ⠅⠃", "3 ⠅⠁"]
}

test "labels share a key just if they have the same words in the same order" {
  same = "0 0 ⠁⠁⠁⠁ ⠃⠃⠃⠃\n15 0 \u{2800}⠁⠁⠁⠁ \u{2800}⠃⠃⠃⠃\u{2800}\n"
  expect outcomes("{same}0 8 ⠃⠃⠃⠃ ⠁⠁⠁⠁\n15 8 ⠁⠁⠁ ⠁⠃⠃⠃⠃\n") == ["0 ⠅⠁", "1 ⠅⠁", "2 ⠅⠃", "3 ⠅⠉"]
}

test "a text that never appears takes no key, and one label of a text may fail alone" {
  expect outcomes("0 0 ⠿⠿⠿⠿ ⠿⠿⠿⠁\n0 0 ⠿⠿⠿⠿ ⠿⠿⠿⠁\n0 0 ⠿⠿⠿⠿ ⠿⠿⠿⠃\n15 8 ⠿⠿⠿⠿ ⠿⠿⠿⠉\n")
    == ["0 ⠅⠁", "3 ⠅⠃", "1 no_room", "2 no_room"]
}

test "each text that tries for a key counts toward their length, even if it fails" {
  all_but_zz = keys.supply(Labels.new(), 415).keys.join([0])
  file =
    sketches.Label { line_number: 1, x: -1, y: 0, cells: all_but_zz }.line() + "0 0 ⠿⠿⠿⠿ ⠿⠿⠿⠁\n"
  expect outcomes("{file}0 8 ⠿⠿⠿⠿ ⠿⠿⠿⠁\n") == ["1 ⠵⠵", "2 ⠵⠵", "0 outside"]
  expect outcomes("{file}0 0 ⠿⠿⠿⠿ ⠿⠿⠿⠃\n") == ["1 ⠅⠁⠁", "0 outside", "2 no_room"]

  // This one would fit beside a key of two letters.
  expect outcomes("{file}0 8 ⠿⠿⠿⠿ ⠿⠿⠿⠿⠃\n") == ["1 ⠅⠁⠁", "0 outside", "2 too_long"]
}
