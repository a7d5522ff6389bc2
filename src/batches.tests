import system { FakeStdout }
import ./drawing { Drawing }
import ./plain
import ./sketches { ShortPage, chart_of, on_paper, parse_labels, random_labels, strokes }

test "batches that share buffers are written whole and in order, however the cores take turns"
    with Stdout, Console = FakeStdout.new() {
  picture = strokes(20, 60, 1)
  (held, wanted) = (Source.of(picture), Labels.new())
  laid_out = chart_of(picture, wanted, on_paper(6, 1, reach: 1))
  expected = plain.emboss(picture, laid_out, [], :unicode).text + concat(["ending"])
  simulate(() => {
    (planned, _) = place_labels(held, laid_out, wanted, 1)
    _ = write_pages(held, laid_out, wanted, planned, :unicode, "ending")
  }) catch e {
    expect e.path == "standard output" and expected.starts_with(Stdout.out)
    return
  }

  expect Stdout.out == expected
}

test "the blanks before the numbers don't swell a batch of a narrow drawing" {
  (page_width, page_height) = (each(40, 1000, 10_000), each(1, 25, 10_000))
  picture = Drawing.blank(8, 3000)
  settings = on_paper(page_width, page_height, reach: 1, with_numbers: true)
  (held, wanted) = (Source.of(picture), Labels.new())
  laid_out = chart_of(picture, wanted, settings)
  (planned, _) = place_labels(held, laid_out, wanted, best_size(held, settings))
  expect planned[0].text(held, laid_out, wanted, :unicode).size <= 4 * batch_bytes
}

test "labels that are placed in two rounds go where they would in one" (
  page_width: ShortPage,
  page_height: ShortPage,
  seed: u32,
) {
  picture = strokes(30, 40, seed)
  settings = on_paper(page_width, page_height, reach: 3)
  inside = random_labels(29, 39, seed)
  (held, wanted) = (Source.of(picture), parse_labels(inside))
  laid_out = chart_of(picture, wanted, settings)
  (first, left_over) = place_labels(held, laid_out, parse_labels(inside[..4]), 2)
  (second, unplaced) = place_more(held, laid_out, wanted, first, [4, 5, 6, 7], left_over)
  expect (merge(first, second), unplaced) == place_labels(held, laid_out, wanted, 2)
}
