import system { FakeStdout }
import ./plain
import ./sketches { count_cuts, strokes }

test "batches that share buffers are written whole and in order, however the cores take turns"
    with Stdout, Console = FakeStdout.new() {
  picture = strokes(20, 60, 1)
  settings = Settings { page_width: 6, page_height: 1, cell_height: 3, min_fill: 75, reach: 1 }
  laid_out = Chart.new(count_cuts(picture, 3, 4), settings)
  (held, wanted) = (Source.of(picture), Labels.new())
  expected = plain.emboss(picture, laid_out, [], :unicode).0
  simulate(() => {
    (planned, _) = place_labels(held, laid_out, wanted, 1)
    _ = write_pages(held, laid_out, wanted, planned, :unicode)
  }) catch e {
    expect e.path == "standard output" and expected.starts_with(Stdout.out)
    return
  }

  expect Stdout.out == expected
}
