import system { FakeDisk }

with Fs, Disk, FileInfo, FileControl = FakeDisk.new()

test "a file that changes between two bands is refused" {
  io.save("raw.pbm", "P4 8 2\n@ ")
  picture = Source.open("raw.pbm")
  expect picture.with_band(0, 1, 0, rows => rows.has_dot(1, 0))

  file = io.open_to_write("raw.pbm")
  file.resize(each(8, 10))
  expect picture.with_band(1, 2, 0, rows => rows.has_dot(2, 1)) fails io.Error {
    reason: :changed,
    ..,
  }
}

test "a band has nothing left from the one before it, even above or below the drawing" {
  io.save("raw.pbm", concat(["P4 8 3\n", [0xff, 0xff, 0xff]]))
  picture = Source.open("raw.pbm")
  for top in [1, 0, 1, 2] {
    dots = picture.with_band(
      top,
      top + 1,
      1,
      rows => [-1, 0, 1].map(down => rows.has_dot(0, top + down)),
    )
    expect dots == [top > 0, true, top < 2]
  }
}
