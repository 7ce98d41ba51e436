import system { FakeDisk }

with Fs, Disk, FileInfo, FileControl = FakeDisk.new()

test "a survey notes the images that are missing or are folders" {
  for path in ["tapes/A", "tapes/B/misplaced"] { Fs.write_file(path, "sky") }
  expect survey("tapes", ["A", "B", "C"]).bad_from_start == Set.of(["B", "C"])
}
