import sim
import system { FakeDisk, FsError }

fn disk_with_tapes() -> FakeDisk {
  var disk = FakeDisk.new()
  for label in ["A", "B", "C"] { disk.write_file("tapes/{label}", "..sky...") }
  disk
}

with Arm = new_arm(), Fs, Disk, FileInfo, FileControl = disk_with_tapes()

fn new_drive() -> Drive {
  surveyed = shelf.survey("tapes", ["A", "B", "C", "X", "Y", "Z"])
  Drive(Library { shelf: Frozen.of(surveyed), speedup: 1 })
}

fn read_from(label: Str, offset: Size, contents: [u8] = "sky") -> List<u8> {
  file = File { path: "sky", size: contents.size, sha256: sha256.sha256(contents), copies: [] }
  var drive = new_drive(), bytes = List<u8>()
  drive.load(label)
  drive.read(file, offset, block => bytes.extend(block))
  bytes
}

test "a copy is read and checked" {
  expect read_from("A", 2) == "sky".bytes
  expect read_from("A", 8, "").is_empty()
  expect read_from("A", 5) fails Fault.wrong_checksum
  expect read_from("A", each(6, 1 << 56)) fails Fault.cut_short
  expect read_from("Z", 2) fails Fault.unloadable("no such file or folder")
}

test "a tape that was busy when the run began isn't taken for one that was missing" {
  Disk.open.answer_next(:failed(each(FsError.busy, FsError.too_many)))
  var drive = new_drive()
  io.remove("tapes/A")
  expect drive.load("A") fails io.Error { reason: :missing, .. }
}

test "a tape that was missing when the run began is read if it has turned up" {
  var drive = new_drive()
  Fs.write_file("tapes/Z", "sky")
  drive.load("Z")
  expect drive.image is not none
}

test "a tape that was missing, turns up and goes again won't load, and hasn't gone away" {
  var drive = new_drive()
  Fs.write_file("tapes/Z", "sky")
  drive.load("Z")
  drive.unload()
  io.remove("tapes/Z")
  expect drive.load("Z") fails Fault.unloadable("no such file or folder")
}

test "a file of several blocks is read whole" {
  contents = List.filled_by(2 * block_bytes + 1, n => u8(n % 251))
  Fs.write_file("tapes/Long", concat(["x", contents]))
  expect read_from("Long", 1, contents) == contents

  damaged = 1 + each(0, block_bytes, 2 * block_bytes)
  Fs.files["tapes/Long"][damaged] ^= 1
  expect read_from("Long", 1, contents) fails Fault.wrong_checksum
}

test "an error from the tape is a fault in the copy" {
  if each(true, false) {
    Disk.size.answer_next(:failed(:other))
  } else {
    Disk.read_at.answer_next(:failed(:other))
  }

  expect read_from("A", 2) fails Fault.read_error(_)
}

test "a tape that ends while it's being read is cut short" {
  Disk.read_at.answer_next(:ok(0))
  expect read_from("A", 2) fails Fault.cut_short
}

test "running out of file handles isn't the tape's fault, and nor is a canceled call" {
  expect blame_tape(io.error("tapes/A", :too_many)) fails io.Error { .. }
  expect blame_tape(io.error("tapes/A", :canceled)) fails Interrupted {}
}

test "drives take turns with the arm, and thread their tapes at the same time" {
  sim.set_max_delay(0ms)
  start = Clock.monotonic()
  ready_after = tasks.map(["A", "B", "C"], label => {
    var drive = new_drive()
    drive.load(label)
    Clock.monotonic() - start
  })

  expect ready_after.sorted() == [25s, 35s, 45s]
}

test "drives rewind at the same time, and take turns with the arm to unload" {
  sim.set_max_delay(0ms)
  var drives = List.filled_by(3, _ => new_drive())
  for at, label in ["A", "B", "C"] {
    drives[at].load(label)
    drives[at].wind_to(20_000_000_000)
  }

  start = Clock.monotonic()
  tasks.each(edit drives, (_, drive) => drive.unload())
  expect Clock.monotonic() - start == 2s + 3 * 10s
}

test "a tape that won't load needs the arm again to go back" {
  sim.set_max_delay(0ms)
  start = Clock.monotonic()
  _ = tasks.map(["X", "Y", "Z"], label => { expect read_from(label, 0) fails Fault.unloadable(_) })

  // The first tape is ready to go back after 25 s, but the arm is busy until 30 s.
  expect Clock.monotonic() - start == 6 * 10s
}

test "a cancel is never taken for a bad tape" {
  tasks.limit_waits(each(5s, 20s, 30s), () => { expect read_from("Z", 2) fails Interrupted {} })
}

test "a drive that's canceled while it waits for the arm keeps its tape" {
  var drive = new_drive()
  drive.load("A")
  _ = tasks.all(
    () => {
      _ = tasks.sleep(1s)
      tasks.limit_waits(5s, () => { expect drive.unload() fails Interrupted {} })
    },
    () => read_from("B", 2),
  )

  expect drive.image is not none
}
