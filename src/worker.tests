import random
import system { FakeDisk }
import ./sketch { job_of, lists_of, random_sketch }

with Fs, Disk, FileInfo, FileControl = FakeDisk.new()

fn staged_bytes() -> Int {
  Fs.files.map((path, bytes) => if path.starts_with("disk/") { bytes.size } else { 0 }).sum()
}

// Writes the tapes with a third of the copies damaged, and returns the files that have a good one.
fn write_tapes(edit rng: random.Rng, tapes: Str) -> Set<Text> {
  var readable = Set<Text>()
  for (label, files) in lists_of(tapes) {
    stored = files.map(file => if rng.below(3) == 0 { "?".repeat(file.size) } else { "{file}" })
    Fs.write_file("tapes/{label}", stored.join(""))
    readable.extend(stored)
  }

  readable
}

test "the real tasks deliver all that can be, and never overfill the disk" (seed: u32) {
  var rng = random.new(seed)
  (tapes, shots) = (random_sketch(edit rng, 5, 9), random_sketch(edit rng, 6, 3))
  (space, drives) = (rng.below(14), 1 + rng.below(4))
  readable = write_tapes(edit rng, tapes)
  job = job_of(tapes, shots)
  worker = Worker {
    found: SideTable.filled(job.shots, :nothing),
    job: Frozen.of(job),
    // The faster the library, the more often the drives have to wait for the disk.
    library: Library { shelf: "tapes", speedup: 100.pow(rng.below(4)) },
    staging: Staging.open("disk"),
    outbox: Outbox.open("out"),
  }

  summary = always(() => staged_bytes() <= space, () => worker.run(space, drives))
  expect summary.trouble is none and staged_bytes() == 0
  for at, (shot, files) in lists_of(shots) {
    fits = Set.of(files).keys().sum(file => file.size) <= space
    if fits and files.all(file => readable.has(file)) {
      expect summary.outcomes[at] is :delivered
      for file in files { expect io.read_text("out/{shot}/{file}") == file }
    } else {
      expect summary.outcomes[at] is :blocked(_) and not io.exists("out/{shot}")
    }
  }
}
