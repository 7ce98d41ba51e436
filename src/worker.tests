import random
import sim
import system { FakeDisk, FsError }
import ./catalog { FileId }
import ./shelf { Shelf }
import ./sketch { job_of, lists_of, random_away, random_sketch }

with Fs, Disk, FileInfo, FileControl = FakeDisk.new()

fn staged_bytes() -> Int {
  Fs.files.map((path, bytes) => if path.starts_with("disk/") { bytes.size } else { 0 }).sum()
}

// Writes the tapes with a third of the copies damaged, and returns the files that have a good one.
fn write_tapes(edit rng: random.Rng, tapes: Str) -> Set<Text> {
  var readable = Set<Text>()
  for (label, files) in lists_of(tapes) {
    stored = files.map(file => if rng.below(3) == 0 { "?".repeat(file.size) } else { "{file}" })
    Fs.write_file("tapes/{label}", stored.join(""))
    readable.extend(stored)
  }

  readable
}

fn worker_for(tapes: Str, shots: Str, speedup: Int, away: Str = "") -> Worker {
  job = job_of(tapes, shots, away)
  outbox = Outbox.open("out")
  missing = job.catalog.tapes.filter(label => not Fs.files.has("tapes/{label}"))
  Worker {
    found: SideTable.filled_by(job.shots, shot => outbox.look_for(shot, job.catalog)),
    job: Frozen.of(job),
    library: Library {
      shelf: Frozen.of(Shelf { folder: "tapes", bad_from_start: Set.of(missing) }),
      speedup,
    },
    staging: Staging.open("disk"),
    outbox,
  }
}

test "the real tasks deliver all that can be, and never overfill the disk" (seed: u32) {
  var rng = random.new(seed)
  (tapes, shots) = (random_sketch(edit rng, 5, 9), random_sketch(edit rng, 6, 3))
  (space, drives) = (rng.below(14), 1 + rng.below(4))
  readable = write_tapes(edit rng, tapes)

  // The faster the library, the more often the drives have to wait for the disk.
  worker = worker_for(tapes, shots, speedup: 100.pow(rng.below(4)))
  summary = always(() => staged_bytes() <= space, () => worker.run(space, drives))
  expect summary.trouble is none and staged_bytes() == 0
  for at, (shot, files) in lists_of(shots) {
    fits = Set.of(files).keys().sum(file => file.size) <= space
    if fits and files.all(file => readable.has(file)) {
      expect summary.outcomes[at] is :delivered
      for file in files { expect io.read_text("out/{shot}/{file}") == file }
    } else {
      expect summary.outcomes[at] is :blocked(_) and not io.exists("out/{shot}")
    }
  }
}

test "whatever the outbox holds, a shot is listed with each lost file that it lacks" (seed: u32) {
  var rng = random.new(seed)
  (tapes, shots) = (random_sketch(edit rng, 4, 6), random_sketch(edit rng, 5, 3))
  readable = write_tapes(edit rng, tapes)
  for (shot, files) in lists_of(shots) {
    for file in files {
      if rng.below(3) == 0 {
        Fs.write_file("out/{shot}/{file}", file.repeat(rng.below(2)))
      }
    }
  }

  worker = worker_for(tapes, shots, speedup: 100.pow(rng.below(4)))
  (space, drives) = (rng.below(14), 1 + rng.below(3))
  summary = always(() => staged_bytes() <= space, () => worker.run(space, drives))
  expect summary.trouble is none and staged_bytes() == 0
  for at, shot in worker.job.shots {
    for file in shot.files.map(id => worker.job.catalog.files[id]) {
      is_listed = summary.outcomes[at] is :blocked(blockers)
        and blockers.any(blocker => blocker is :lost(loss) and loss.file == file)
      if readable.has(file.path) {
        expect not is_listed
      } else {
        expect is_listed or io.exists("out/{shot.name}/{file.path}")
      }
    }
  }
}

test "whatever is denied inside the outbox, only its own shot is held back" (seed: u32) {
  var rng = random.new(seed)
  (tapes, shots) =
    ("A: bg/sky bg/sea a; B: b c", "c1: bg/sky a; c2: b bg/sea; c3: c bg/sky bg/sea; c4: a")
  for (label, files) in lists_of(tapes) { Fs.write_file("tapes/{label}", files.join("")) }

  var expected = List<Outcome>(), denied = List<Text>()
  for (shot, files) in lists_of(shots) {
    state = rng.below(3)
    expected.push([Outcome.delivered, :delivered_earlier, :blocked([:name_taken])][state])
    if state == 0 { continue }
    for file in files { Fs.write_file("out/{shot}/{file}", file) }

    // It may be one of the shot's files, or any folder on the way to it.
    names = "{shot}/{files[rng.below(files.size)]}".split('/').map(name => "{name}")
    if state == 2 {
      denied.push("out/{names[..1 + rng.below(names.size)].join("/")}")
    }
  }

  earlier = copy Fs.files
  Fs.denied = denied
  summary = worker_for(tapes, shots, speedup: 1).run(20, 1 + rng.below(2))
  expect summary.trouble is none and summary.outcomes == expected
  expect earlier.all((path, bytes) => Fs.files.get(path) == bytes)
}

fn has_good_copy_on_site(job: Job, id: FileId) -> Bool {
  file = job.catalog.files[id]
  file.copies.any(at => {
    not job.catalog.away.has(at.tape)
      and Fs.files["tapes/{job.catalog.tapes[at.tape]}"][at.offset..].starts_with(file.path)
  })
}

test "the real tasks open no away tape, and deliver every shot that needs none" (seed: u32) {
  var rng = random.new(seed)
  (tapes, shots) = (random_sketch(edit rng, 6, 9), random_sketch(edit rng, 8, 3))
  (space, drives, away) = (5 + rng.below(6), 1 + rng.below(4), random_away(edit rng, tapes))
  _ = write_tapes(edit rng, tapes)
  worker = worker_for(tapes, shots, speedup: 100.pow(rng.below(4)), away: away)
  summary = always(() => staged_bytes() <= space, () => worker.run(space, drives))
  expect summary.trouble is none and staged_bytes() == 0
  for label in away.words() {
    expect not Disk.open.calls.any(
      call => call.args.at is :path(path) and path.display() == "tapes/{label}"
    )
  }

  catalog = worker.job.catalog
  for at, shot in worker.job.shots {
    lacking = shot.files.filter(file => not has_good_copy_on_site(worker.job, file))
    is_blocked = not shot.uncataloged.is_empty()
      or shot.files.sum(file => catalog.files[file].size) > space
      or lacking.any(
        file => catalog.files[file].copies.all(each => not catalog.away.has(each.tape))
      )
    if is_blocked {
      expect summary.outcomes[at] is :blocked(_)
    } else if lacking.is_empty() {
      expect summary.outcomes[at] is :delivered
    } else {
      expect summary.outcomes[at] is :waiting(files) and files.map(each => each.file) == lacking
    }
  }
}

// How many times a tape has arrived in a drive, or been reported back on the shelf.
fn tape_moves() -> Int {
  opened = Disk.open.calls.count(call => {
    call.args.at is :path(path) and path.display().starts_with("tapes/")
  })

  opened + Schedule.unloaded.calls.size + Schedule.load_failed.calls.size
}

test "no tape is used or offered to another drive before the arm has had time to move it" (
  seed: u32,
) {
  sim.set_max_delay(0ms)
  var rng = random.new(seed)
  tapes = random_sketch(edit rng, 10, 2)
  _ = write_tapes(edit rng, tapes)
  io.remove("tapes/n{rng.below(10)}")
  worker = worker_for(tapes, random_sketch(edit rng, 6, 5), speedup: 1)
  (space, drives) = (8 + rng.below(20), 2 + rng.below(3))

  // The arm takes 10 s a trip, and makes one at a time.
  start = Clock.monotonic()
  summary =
    always(() => tape_moves() * 10s <= Clock.monotonic() - start, () => worker.run(space, drives))

  expect summary.trouble is none and tape_moves() >= summary.totals.tape_loads
}

test "an idle drive hears that a tape is back on the shelf before the swap has ended" {
  for (label, bytes) in [("Art", "st"), ("A", "a"), ("B", "b")] {
    Fs.write_file("tapes/{label}", bytes)
  }

  worker = worker_for("Art: s t; A: a; B: b", "c1: s a; c2: t b", speedup: 1)
  expect worker.run(2, 2).trouble is none and Schedule.unloaded.calls.size == 1

  unloaded = Schedule.unloaded.calls[0]
  next = Schedule.next_order.calls.first_where(call => call.start_index > unloaded.start_index)
  expect next is some(call) and call.args.drive != unloaded.args.drive
}

// The offsets that the drives were sent to, in a list for each time that a tape was loaded.
fn offsets_by_load() -> List<List<Size>> {
  var loads = List<List<Size>>(), latest = Map<DriveId, Size>()
  for call in Schedule.next_order.calls {
    some(some(order)) = call.result else continue
    match order {
      :swap(_) => {
        latest[call.args.drive] = loads.size
        loads.push([])
      }
      :read(read) => loads[latest[call.args.drive]].push(read.location.offset)
      :stop => {}
    }
  }

  loads
}

test "with room for everything, the real drives read each file once, in one pass" (seed: u32) {
  var rng = random.new(seed)
  (tapes, shots) = (random_sketch(edit rng, 4, 9), random_sketch(edit rng, 8, 4))
  for (label, files) in lists_of(tapes) { Fs.write_file("tapes/{label}", files.join("")) }
  worker = worker_for(tapes, shots, speedup: 100.pow(rng.below(4)))
  summary = worker.run(99, 1 + rng.below(3))

  expect offsets_by_load().all(offsets => offsets.is_sorted()) and summary.totals.tape_loads <= 4
  wanted = Set.of(worker.job.shots.flat_map(shot => shot.files))
  expect offsets_by_load().sum(offsets => offsets.size) == wanted.size
}

test "one run is as good as a run for each scene, whatever the order of the shots" (seed: u32) {
  var rng = random.new(seed)
  (cel_tapes, drawings) = (1 + rng.below(6), 1 + rng.below(3))
  var files_on = Map<Text, List<Text>>(), shots = List<Text>(), loads_by_scene = 0, space = 0
  for scene in 0..2 + rng.below(4) {
    background = "bg{scene}".pad_end(100 + rng.below(100), '_')
    files_on.get_or_insert("BG", []).push(background)
    var its_tapes = Set<Text>(), bytes = background.size
    for shot in 0..2 + rng.below(6) {
      files = List.filled_by(drawings, n => "d{scene}{shot}{n}")
      shots.push("c{scene}{shot}: {background} {files.join(" ")}")
      for file in files {
        tape = "CEL{rng.below(cel_tapes)}"
        files_on.get_or_insert(tape, []).push(file)
        _ = its_tapes.add(tape)
        bytes += file.size
      }
    }

    // With room for the whole scene, a run of its own loads each of its tapes once.
    loads_by_scene += 1 + its_tapes.size
    space = max(space, bytes)
  }

  rng.shuffle(edit shots)
  var tapes = ""
  for label, files in files_on {
    var stored = copy files
    rng.shuffle(edit stored)
    Fs.write_file("tapes/{label}", stored.join(""))
    tapes += "{label}: {stored.join(" ")};"
  }

  space += rng.below(200)
  worker = worker_for(tapes, shots.join(";"), speedup: 100.pow(rng.below(4)))
  drives = 1 + rng.below(4)
  summary = always(() => staged_bytes() <= space, () => worker.run(space, drives))
  expect summary.outcomes.all(outcome => outcome is :delivered)

  // With several drives, timing can add a few loads to those that the rehearsal counted.
  expect summary.totals.tape_loads <= loads_by_scene + if drives == 1 { 0 } else { drives }
}

// Whether the staging disk's task had run out of chores by this call.
fn was_caught_up(at: Int) -> Bool {
  latest = Schedule.next_chore.calls.last_where(call => call.start_index < at) else return false
  latest.result is some(none | some(:caught_up))
}

test "with little room, the real drives turn back only when the disk has caught up" (seed: u32) {
  var rng = random.new(seed)
  tapes = random_sketch(edit rng, 2, 20)
  _ = write_tapes(edit rng, tapes)
  worker = worker_for(tapes, random_sketch(edit rng, 12, 3), speedup: 1_000_000)
  expect worker.run(5 + rng.below(8), 1 + rng.below(2)).trouble is none

  var heads = Map<DriveId, Size>()
  for call in Schedule.next_order.calls {
    if call.result is some(some(:swap(_))) { heads[call.args.drive] = 0 }
    some(some(:read(read))) = call.result else continue
    expect read.location.offset >= heads[call.args.drive] or was_caught_up(call.start_index)
    heads[call.args.drive] = read.location.offset
  }
}

test "after a read error, the file comes from its duplicate" {
  for label in ["A", "B"] { Fs.write_file("tapes/{label}", "sky") }
  worker = worker_for("A: sky; B: sky", "c1: sky", speedup: 1)
  Disk.read_at.answer_next(:failed(:other))
  summary = worker.run(3, 1)
  expect summary.outcomes == [:delivered] and io.read_text("out/c1/sky") == "sky"
  expect summary.totals.tape_loads == 2 and summary.totals.failed_copies == 1
}

test "a read error, a tape that ends too soon and a wrong checksum each count toward wear" {
  Fs.write_file("tapes/A", "ab?d")
  Fs.write_file("tapes/B", "abcdef")
  worker = worker_for("A: a b c d e f; B: a b c d e f", "c1: a b c d e f", speedup: 1)
  Disk.read_at.answer_next(:failed(:other))
  limit = each(1..=5)
  summary = worker.run(6, 1, worn_after: limit)
  expect summary.outcomes == [:delivered] and summary.totals.failed_copies == min(limit, 4)
  expect summary.worn.is_empty() == (limit == 5)
}

test "worn tapes change no shot's outcome, with the real drives working at once" (seed: u32) {
  var rng = random.new(seed)
  (tapes, shots) = (random_sketch(edit rng, 6, 9), random_sketch(edit rng, 6, 3))
  (space, drives, limit) = (5 + rng.below(12), 2 + rng.below(3), 1 + rng.below(2))
  speedup = 100.pow(rng.below(4))
  _ = write_tapes(edit rng, tapes)
  summary = always(
    () => staged_bytes() <= space,
    () => worker_for(tapes, shots, speedup, away: "n0").run(space, drives, worn_after: limit),
  )

  failed_on = Schedule.read_failed.calls.map(call => call.args.read.location.tape)
  for tape in job_of(tapes, shots).catalog.all_tapes() {
    expect summary.worn.has(tape) == (failed_on.count(other => other == tape) >= limit)
  }

  io.remove_tree("out")
  plain = worker_for(tapes, shots, speedup, away: "n0").run(space, drives)
  expect summary.trouble is none and summary.outcomes == plain.outcomes and plain.worn.is_empty()
}

test "whenever tapes are denied, only damaged copies fail, and the next run finishes" (seed: u32) {
  var rng = random.new(seed)
  (tapes, shots) = (random_sketch(edit rng, 6, 5), random_sketch(edit rng, 6, 2))
  readable = write_tapes(edit rng, tapes)
  denied = List.filled_by(1 + rng.below(3), _ => "tapes/n{rng.below(6)}")
  (delay, drives) = (rng.below(100) * 1s, 1 + rng.below(4))
  (opened_before, first) = tasks.all(
    () => {
      _ = tasks.sleep(delay)
      Fs.denied = denied
      Disk.open.calls.size
    },
    () => worker_for(tapes, shots, speedup: 1).run(10, drives),
  )

  was_denied = Disk.open.calls[opened_before..].any(call => {
    call.args.at is :path(path) and denied.has(path.display())
  })

  if was_denied {
    expect denied.any(image => first.trouble == "{image}: access is denied")
  } else {
    expect first.trouble is none
  }

  expect staged_bytes() == 0 and Schedule.load_failed.calls.is_empty()
  expect Schedule.read_failed.calls.all(call => call.args.fault is :wrong_checksum)

  Fs.denied = []
  second = worker_for(tapes, shots, speedup: 1).run(10, drives)
  for at, (_, files) in lists_of(shots) {
    expect second.outcomes[at].is_delivered() == files.all(file => readable.has(file))
    expect (second.outcomes[at] is :delivered_earlier) == first.outcomes[at].is_delivered()
  }
}

test "a tape that's denied or busy in loading or reading stops the run, and fails no copy" {
  for label in ["A", "B"] { Fs.write_file("tapes/{label}", "sky") }
  worker = worker_for("A: sky; B: sky", "c1: sky", speedup: 1)
  (error, trouble) = each(
    (FsError.denied, "tapes/A: access is denied"),
    (FsError.busy, io.error("tapes/A", :busy).unquoted()),
  )

  match each(0..3) {
    0 => Disk.open.answer_next(:failed(error))
    1 => Disk.size.answer_next(:failed(error))
    else => Disk.read_at.answer_next(:failed(error))
  }

  // With too little space, the file is read only to check it. The duplicate is never loaded.
  (space, outcome) = each((3, Outcome.unfinished), (2, Outcome.blocked([:too_large(3)])))
  summary = worker.run(space, 2)
  expect summary.trouble == trouble and summary.outcomes == [outcome]
  expect summary.totals.tape_loads == 1 and summary.totals.failed_copies == 0
  expect Fs.files.keys() == ["tapes/A", "tapes/B"]
}

test "a busy or denied tape stops the run even if only a waiting shot wants it" {
  Fs.write_file("tapes/A", "cel")
  worker = worker_for("V: sky; A: cel", "c1: sky cel", speedup: 1, away: "V")
  is_busy = each(true, false)
  Disk.open.answer_next(:failed(if is_busy { :busy } else { :denied }))
  summary = worker.run(6, 1)
  expect summary.trouble == io.error("tapes/A", if is_busy { :busy } else { :denied }).unquoted()
  expect summary.outcomes == [:unfinished] and summary.totals.failed_copies == 0
}

test "trouble with the staging disk fails no copy, even if it shows only on closing a file" {
  Fs.write_file("tapes/A", "sky")
  worker = worker_for("A: sky", "c1: sky", speedup: 1)
  if each(true, false) {
    Disk.write_at.answer_next(:failed(:other))
  } else {
    Disk.close.answer_next(:failed(:other))
  }

  summary = worker.run(3, 1)
  expect summary.trouble is some(message) and message.contains(".recall-staging")
  expect summary.outcomes == [:unfinished] and summary.totals.failed_copies == 0
}

test "a power cut after a run brings back no staged file, however the run ended" {
  Fs.write_file("tapes/A", "skycel")
  worker = worker_for("A: sky cel", "c1: sky cel", speedup: 1)
  is_name_taken_meanwhile = each(false, true)
  if is_name_taken_meanwhile { io.save("out/c1", "someone's") }
  expect (worker.run(6, 1).trouble is not none) == is_name_taken_meanwhile

  Disk.restart(each(0..20))
  expect Fs.files.keys().all(path => not path.starts_with("disk/"))
}
