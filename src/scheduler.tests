// A referee plays the drives and the disk for the scheduler, in any order, and checks each thing
// that it's told to do against the rules in NOTES.md. It keeps its own record of the world.
import random
import ./sketch { job_of, random_away, random_sketch }
import ./wear { WornAfter }

type Referee {
  setup: Setup,
  scheduler: Scheduler,
  job: Job,
  space: Size,
  worn_after: WornAfter?,
  bad_copies: Set<Location> = Set(),
  bad_tapes: Set<TapeId> = Set(),
  frail_copies: Set<Location> = Set(),  // These go bad once they've been used.
  frail_tapes: Set<TapeId> = Set(),
  loaded: List<TapeId?>,
  heads: List<Size>,  // where each drive's latest read began
  orders: List<Order?>,
  chore: Chore? = none,
  on_disk: Set<FileId> = Set(),  // including those that are being written
  whole: Set<FileId> = Set(),
  failed_copies: Set<Location> = Set(),
  failed_tapes: Set<TapeId> = Set(),
  handed_off: Set<ShotId> = Set(),
  loads: List<Text> = [],
  reads: List<Text> = [],
}

fn Referee.new(take job: Job, space: Size, drives: Size, worn_after: WornAfter? = none) -> Referee {
  setup = Setup(Frozen.of(job), job.shot_ids(), space, worn_after)
  Referee {
    scheduler: Scheduler(setup, drives, :by_tapes),
    setup,
    job,
    space,
    worn_after,
    loaded: List.filled(drives, none),
    heads: List.filled(drives, 0),
    orders: List.filled(drives, none),
  }
}

// Each step begins or ends one order or chore, and returns false if there's nothing to do.
fn Referee.step_drive(edit self, drive: Size) -> Bool {
  match copy @orders[drive] {
    none => @begin_order(drive, @scheduler.next_order(DriveId(drive)) else return false)
    some(:stop) => return false
    some(:swap(_)) if @loaded[drive] is not none => {
      @loaded[drive] = none
      @scheduler.unloaded(DriveId(drive))
    }
    some(:swap(swap)) => @end_swap(drive, swap.load)
    some(:read(read)) => @end_read(drive, read)
  }

  true
}

fn Referee.begin_order(edit self, drive: Size, order: Order) {
  @orders[drive] = order
  match order {
    :read(read) => @begin_read(drive, read)
    :swap(swap) => @begin_swap(drive, swap)
    :stop => {}
  }
}

fn Referee.begin_read(edit self, drive: Size, read: Read) {
  expect @loaded[drive] == read.location.tape
  expect @job.catalog.files[read.file].copies.has(read.location)
  if @is_worn(read.location.tape) {
    failures = @failures_on(read.location.tape)
    for tape in @suppliers_of(read.file) {
      expect @is_worn(tape) and 2 * @failures_on(tape) > failures
    }
  }

  if read.is_kept { expect @on_disk.add(read.file) }
  expect @on_disk.keys().sum(file => @job.catalog.files[file].size) <= @space

  // A drive passes over nothing that's wanted. It turns back only at the end of a pass, once no
  // more shots can be begun, and then it starts from the first file.
  (head, offset) = (@heads[drive], read.location.offset)
  wanted = @offsets_wanted_from(read.location.tape)
  if offset >= head {
    expect wanted.all(other => other < head or other >= offset)
  } else {
    expect wanted.all(other => offset <= other < head) and @is_disk_caught_up()
  }

  @heads[drive] = offset
}

fn Referee.begin_swap(edit self, drive: Size, swap: Swap) {
  expect swap.unload == @loaded[drive] and @is_disk_caught_up()
  if swap.unload is some(tape) { expect @offsets_wanted_from(tape).is_empty() }
  expect not @offsets_wanted_from(swap.load).is_empty()
  expect not @failed_tapes.has(swap.load)
  expect not @job.catalog.away.has(swap.load)
  @heads[drive] = 0
}

fn Referee.offsets_wanted_from(self, tape: TapeId) -> List<Size> {
  @scheduler.files.filter_map((_, progress) => {
    if progress.state is :queued(at) and at.tape == tape { at.offset } else { none }
  })
}

// It asks a copy of the scheduler, so that asking changes nothing.
fn Referee.is_disk_caught_up(self) -> Bool {
  var scheduler = copy @scheduler
  @chore is none | some(:caught_up) and scheduler.next_chore() is none
}

fn Referee.end_swap(edit self, drive: Size, tape: TapeId) {
  @orders[drive] = none
  expect not @loaded.has(tape)
  @loads.push(@job.catalog.tapes[tape])
  if @bad_tapes.has(tape) {
    _ = @failed_tapes.add(tape)
    @scheduler.load_failed(DriveId(drive), tape, :unloadable("snapped"))
  } else {
    if @frail_tapes.has(tape) { _ = @bad_tapes.add(tape) }
    @loaded[drive] = tape
  }
}

fn Referee.end_read(edit self, drive: Size, read: Read) {
  @orders[drive] = none
  @reads.push(@job.catalog.files[read.file].path)
  if @bad_copies.has(read.location) {
    expect @failed_copies.add(read.location)
    _ = @on_disk.swap_remove(read.file)
    @scheduler.read_failed(read, :wrong_checksum)
  } else {
    if @frail_copies.has(read.location) { _ = @bad_copies.add(read.location) }
    if read.is_kept { _ = @whole.add(read.file) }
    @scheduler.read_succeeded(read)
  }
}

fn Referee.step_disk(edit self) -> Bool {
  match @chore {
    none => {
      hopeless = @job.shot_ids().filter(shot => {
        not @scheduler.ledger.begun.has(shot) and @is_known_to_need_vault(shot)
      })

      @chore = @scheduler.next_chore()
      expect not hopeless.any(shot => @scheduler.ledger.begun.has(shot))
      return @chore is not none
    }
    some(:stop) => return false
    some(:caught_up) => {}
    some(:hand_off(shot)) => {
      expect @job.shots[shot].files.all(file => @whole.has(file))
      expect @handed_off.add(shot)
      @scheduler.handed_off(shot)
    }
    some(:remove(files)) => for file in files {
      for shot in @scheduler.awaiting.keys() + @scheduler.settled.map(shot => shot) {
        expect not @job.shots[shot].files.has(file)
      }

      expect @whole.swap_remove(file) and @on_disk.swap_remove(file)
    }
  }

  @chore = none
  true
}

// Whether one of the shot's files isn't on the disk, and has only away copies left to try.
fn Referee.is_known_to_need_vault(self, shot: ShotId) -> Bool {
  @job.shots[shot].files.any(file => {
    locations = @job.catalog.files[file].copies
    not @whole.has(file)
      and locations.any(at => @is_away(at))
      and locations.all(at => @is_away(at) or @failed_tapes.has(at.tape) or @failed_copies.has(at))
  })
}

// Plays until nobody can move. `pick` chooses who gets the first chance at each step.
fn Referee.play(edit self, pick: fn(Size) -> Size) {
  players = @orders.size + 1
  var has_moved = true
  while has_moved {
    first = pick(players)
    for turn in 0..players {
      player = (first + turn) % players
      has_moved = if player == 0 { @step_disk() } else { @step_drive(player - 1) }
      if has_moved { break }
    }

    @check_active_tapes()
  }

  expect @chore is some(:stop) and @orders.all(order => order is some(:stop))
  expect @on_disk.is_empty() and @scheduler.delivered == @handed_off
  expect @scheduler.worn_tapes() == @job.catalog.all_tapes().filter(tape => @is_worn(tape))
  for shot in @job.shot_ids() {
    @check_reasons(shot)
    if @frail_copies.is_empty() and @frail_tapes.is_empty() { @check_outcome(shot) }
  }
}

// Plays in either of the lineup's orders, with the players taking their steps at random.
fn Referee.play_at_random(edit self, edit rng: random.Rng) {
  if rng.below(2) == 0 { @scheduler = Scheduler(@setup, @orders.size, :by_artwork) }
  @play(players => rng.below(players))
}

// A tape is active just when it's in a drive, is on its way to one, or has a file wanted from it.
fn Referee.check_active_tapes(self) {
  var active = Set<TapeId>()
  for drive, order in @orders {
    tape = if order is some(:swap(swap)) { some(swap.load) } else { @loaded[drive] }
    if tape is some(held) { _ = active.add(held) }
  }

  for _, progress in @scheduler.files {
    if progress.state is :queued(at) { _ = active.add(at.tape) }
  }

  for tape in @job.catalog.all_tapes() {
    expect @scheduler.lineup.is_active(tape) == active.has(tape)
  }
}

// No shot is unfinished, and a file is lost only if its copies were all seen to fail.
fn Referee.check_reasons(self, shot: ShotId) {
  if @handed_off.has(shot) {
    expect @scheduler.outcome(shot) is :delivered
    return
  }

  outcome = @scheduler.outcome(shot)
  blockers = @scheduler.blockers(shot)
  if outcome is :waiting(files) {
    expect not files.is_empty() and blockers == files.map(file => Blocker.in_vault(file))
  } else {
    expect outcome == :blocked(blockers) and blockers.any(blocker => blocker is not :in_vault(_))
  }

  losses = blockers.filter_map(blocker => if blocker is :lost(loss) { loss } else { none })
  for loss in losses {
    expect @job.shots[shot].files.any(file => @job.catalog.files[file] == loss.file)
    for at in loss.file.copies {
      if loss.faults[at] is :unloadable(_) {
        expect @failed_tapes.has(at.tape)
      } else {
        expect @failed_copies.has(at)
      }
    }
  }

  for blocker in blockers {
    if blocker is :in_vault(held) { @check_vault_file(shot, held) }
  }
}

// A file is in the vault only if it has an away copy, and just its other copies were seen to fail.
fn Referee.check_vault_file(self, shot: ShotId, held: VaultFile) {
  locations = @job.catalog.files[held.file].copies
  expect @job.shots[shot].files.has(held.file) and locations.any(at => @is_away(at))
  for at in locations {
    expect held.faults.has(at) == not @is_away(at)
    expect @is_away(at) or @failed_tapes.has(at.tape) or @failed_copies.has(at)
  }
}

// Unless a copy or a tape is frail, what becomes of a shot depends only on the archive and the
// space, and not on the order of events.
fn Referee.check_outcome(self, shot: ShotId) {
  files = @job.shots[shot].files.map(file => @job.catalog.files[file])
  unreadable = files.filter(file => {
    file.copies.all(at => @is_away(at) or @bad_copies.has(at) or @bad_tapes.has(at.tape))
  })

  lost = unreadable.filter(file => not file.copies.any(at => @is_away(at)))
  in_vault = unreadable.filter(file => not lost.has(file))
  var expected = @job.shots[shot].uncataloged + lost.map(file => file.path)
  for file in in_vault { expected.push("vault: {file.path}") }
  if files.sum(file => file.size) > @space { expected.push("too large") }

  expect @handed_off.has(shot) == expected.is_empty()
  expect expected == @scheduler.blockers(shot).map(blocker => match blocker {
    :uncataloged(path) => "{path}"
    :lost(loss) => "{loss.file.path}"
    :in_vault(held) => "vault: {@job.catalog.files[held.file].path}"
    :too_large(_) => "too large"
    :name_taken => panic("only the worker looks in the outbox")
  })

  for file in lost {
    expect file.copies.all(at => @failed_copies.has(at) or @failed_tapes.has(at.tape))
  }
}

fn Referee.is_away(self, at: Location) -> Bool { @job.catalog.away.has(at.tape) }

fn Referee.failures_on(self, tape: TapeId) -> Size { @failed_copies.count(at => at.tape == tape) }

fn Referee.is_worn(self, tape: TapeId) -> Bool {
  @worn_after is some(limit) and @failures_on(tape) >= limit
}

// The tapes on which the file has a copy that's worth trying.
fn Referee.suppliers_of(self, file: FileId) -> List<TapeId> {
  @job.catalog.files[file].copies
    .filter(at => not (@is_away(at) or @failed_tapes.has(at.tape) or @failed_copies.has(at)))
    .map(at => at.tape)
}

// The chances, at each copy, that it or its tape is bad, and whether some are frail as well.
data Damage { bad_copy: F64 = 0.0, bad_tape: F64 = 0.0, is_frail: Bool = false }

fn Referee.play_with_damage(edit self, edit rng: random.Rng, damage: Damage) {
  for location in @job.catalog.files.flat_map(file => file.copies) {
    if rng.float() < damage.bad_copy { _ = @bad_copies.add(location) }
    if rng.float() < damage.bad_tape { _ = @bad_tapes.add(location.tape) }
    if damage.is_frail and rng.below(2) == 0 { _ = @frail_copies.add(location) }
    if damage.is_frail and rng.below(6) == 0 { _ = @frail_tapes.add(location.tape) }
  }

  @play_at_random(edit rng)
}

test "the rules hold for any archive, damage and order of events" (seed: u32) {
  var rng = random.new(seed)
  for _ in 0..10 {
    job = job_of(random_sketch(edit rng, 6, 9), random_sketch(edit rng, rng.below(12), 4))
    var referee = Referee(job, space: rng.below(16), drives: 1 + rng.below(3))
    referee.play_with_damage(edit rng, Damage { bad_copy: 1.0 / 4.0, bad_tape: 1.0 / 40.0 })
  }
}

test "they hold too if copies and tapes are frail, and fail after they've worked once" (seed: u32) {
  var rng = random.new(seed)
  for _ in 0..10 {
    job = job_of(random_sketch(edit rng, 6, 5), random_sketch(edit rng, 12, 3))
    var referee = Referee(job, space: 4 + rng.below(6), drives: 1 + rng.below(2))
    referee.play_with_damage(edit rng, Damage { is_frail: true })
  }
}

test "they hold too with any tapes away, whether or not the others are frail" (seed: u32) {
  var rng = random.new(seed)
  for round in 0..10 {
    tapes = random_sketch(edit rng, 6, 7)
    job = job_of(tapes, random_sketch(edit rng, 10, 4), random_away(edit rng, tapes))
    var referee = Referee(job, space: 3 + rng.below(10), drives: 1 + rng.below(3))
    damage = Damage { bad_copy: 1.0 / 4.0, bad_tape: 1.0 / 20.0, is_frail: round % 3 == 0 }
    referee.play_with_damage(edit rng, damage)
  }
}

test "they hold too if tapes are worn after a few failed reads" (seed: u32) {
  var rng = random.new(seed)
  for round in 0..10 {
    tapes = random_sketch(edit rng, 5, 9)
    away = if round % 2 == 0 { random_away(edit rng, tapes) } else { "" }
    job = job_of(tapes, random_sketch(edit rng, 10, 4), away)
    (space, drives) = (3 + rng.below(20), 1 + rng.below(3))
    var referee = Referee(job, space, drives, worn_after: 1 + rng.below(3))
    damage = Damage { bad_copy: 2.0 / 5.0, bad_tape: 1.0 / 30.0, is_frail: round % 3 == 0 }
    referee.play_with_damage(edit rng, damage)
  }
}

fn played(tapes: Str, shots: Str, space: Size, drives: Size, away: Str = "") -> Referee {
  var referee = Referee(job_of(tapes, shots, away), space, drives)
  referee.play(_ => 0)
  referee
}

test "a shot with a file that's only on away tapes has its other files read" {
  referee = played("A: a b; V: v a", "x: v a; y: b", space: 2, drives: 1, away: "V")
  expect referee.loads == ["A"] and referee.reads == ["a", "b"]
}

// With one drive, and room for one file of two bytes.
fn loads_with_snapped(snapped: [Int], tapes: Str, shots: Str) -> List<Text> {
  var referee = Referee(job_of(tapes, shots), space: 2, drives: 1)
  referee.bad_tapes = Set.of(snapped.map(n => TapeId(n)))
  referee.play(_ => 0)
  referee.loads
}

test "each tape that won't load is tried once, however many later shots want it" {
  expect loads_with_snapped([0, 1], "A: a1 a2 a3; B: a1 a2 a3", "x: a1; y: a2; z: a3") == ["A", "B"]
}

test "once a tape won't load, its shots are lined up again by their duplicates" {
  tapes = "All: a1 b1 a2 b2 a3 b3; A: a1 a2 a3; B: b1 b2 b3"
  shots = "u: a1; v: b1; w: a2; x: b2; y: a3; z: b3"
  expect loads_with_snapped([0], tapes, shots) == ["All", "A", "B"]
}

// The first copy on the first tape is bad, and that's enough for the tape to be worn.
fn loads_with_first_worn(tapes: Str, shots: Str) -> List<Text> {
  var referee = Referee(job_of(tapes, shots), space: 2, drives: 1, worn_after: 1)
  _ = referee.bad_copies.add(Location { tape: TapeId(0), offset: 0 })
  referee.play(_ => 0)
  referee.loads
}

test "once a tape is worn, its shots are lined up again by their duplicates" {
  tapes = "All: a1 b1 a2 b2 a3 b3; A: a1 a2 a3; B: b1 b2 b3"
  shots = "u: a1; v: b1; w: a2; x: b2; y: a3; z: b3"
  expect loads_with_first_worn(tapes, shots) == ["All", "A", "B"]
}

// The names of this many files, each of four bytes.
fn numbered(count: Size) -> List<Text> { List.filled_by(count, n => "f{n.zero_pad(3)}") }

// Each of 600 shots has one file. Tape A has all but the last, and B has them all.
fn played_on_two_tapes(space: Size, drives: Size, is_bad: fn(TapeId, Size) -> Bool) -> Referee {
  files = numbered(600)
  tapes = "A: {files[..599].join(" ")}; B: {files.join(" ")}"
  job = job_of(tapes, files.map(file => "{file}: {file}").join(";"))
  var referee = Referee(job, space, drives, worn_after: 2)
  for location in job.catalog.files.flat_map(file => file.copies) {
    if is_bad(location.tape, location.offset / 4) { _ = referee.bad_copies.add(location) }
  }

  var rng = random.new(1)
  referee.play_at_random(edit rng)
  referee
}

test "the rules hold for long tapes that shed at different rates" (seed: u32) {
  var rng = random.new(seed)
  files = numbered(40)
  tapes = ["A", "B", "C"].map(label => "{label}: {files.filter(_ => rng.below(5) > 0).join(" ")}")
  job = job_of(tapes.join(";"), files.map(file => "{file}: {file}").join(";"))
  var referee = Referee(job, 4 + rng.below(160), 1 + rng.below(3), worn_after: 1 + rng.below(3))
  tenths_bad = List.filled_by(3, _ => rng.below(9))
  for location in job.catalog.files.flat_map(file => file.copies) {
    if rng.below(10) < tenths_bad[Int(location.tape)] { _ = referee.bad_copies.add(location) }
  }

  referee.play_at_random(edit rng)
}

test "the reads don't stay on a shedding tape when its duplicate is slightly worn" {
  (space, drives) = each((40, 4), (2400, 4), (40, 1), (2400, 1))
  referee = played_on_two_tapes(space, drives, (tape, n) => if tape == TapeId(0) {
    n % 2 == 0
  } else {
    n is 11 | 13
  })

  expect referee.failed_copies.size <= 10
}

test "two equally bad tapes aren't swapped at every failure" {
  referee = played_on_two_tapes(2400, 1, (tape, n) => n % 3 == Int(tape))
  expect referee.failed_copies.size > 150 and referee.loads.size <= 10
}

test "with room for everything, each tape is loaded once and read in one pass" {
  referee = played("A: a1 a2 a3; B: b1 b2", "x: b2 a3; y: a2 b1; z: b2 a1", space: 99, drives: 1)
  expect referee.loads == ["A", "B"]
  expect referee.reads.join(" ") == "a1 a2 a3 b1 b2"
}

test "with room for one shot, those on the loaded tape still come first" {
  referee = played("A: a1 a2; B: b1 b2", "w: a2; x: b2; y: a1; z: b1", space: 2, drives: 1)
  expect referee.loads == ["A", "B"]
  expect referee.reads.join(" ") == "a1 a2 b1 b2"
}

test "a tape that has been swapped out no longer puts its shots first" {
  tapes = "A: a e a2; B: b1 b2; C: c1; D: d1"
  expect played(tapes, "x: a e b1; y: a2 c1; z: b2 d1", space: 4, drives: 1).loads.size == 5
}

test "a file that's only being checked is read again at once if a shot then needs it" {
  job = job_of("A: p s t", "x: p; y: s")
  var referee = Referee(job, space: 1, drives: 1)
  for file in [1, 2] { referee.scheduler.verify(FileId(file)) }

  // The drive gets to s before the disk has made room for y.
  while referee.step_disk() {}
  while referee.orders[0] is not some(:read(Read { is_kept: false, .. })) {
    expect referee.step_drive(0)
  }

  referee.play(_ => 0)
  expect referee.reads.join(" ") == "p s s t"
}

test "a duplicate tape stays on the shelf if nothing fails" {
  expect played("A: a1 a2; Spare: a1 a2", "x: a1; y: a2", space: 99, drives: 2).loads == ["A"]
}

test "a tape of shared artwork stays loaded while the others come and go" {
  tapes = "Art: s1 s2 s3; A: a; B: b; C: c"
  expect played(tapes, "x: s1 a; y: s2 b; z: s3 c", space: 3, drives: 2).loads.size == 4
}

test "a shared file is kept for the next shot, even if there's room for only one" {
  referee = played("Art: sky; A: a b c", "x: sky a; y: sky b; z: sky c", space: 4, drives: 1)
  expect referee.loads.size == 2
  expect referee.reads.sorted().join(" ") == "a b c sky"
}

test "a file that's kept for a later shot gives way to the next one, and is read again" {
  shots = "x: sky a1 a2; y: b1 b2 b3; z: sky c1 c2"
  referee = played("A: sky a1 a2 b1 b2 b3 c1 c2", shots, space: 7, drives: 1)
  expect referee.reads.join(" ") == "sky a1 a2 b1 b2 b3 c1 c2 sky"
}

test "no more kept files give way than have to" {
  referee = played("A: p q bbb y z", "v: p q; w: bbb; x: p y; y: q z", space: 4, drives: 1)
  expect referee.reads.sorted().join(" ") == "bbb p p q y z"
}

test "a kept file doesn't give way to a shot that needs it" {
  referee = played("A: b ff ee", "x: b; y: ee b; z: ff", space: 4, drives: 1)
  expect referee.reads.join(" ") == "b ff ee"
}

test "a file that has been read isn't read again for a blocked shot" {
  referee = played("A: a b c", "x: a; y: b; z: a c", space: 1, drives: 1)
  expect referee.reads.join(" ") == "a b c"
}

test "files come from the tape that has the most of them" {
  expect played("A: s; B: b s", "x: s b", space: 9, drives: 1).loads == ["B"]
}

test "a file comes from a tape that's needed anyway, even if another is ranked higher" {
  expect played("A: s s s; B: b s", "x: b s", space: 9, drives: 1).loads == ["B"]
}

test "a tape stays on the shelf if others supply all its files between them" {
  expect played("A: a b c; B: b c d; C: d e", "x: b a c d e", space: 9, drives: 1).loads.size == 2
}
