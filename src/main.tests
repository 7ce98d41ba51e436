// Helpers that run the real main on a simulated machine. The tests that use them are in runs/, with
// a file for each subject.
import file_details
import random
import sim
import sockets { FakeSignals }
import system { FakeDisk, FakeEnv }
import unix { SignalKind }
import server/scenarios {
  CommandResult, main_host, read_file, remove_file, run_command, write_file,
}
import ./sketch

pub const command = "archive shots.csv --staging disk --out out"

// Runs a scene on a machine with these tapes and shots, which are written as in sketch.tests.
pub fn with_archive(tapes: Str, shots: Str, scene: fn()) {
  scenarios.run(main, autostart: false, () => {
    write_file("archive/catalog.csv", sketch.catalog_of(tapes))
    write_file("shots.csv", sketch.shot_list_of(shots))
    for (tape, files) in sketch.lists_of(tapes) {
      write_file("archive/tapes/{tape}", files.join(""))
    }

    scene()
  })
}

pub fn damage(tape: Str, file: Str) {
  image = read_file("archive/tapes/{tape}") else panic("there's no such tape")
  write_file("archive/tapes/{tape}", image.replace(file, "?".repeat(file.size)))
}

pub fn send_away(tapes: Str) { write_file("archive/vault.csv", sketch.vault_list_of(tapes)) }

// Changes the machine's files in ways that `write_file` can't.
pub fn on_machine(change: fn() fails io.Error) {
  main_host().run_function(() => change() catch e { panic("{e}") })
}

pub fn set_mode(path: Path, mode: Int) { on_machine(() => file_details.chmod(path, mode)) }

pub fn move(from: Path, to: Path) { on_machine(() => io.rename(from, to)) }

pub fn make_link(path: Path, to: Path) { on_machine(() => file_details.make_symlink(to, path)) }

pub type Denial = unreadable | linked_out | linked_out_to_nothing | cannot_be_looked_up

pub fn deny(tape: Str, how: Denial) {
  image: Path = "archive/tapes/{tape}"
  match how {
    :unreadable => set_mode(image, 0o000)
    :linked_out | :linked_out_to_nothing => {
      move(image, "moved")
      make_link(image, to: if how is :linked_out { "../../moved" } else { "../gone" })
    }
    :cannot_be_looked_up => main_host().edit_disk(disk => disk.denied.push(image.display()))
  }
}

pub fn files_in(folder: Str) -> List<Text> {
  paths = main_host().edit_disk(disk => disk.files.keys())
  paths.filter(path => path.starts_with("{folder}/")).sorted()
}

// The report of a run with one drive, which has to end with this code.
pub fn report_with(options: Str, exit_code: Int = 0) -> Text {
  result = run_command("{command} --drives 1 {options}")
  expect result.exit_code == exit_code
  result.stdout
}

// The shots or tapes on the report's lines that start with this word.
pub fn named_in(text: Str, word: Str) -> List<Text> {
  text.lines().filter_map(line => "{(try line.strip_prefix("{word} ")).cut(':').0}")
}

// A run names just these paths in the archive as denied, and doesn't even try to change the disk.
fn expect_refusal(paths: [Text]) {
  changes = main_host().edit_disk(disk => disk.changes_tried)
  stderr = paths.map(path => "recall: archive/{path}: access is denied\n").join("")
  expect run_command("{command} --space 100") == CommandResult { exit_code: 2, stderr }
  expect main_host().edit_disk(disk => disk.changes_tried) == changes
}

test "tapes that aren't mounted aren't called lost" with scenarios {
  with_archive("A: a; B: b", "c1: a; c2: b", () => {
    write_file("bare/catalog.csv", sketch.catalog_of("A: a; B: b"))
    main_host().edit_disk(disk => disk.folders["bare/tapes"] = true)
    if each(false, true) { write_file("bare/tapes/{each(".keep", "OTHER")}", "") }

    on_bare = "{command.replace("archive", "bare")} --space 1"
    expect run_command(on_bare) == CommandResult {
      exit_code: 2,
      stderr: "recall: bare/tapes has none of the catalog's tapes\n",
    }

    // One tape shows that it's mounted, so the others are really missing.
    write_file("bare/tapes/B", "b")
    expect run_command(on_bare).stdout.starts_with("blocked c1\n  lost: a\n")
  })
}

test "a tape that's unreadable, or linked out of tapes/, has the run refused" with scenarios {
  with_archive("BG01: sky; CEL01: mio", "c1: sky mio", () => {
    deny("CEL01", each(Denial.all))
    expect_refusal(["tapes/CEL01"])
  })
}

test "a run is refused for just the denied tapes that have a listed file" (seed: u32)
    with scenarios {
  var rng = random.new(seed)
  (tapes, shots) = (sketch.random_sketch(edit rng, 6, 3), sketch.random_sketch(edit rng, 2, 2))
  listed = sketch.lists_of(shots).flat_map(((_, files)) => files)
  with_archive(tapes, shots, () => {
    var named = List<Text>()
    for (tape, files) in sketch.lists_of(tapes) {
      if rng.below(3) > 0 { continue }
      deny(tape, Denial.all[rng.below(Denial.all.size)])
      if files.any(file => listed.has(file)) { named.push("tapes/{tape}") }
    }

    if named.is_empty() {
      result = run_command("{command} --space 100")
      cataloged = sketch.lists_of(tapes).flat_map(((_, files)) => files)
      expect result.exit_code == if listed.all(file => cataloged.has(file)) { 0 } else { 1 }
      expect result.stdout.ends_with(" 0 failed copies\n")
    } else {
      expect_refusal(named)
    }
  })
}

test "denied tapes are named in the catalog's order, even if none would be loaded" with scenarios {
  with_archive("Z: x b; M: a b; U: x; A: a a", "c1: a; c2: a b", () => {
    expect run_command("{command} --space 100").exit_code == 0
    for left in ["disk/.recall-staging/0", "out/.recall-partial/a"] { write_file(left, "a") }
    for tape in ["A", "U", "Z"] { deny(tape, :unreadable) }
    expect_refusal(["tapes/Z", "tapes/A"])
  })
}

test "an archive whose only tape is denied isn't taken for one with no tapes" with scenarios {
  with_archive("A: a; B: b", "c1: a b", () => {
    deny("A", each(Denial.all))
    remove_file("archive/tapes/B")
    expect_refusal(["tapes/A"])

    write_file("shots.csv", sketch.shot_list_of("c1: b"))
    result = run_command("{command} --space 100")
    expect result.exit_code == 1 and result.stdout.starts_with("blocked c1\n  lost: b\n")
  })
}

test "if tapes/ itself is denied, it's named before its tapes" with scenarios {
  with_archive("A: a; B: b; C: c", "c1: c a", () => {
    set_mode("archive/tapes", 0o000)
    expect_refusal(["tapes", "tapes/A", "tapes/C"])
  })
}

expect ["1KB", "500MB", "2GB", "2GiB"].map(size => Space.read(size)?.bytes else 0)
  == [1000, 500_000_000, 2_000_000_000, 2 << 30]

test "a second run restores only what's missing, and leaves an edited shot alone" with scenarios {
  with_archive("A: a; B: b; C: c", "c1: a; c2: b; c3: c", () => {
    damage("C", "c")
    expect run_command("{command} --space 1").exit_code == 1

    write_file("archive/tapes/C", "c")
    write_file("out/c2/b", "B")
    expect run_command("{command} --space 1").stdout == """
      already delivered c1
      blocked c2
        name taken: the output folder has something else by this name
      delivered c3
      2 of 3 shots delivered, 1 tape load, 0 failed copies

      """
    expect read_file("out/c2/b") == "B"
  })
}

test "a shot whose list has grown since it was delivered is listed with what else blocks it"
    with scenarios {
  with_archive("A: a big; B: b", "c1: a", () => {
    expect run_command("{command} --space 2").exit_code == 0

    damage("B", "b")
    write_file("shots.csv", sketch.shot_list_of("c1: a moon b big; c2: b"))
    result = run_command("{command} --space 2")
    expect result.exit_code == 1
    expect result.stdout == """
      blocked c1
        name taken: the output folder has something else by this name
        not cataloged: moon
        lost: b
          B at 0: wrong checksum
        too large: needs 5 bytes of staging space
      blocked c2
        lost: b
          B at 0: wrong checksum
      0 of 2 shots delivered, 2 tape loads, 1 failed copy

      """
    expect files_in("out") == ["out/c1/a"]
  })
}

test "a lost file that a shot's folder lacks is listed, even if no other shot needs it"
    with scenarios {
  with_archive("A: a; B: b", "c1: a b", () => {
    write_file("out/c1/a", each("a", "retouched"))
    damage("B", "b")
    expect run_command("{command} --space 2").stdout == """
      blocked c1
        name taken: the output folder has something else by this name
        lost: b
          B at 0: wrong checksum
      0 of 1 shot delivered, 1 tape load, 1 failed copy

      """
  })
}

test "a run that gets a signal reports, calls nothing lost and empties the disk" with scenarios {
  with_archive("A: a1 a2; B: b", "c1: a1; c2: a2 b", () => {
    process = scenarios.start_command("{command} --space 1K --speedup 1 --drives 1")
    expect process.wait_for_exit(each(30s, 40s, 50s)) is none
    expect files_in("disk").size == 1

    (signal, exit_code) = each((SignalKind.int, 130), (SignalKind.term, 143), (SignalKind.hup, 129))
    process.signal(signal)
    expect process.wait_for_exit(1s) == exit_code
    expect process.stdout()
      == "delivered c1\nunfinished c2\n1 of 2 shots delivered, 2 tape loads, 0 failed copies\n"
    expect files_in("disk").is_empty()
  })
}

test "whenever a signal comes, the report lists as delivered just the shots that are"
    with scenarios {
  with_archive("A: a b", "c1: a; c2: b", () => {
    process = scenarios.start_command("{command} --space 1")
    operation = each(1..=160)
    (_, sent) = sim.pause_at_file_operation(
      operation,
      1s,
      () => process.wait_for_exit(1m),
      _ => process.signal(:int),
    )

    if operation == 160 { expect sent is none }  // So no operation was left out.
    for (shot, file) in [("c1", "a"), ("c2", "b")] {
      expect process.stdout().contains("delivered {shot}")
        == (read_file("out/{shot}/{file}") == file)
    }
  })
}

test "after a signal, a slow disk has the whole grace period to be cleaned up" with scenarios {
  with_archive("A: a1 a2; B: b", "c1: a1 a2 b", () => {
    process = scenarios.start_command("{command} --space 1K --speedup 1 --drives 1")
    expect process.wait_for_exit(30s) is none and files_in("disk").size == 2

    main_host().set_disk_fault(:stalled("disk"))
    process.signal(:int)
    expect process.wait_for_exit(each(1s, 10s, 25s)) is none
    main_host().set_disk_fault(:ok)
    expect process.wait_for_exit(3s) == 130 and not process.stderr().contains("left for")

    main_host().power_loss()
    expect files_in("disk").is_empty()
  })
}

// A pipe that's full, and that its reader comes back to after a while.
type SlowReader { away: Duration }

SlowReader is Stdout {
  fn write(self, _data: [u8]) {}
  fn flush(self) -> Stdout.flush { :done }

  fn write_unbuffered(self, _data: [u8], _more_ms: Int) -> Stdout.write_unbuffered {
    if tasks.sleep(@away) is :woke { :done } else { :timed_out }
  }
}

test "the report waits for its reader, however long that takes"
    with Fs, Disk, FileInfo, FileControl = FakeDisk.new(),
      Env = FakeEnv {
        arguments: "{command} --space 1".words().map(word => "{word}"),
        trusts_arguments: true,
      },
      Signals = FakeSignals.new(),
      Stdout = SlowReader { away: each(1s, 1m, 24h) } {
  Fs.write_file("archive/catalog.csv", sketch.catalog_of("A: a"))
  Fs.write_file("archive/tapes/A", "a")
  Fs.write_file("shots.csv", sketch.shot_list_of("c1: a"))
  expect main() == 0
  expect Stdout.write_unbuffered.calls[0].args.data.starts_with("delivered c1\n")
}

test "a full disk stops the run, and calls nothing lost" with scenarios {
  with_archive("A: background", "c1: background", () => {
    room = each(5, 15)  // It fills during the read, or during the hand-off.
    main_host().edit_disk(disk => disk.free_bytes = room)
    result = run_command("{command} --space 1K")
    expect result.exit_code == 3 and result.stderr.contains("full")
    expect result.stdout == "unfinished c1\n0 of 1 shot delivered, 1 tape load, 0 failed copies\n"
    expect files_in("disk").is_empty() and files_in("out").is_empty()
  })
}

test "a tape that's denied during a run stops it, and the next run finishes" with scenarios {
  with_archive("A: a1 a2; B: b", "c1: a1; c2: a2 b", () => {
    process = scenarios.start_command("{command} --space 1K --speedup 1 --drives 1")
    expect process.wait_for_exit(30s) is none
    deny("B", each(Denial.all))
    expect process.wait_for_exit(1m) == 3
    expect process.stderr().ends_with("recall: archive/tapes/B: access is denied\n")
    expect process.stdout()
      == "delivered c1\nunfinished c2\n1 of 2 shots delivered, 2 tape loads, 0 failed copies\n"
    expect files_in("disk").is_empty() and files_in("out") == ["out/c1/a1"]

    main_host().edit_disk(disk => disk.denied = [])
    on_machine(() => io.remove("archive/tapes/B"))
    write_file("archive/tapes/B", "b")
    again = run_command("{command} --space 1K")
    expect again.exit_code == 0 and again.stdout.starts_with("already delivered c1\ndelivered c2\n")
  })
}

test "two runs can't share a staging disk or an output folder" with scenarios {
  with_archive("A: a; B: b", "c1: a b", () => {
    first = scenarios.start_command("{command} --space 1K --speedup 1")
    expect first.wait_for_exit(30s) is none

    second = run_command(
      "archive shots.csv --space 1K {each("--staging disk --out other", "--staging other --out out")}"
    )
    expect second.exit_code == 2 and second.stderr.starts_with("recall: another run is using")
    expect first.wait_for_exit(1m) == 0
  })
}

test "whatever fails, no shot is half delivered, and another run finishes the job" with scenarios {
  with_archive("A: bg/sky hero; B: foe bg/sky", "c1: bg/sky hero; c2: bg/sky foe", () => {
    damage("A", "bg/sky")
    first = simulate(() => run_command("{command} --space 10"))
    main_host().power_loss()
    for (shot, cel) in [("c1", "hero"), ("c2", "foe")] {
      exists = main_host().edit_disk(disk => disk.is_folder("out/{shot}"))
      if exists or first.stdout.contains("delivered {shot}") {
        expect read_file("out/{shot}/bg/sky") == "bg/sky" and read_file("out/{shot}/{cel}") == cel
      }
    }

    expect run_command("{command} --space 10").exit_code == 0
    expect files_in("out") == ["out/c1/bg/sky", "out/c1/hero", "out/c2/bg/sky", "out/c2/foe"]
    expect files_in("disk").is_empty()
  })
}

test "a missing tape fails its copies, and the run goes on" with scenarios {
  with_archive("A: sky; B: cel", "c1: sky; c2: cel", () => {
    remove_file("archive/tapes/A")
    expect report_with("--space 100", exit_code: 1) == """
      blocked c1
        lost: sky
          A at 0: the tape won't load (no such file or folder)
      delivered c2
      1 of 2 shots delivered, 2 tape loads, 1 failed copy

      """
  })
}

test "a missing tape's copy doesn't count as failed if a duplicate supplies it" with scenarios {
  with_archive("A: sky ren; B: sky ren", "c1: sky; c2: ren", () => {
    remove_file("archive/tapes/A")
    expect report_with("--space 100")
      == "delivered c1\ndelivered c2\n2 of 2 shots delivered, 2 tape loads, 0 failed copies\n"
  })
}

test "a missing tape's copy counts as failed once its duplicate has failed too" with scenarios {
  with_archive("A: sky ren; B: sky ren", "c1: sky; c2: ren", () => {
    remove_file("archive/tapes/A")
    write_file("archive/tapes/B", "skyre")
    expect report_with("--space 100", exit_code: 1) == """
      delivered c1
      blocked c2
        lost: ren
          A at 3: the tape won't load (no such file or folder)
          B at 3: the tape ends too soon
      1 of 2 shots delivered, 2 tape loads, 2 failed copies

      """
  })
}

test "an image that's a folder from the start loads, and its read errors wear it" with scenarios {
  with_archive("A: sky; B: ren", "c1: sky; c2: ren", () => {
    remove_file("archive/tapes/A")
    write_file("archive/tapes/A/misplaced-image", "sky")
    expect report_with("--space 100 --worn-after 1", exit_code: 1) == """
      blocked c1
        lost: sky
          A at 0: read error (it's a folder)
      delivered c2
      worn A
      1 of 2 shots delivered, 2 tape loads, 1 failed copy

      """
  })
}

test "an archive whose one tape is missing is refused" with scenarios {
  with_archive("A: sky", "c1: sky", () => {
    write_file("archive/tapes/OTHER", "sky")
    remove_file("archive/tapes/A")
    expect run_command("{command} --space 100") == CommandResult {
      exit_code: 2,
      stderr: "recall: archive/tapes has none of the catalog's tapes\n",
    }
  })
}

test "a retouched file's original is listed as lost only if another shot reads it" with scenarios {
  with_archive("A: sky", "c1: sky", () => {
    damage("A", "sky")
    write_file("out/c1/sky", "retouched")
    taken = "blocked c1\n  name taken: the output folder has something else by this name\n"
    expect report_with("--space 100", exit_code: 1)
      == "{taken}0 of 1 shot delivered, 0 tape loads, 0 failed copies\n"

    write_file("shots.csv", sketch.shot_list_of("c1: sky; c2: sky"))
    lost = "  lost: sky\n    A at 0: wrong checksum\n"
    expect report_with("--space 100", exit_code: 1)
      == "{taken}{lost}blocked c2\n{lost}0 of 2 shots delivered, 1 tape load, 1 failed copy\n"
  })
}

test "a shot that the output folder can't hold stops the run, which names the file" with scenarios {
  with_archive("A: sky Sky", "c1: sky Sky", () => {
    main_host().edit_disk(disk => disk.ignores_case = true)
    result = run_command("{command} --space 100")
    expect result.exit_code == 3 and result.stderr.contains("recall: out/.recall-partial/Sky: ")
    expect result.stdout == "unfinished c1\n0 of 1 shot delivered, 1 tape load, 0 failed copies\n"
    expect files_in("out").is_empty()
  })
}

test "a shot waits for a duplicate that's away, and is delivered once it's back" with scenarios {
  with_archive("A: sky cel cat; V: sky", "c1: sky cel; c2: cel cat", () => {
    damage("A", "sky")
    remove_file("archive/tapes/V")
    send_away("V")
    expect report_with("--space 6", exit_code: 4) == """
      waiting c1
        in the vault: sky
          A at 0: wrong checksum
          V at 0: away
      delivered c2
      fetch V: 1 file for 1 shot
      1 of 2 shots delivered, 1 waiting, 1 tape load, 1 failed copy

      """

    write_file("archive/tapes/V", "sky")
    send_away("")
    again = run_command("{command} --space 6 --drives 1")
    expect again.exit_code == 0
    expect again.stdout
      == "delivered c1\nalready delivered c2\n2 of 2 shots delivered, 2 tape loads, 1 failed copy\n"
  })
}

test "a blocked shot's files in the vault come after its lost ones" with scenarios {
  with_archive("A: cel; V: sky; W: cat", "c1: sky cel fog cat; c2: cat", () => {
    damage("A", "cel")
    send_away("V W")
    expect report_with("--space 6", exit_code: 1) == """
      blocked c1
        not cataloged: fog
        lost: cel
          A at 0: wrong checksum
        in the vault: sky
          V at 0: away
        in the vault: cat
          W at 0: away
        too large: needs 9 bytes of staging space
      waiting c2
        in the vault: cat
          W at 0: away
      fetch W: 1 file for 1 shot
      0 of 2 shots delivered, 1 waiting, 1 tape load, 1 failed copy

      """
  })
}

test "a waiting shot's other files are read, but no away tape is, even if it's there"
    with scenarios {
  with_archive("V: sky; A: cel sea; B: cat; W: cel cat sea", "c1: sky cel cat sea", () => {
    damage("A", "cel")
    remove_file("archive/tapes/B")
    send_away("V W")
    expect report_with("--space 100", exit_code: 4) == """
      waiting c1
        in the vault: sky
          V at 0: away
        in the vault: cel
          A at 0: wrong checksum
          W at 0: away
        in the vault: cat
          B at 0: the tape won't load (no such file or folder)
          W at 3: away
      fetch W: 2 files for 1 shot
      fetch V: 1 file for 1 shot
      0 of 1 shot delivered, 1 waiting, 2 tape loads, 2 failed copies

      """
  })
}

test "a shot that's in the output folder never waits, and lists what a lost file would"
    with scenarios {
  with_archive("V: sky cel cat sea; A: sea", "c1: sky; c2: cel cat; c3: sea", () => {
    write_file("out/c1/sky", "sky")
    write_file("out/c2/cel", "retouched")
    send_away("V")
    expect report_with("--space 100", exit_code: 1) == """
      already delivered c1
      blocked c2
        name taken: the output folder has something else by this name
        in the vault: cat
          V at 6: away
      delivered c3
      2 of 3 shots delivered, 1 tape load, 0 failed copies

      """

    // The retouched file's original is listed under both once another shot needs it.
    write_file("shots.csv", sketch.shot_list_of("c2: cel cat; c4: cel"))
    expect report_with("--space 100", exit_code: 1).count("  in the vault: cel\n") == 2
  })
}

test "a run that stops early has no waiting shots, and names no tape to fetch" with scenarios {
  with_archive("V: v; A: a; B: b", "c1: v; c2: v fog; c3: a; c4: b", () => {
    send_away("V")
    process = scenarios.start_command("{command} --space 1K --speedup 1 --drives 1")
    expect process.wait_for_exit(30s) is none
    exit_code = each(3, 130)
    if exit_code == 3 { deny("B", :unreadable) } else { process.signal(:int) }
    expect process.wait_for_exit(1m) == exit_code
    expect process.stdout() == """
      unfinished c1
      blocked c2
        not cataloged: fog
        in the vault: v
          V at 0: away
      delivered c3
      unfinished c4
      1 of 4 shots delivered, 2 tape loads, 0 failed copies

      """
  })
}

test "an away tape isn't checked for denial" with scenarios {
  with_archive("V: sky; A: sky", "c1: sky", () => {
    send_away("V")
    deny("V", each(Denial.all))
    expect run_command("{command} --space 100").exit_code == 0

    deny("A", :unreadable)
    expect_refusal(["tapes/A"])
  })
}

test "an away tape's image doesn't show that the archive is mounted" with scenarios {
  with_archive("A: sky; V: cel", "c1: sky cel", () => {
    remove_file("archive/tapes/A")
    send_away("V")
    expect run_command("{command} --space 100") == CommandResult {
      exit_code: 2,
      stderr: "recall: archive/tapes has none of the catalog's tapes that aren't away\n",
    }
  })
}

test "if all the tapes are away the run goes ahead, so long as tapes/ exists" with scenarios {
  with_archive("", "c1: sky", () => {
    write_file("archive/catalog.csv", sketch.catalog_of("V: sky"))
    send_away("V")
    expect run_command("{command} --space 100")
      == CommandResult { exit_code: 2, stderr: "recall: archive/tapes: no such file or folder\n" }

    main_host().edit_disk(disk => disk.folders["archive/tapes"] = true)
    expect report_with("--space 100", exit_code: 4)
      .ends_with(" 1 waiting, 0 tape loads, 0 failed copies\n")
  })
}

test "the fullest tape isn't fetched if the others that are needed have its files" with scenarios {
  tapes = "Z: sky cel cat; M: sky cel sea sun; Y: sea sun oak; B: oak"
  with_archive(tapes, "c1: sky cel cat sea; c2: oak sun", () => {
    send_away("B M Y Z M")
    expect report_with("--space 100", exit_code: 4) == """
      waiting c1
        in the vault: sky
          Z at 0: away
          M at 0: away
        in the vault: cel
          Z at 3: away
          M at 3: away
        in the vault: cat
          Z at 6: away
        in the vault: sea
          M at 6: away
          Y at 0: away
      waiting c2
        in the vault: oak
          Y at 6: away
          B at 0: away
        in the vault: sun
          M at 9: away
          Y at 3: away
      fetch Z: 3 files for 1 shot
      fetch Y: 3 files for 2 shots
      0 of 2 shots delivered, 2 waiting, 0 tape loads, 0 failed copies

      """
  })
}

test "one trip to the vault delivers every shot that was waiting" (seed: u32) with scenarios {
  var rng = random.new(seed)
  (tapes, shots) = (sketch.random_sketch(edit rng, 7, 7), sketch.random_sketch(edit rng, 4, 3))
  away = sketch.random_away(edit rng, tapes).words().map(word => "{word}")
  with_archive(tapes, shots, () => {
    for (tape, files) in sketch.lists_of(tapes) {
      if not away.has(tape) { damage(tape, files[rng.below(files.size)]) }
    }

    send_away(away.join(" "))
    first = run_command("{command} --space 9").stdout
    fetched = named_in(first, "fetch")
    expect fetched.all(tape => away.has(tape))

    send_away(away.filter(tape => not fetched.has(tape)).join(" "))
    second = run_command("{command} --space 9").stdout
    expect named_in(second, "delivered") == named_in(first, "waiting")
    expect named_in(second, "blocked") == named_in(first, "blocked")
  })
}

test "each tape's failed reads are counted apart, and afresh in each run" with scenarios {
  with_archive("A: sky ren; B: sky ren; C: mio sea; D: mio sea", "c1: sky ren; c2: mio sea", () => {
    damage("A", "sky")
    damage("C", "mio")
    for _ in 0..2 {
      expect report_with("--space 100 --worn-after 2")
        == "delivered c1\ndelivered c2\n2 of 2 shots delivered, 4 tape loads, 2 failed copies\n"
      on_machine(() => io.remove_tree("out"))
    }
  })
}

test "a tape that won't load isn't worn" with scenarios {
  with_archive("A: sky ren; B: ren", "c1: sky; c2: ren", () => {
    remove_file("archive/tapes/A")
    expect report_with("--space 100 --worn-after 1", exit_code: 1) == """
      blocked c1
        lost: sky
          A at 0: the tape won't load (no such file or folder)
      delivered c2
      1 of 2 shots delivered, 2 tape loads, 1 failed copy

      """
  })
}

test "a run that stops early still names its worn tapes" with scenarios {
  with_archive("A: sky; B: sky", "c1: sky", () => {
    damage("A", "sky")
    process = scenarios.start_command("{command} --space 1K --speedup 1 --drives 1 --worn-after 1")
    expect process.wait_for_exit(30s) is none
    exit_code = each(3, 130)
    if exit_code == 3 { deny("B", :unreadable) } else { process.signal(:int) }
    expect process.wait_for_exit(1m) == exit_code
    expect process.stdout()
      == "unfinished c1\nworn A\n0 of 1 shot delivered, 2 tape loads, 1 failed copy\n"
  })
}

test "a worn tape is set aside at once, for shots that are already begun" with scenarios {
  files = "sky ren mio sea inn"
  with_archive("A: {files}; B: {files}", "c1: sky ren; c2: mio sea inn", () => {
    for file in ["sky", "mio", "sea"] { damage("A", file) }
    (option, worn, failed) = each(("--worn-after 2", "worn A\n", 2), ("", "", 3))
    expect report_with("--space 100 {option}") == """
      delivered c1
      delivered c2
      {worn}2 of 2 shots delivered, 2 tape loads, {failed} failed copies

      """
  })
}

test "a worn tape is set aside for later shots too" with scenarios {
  with_archive("A: sky ren; B: sky; C: ren", "c1: sky; c2: ren", () => {
    for file in ["sky", "ren"] { damage("A", file) }
    expect report_with("--space 3 --worn-after 1")
      == "delivered c1\ndelivered c2\nworn A\n2 of 2 shots delivered, 3 tape loads, 1 failed copy\n"
  })
}

test "worn tapes are named in the catalog's order" with scenarios {
  tapes = "Z: sky; Z2: sky; A: mio sea inn; A2: mio sea inn"
  with_archive(tapes, "c1: mio sea inn; c2: sky", () => {
    damage("Z", "sky")
    for file in ["mio", "sea", "inn"] { damage("A", file) }
    expect report_with("--space 100 --worn-after 1") == """
      delivered c1
      delivered c2
      worn Z
      worn A
      2 of 2 shots delivered, 4 tape loads, 2 failed copies

      """
  })
}

test "worn tapes come before the tapes to fetch, and leave the exit code alone" with scenarios {
  with_archive("A: ren mio; B: ren mio; V: sky", "c1: sky; c2: ren mio", () => {
    for file in ["ren", "mio"] { damage("A", file) }
    send_away("V")
    expect report_with("--space 100 --worn-after 1", exit_code: 4) == """
      waiting c1
        in the vault: sky
          V at 0: away
      delivered c2
      worn A
      fetch V: 1 file for 1 shot
      1 of 2 shots delivered, 1 waiting, 2 tape loads, 1 failed copy

      """
  })
}

test "a worn tape is still read for a file that has no other copy on site" with scenarios {
  with_archive("A: sky ren mio sea; B: sky; V: mio", "c1: sky ren mio; c2: sea", () => {
    for file in ["sky", "sea"] { damage("A", file) }
    send_away("V")
    expect report_with("--space 100 --worn-after 1", exit_code: 1) == """
      delivered c1
      blocked c2
        lost: sea
          A at 9: wrong checksum
      worn A
      1 of 2 shots delivered, 2 tape loads, 2 failed copies

      """
  })
}

test "a worn tape is loaded again if the duplicate fails too" with scenarios {
  with_archive("A: sky ren; B: sky ren", "c1: sky ren", () => {
    damage("A", "sky")
    damage("B", "ren")
    expect report_with("--space 100 --worn-after 1")
      == "delivered c1\nworn A\nworn B\n1 of 1 shot delivered, 3 tape loads, 2 failed copies\n"
  })
}

test "a worn tape's files don't turn to a tape that's known not to load" with scenarios {
  with_archive("A: sky ren mio; B: sky ren mio", "c1: sky; c2: ren; c3: mio", () => {
    remove_file("archive/tapes/A")
    damage("B", "sky")
    expect report_with("--space 3 --worn-after 1", exit_code: 1) == """
      blocked c1
        lost: sky
          A at 0: the tape won't load (no such file or folder)
          B at 0: wrong checksum
      delivered c2
      delivered c3
      worn B
      2 of 3 shots delivered, 2 tape loads, 2 failed copies

      """
  })
}

test "a shot that can't be read is blocked and left alone, and the others are restored"
    with scenarios {
  with_archive("A: f1 f2 f3", "c1: f1; c2: f2; c3: f3", () => {
    write_file("out/c1/f1", "f1")
    private: Path = if each(true, false) { "out/c1" } else { "out/c1/f1" }
    set_mode(private, 0o000)
    expect report_with("--space 100", exit_code: 1) == """
      blocked c1
        name taken: the output folder has something else by this name
      delivered c2
      delivered c3
      2 of 3 shots delivered, 1 tape load, 0 failed copies

      """

    set_mode(private, 0o700)
    expect report_with("--space 100") == """
      already delivered c1
      already delivered c2
      already delivered c3
      3 of 3 shots delivered, 0 tape loads, 0 failed copies

      """
  })
}

test "an output folder that's denied still has the run refused" with scenarios {
  with_archive("A: f1 f2", "c1: f1; c2: f2", () => {
    write_file("out/c1/f1", "f1")
    set_mode("out", each(0o000, 0o600))
    result = run_command("{command} --space 100")
    expect result.exit_code == 2
      and result.stdout == ""
      and result.stderr.ends_with(": access is denied\n")
  })
}

test "a tape that goes away during a run stops it, and the next run finishes" with scenarios {
  with_archive("A: a; B: b", "c1: a; c2: b", () => {
    process = scenarios.start_command("{command} --space 1K --speedup 1 --drives 1")
    expect process.wait_for_exit(30s) is none
    gone: Path = if each(true, false) { "archive/tapes/B" } else { "archive/tapes" }
    move(gone, "elsewhere")
    expect process.wait_for_exit(1m) == 3
    expect process.stderr().ends_with("recall: archive/tapes/B: no such file or folder\n")
    expect process.stdout()
      == "delivered c1\nunfinished c2\n1 of 2 shots delivered, 2 tape loads, 0 failed copies\n"

    move("elsewhere", gone)
    expect report_with("--space 1K")
      == "already delivered c1\ndelivered c2\n2 of 2 shots delivered, 1 tape load, 0 failed copies\n"
  })
}

test "whenever and however tapes go away, only those missing from the start fail" (seed: u32)
    with scenarios {
  var rng = random.new(seed)
  (tapes, shots) = (sketch.random_sketch(edit rng, 6, 4), sketch.random_sketch(edit rng, 6, 2))
  options = "{command} --space 10 --speedup 1 --drives {1 + rng.below(3)}"
  with_archive(tapes, shots, () => {
    remove_file("archive/tapes/n0")
    process = scenarios.start_command(options)
    _ = process.wait_for_exit((1 + rng.below(90)) * 1s)

    // An image or the whole shelf is taken, and something that's no use may be left in its place.
    gone: Path = if rng.below(3) == 0 {
      "archive/tapes"
    } else {
      "archive/tapes/n{1 + rng.below(5)}"
    }

    move(gone, "elsewhere")
    match rng.below(3) {
      0 => on_machine(() => io.make_folders(gone))
      1 => make_link(gone, to: "nothing")
      else => {}
    }

    if process.wait_for_exit(1h) == 3 {
      expect process.stderr().lines().last() is some(line)
        and line.starts_with("recall: {gone.display()}")
    } else {
      expect named_in(process.stdout(), "unfinished").is_empty()
    }

    failures = process.stdout().lines().filter(line => line.starts_with("    "))
    expect failures.all(line => line.starts_with("    n0 at "))
    expect process.stderr()
      .lines()
      .all(line => not line.contains("won't load") or line.contains(": n0: "))

    on_machine(() => io.remove(gone))
    move("elsewhere", gone)
    _ = run_command(options)
    readable = sketch.lists_of(tapes)[1..].flat_map(((_, files)) => files)
    for (shot, files) in sketch.lists_of(shots) {
      expect files_in("out/{shot}").is_empty() == files.any(file => not readable.has(file))
    }
  })
}

test "of two worn tapes, the one with twice the other's failed reads is set aside" with scenarios {
  tapes = "A: fog oak sky ren mio sea; B: sky ren mio sea inn cat sun"
  with_archive(tapes, "c1: fog oak; c2: sky ren mio sea inn cat sun", () => {
    for file in ["fog", "oak", "ren", "mio", "sea"] { damage("A", file) }
    damage("B", "sky")
    expect report_with("--space 100 --worn-after 1", exit_code: 1) == """
      blocked c1
        lost: fog
          A at 0: wrong checksum
        lost: oak
          A at 3: wrong checksum
      delivered c2
      worn A
      worn B
      1 of 2 shots delivered, 3 tape loads, 3 failed copies

      """
  })
}

test "a worn tape is read even if a duplicate is away, or the shot can't be delivered"
    with scenarios {
  with_archive("A: sky ren mio; V: sky ren mio", "c1: sky; c2: ren; c3: mio rain", () => {
    for file in ["sky", "mio"] { damage("A", file) }
    send_away("V")
    expect report_with("--space 100 --worn-after 1", exit_code: 1) == """
      waiting c1
        in the vault: sky
          A at 0: wrong checksum
          V at 0: away
      delivered c2
      blocked c3
        not cataloged: rain
        in the vault: mio
          A at 6: wrong checksum
          V at 6: away
      worn A
      fetch V: 1 file for 1 shot
      1 of 3 shots delivered, 1 waiting, 1 tape load, 2 failed copies

      """
  })
}
