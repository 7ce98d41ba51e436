// Helpers that run the real main on a simulated machine. The tests that use them are in runs/, with
// a file for each subject.
import file_details
import random
import sockets { FakeSignals }
import system { FakeDisk, FakeEnv }
import server/scenarios {
  CommandResult, main_host, read_file, remove_file, run_command, write_file,
}
import ./sketch

pub const command = "archive shots.csv --staging disk --out out"

// Runs a scene on a machine with these tapes and shots, which are written as in sketch.tests.
pub fn with_archive(tapes: Str, shots: Str, scene: fn()) {
  scenarios.run(main, autostart: false, () => {
    write_file("archive/catalog.csv", sketch.catalog_of(tapes))
    write_file("shots.csv", sketch.shot_list_of(shots))
    for (tape, files) in sketch.lists_of(tapes) {
      write_file("archive/tapes/{tape}", files.join(""))
    }

    scene()
  })
}

pub fn damage(tape: Str, file: Str) {
  image = read_file("archive/tapes/{tape}") else panic("there's no such tape")
  write_file("archive/tapes/{tape}", image.replace(file, "?".repeat(file.size)))
}

pub fn send_away(tapes: Str) { write_file("archive/vault.csv", sketch.vault_list_of(tapes)) }

// Changes the machine's files in ways that `write_file` can't.
pub fn on_machine(change: fn() fails io.Error) {
  main_host().run_function(() => change() catch e { panic("{e}") })
}

pub fn set_mode(path: Path, mode: Int) { on_machine(() => file_details.chmod(path, mode)) }

pub fn move(from: Path, to: Path) { on_machine(() => io.rename(from, to)) }

pub fn make_link(path: Path, to: Path) { on_machine(() => file_details.make_symlink(to, path)) }

pub type Denial = unreadable | linked_out | linked_out_to_nothing | cannot_be_looked_up

pub fn deny(tape: Str, how: Denial) {
  image: Path = "archive/tapes/{tape}"
  match how {
    :unreadable => set_mode(image, 0o000)
    :linked_out | :linked_out_to_nothing => {
      move(image, "moved")
      make_link(image, to: if how is :linked_out { "../../moved" } else { "../gone" })
    }
    :cannot_be_looked_up => main_host().edit_disk(disk => disk.denied.push(image.display()))
  }
}

pub fn files_in(folder: Str) -> List<Text> {
  paths = main_host().edit_disk(disk => disk.files.keys())
  paths.filter(path => path.starts_with("{folder}/")).sorted()
}

// The report of a run with one drive, which has to end with this code.
pub fn report_with(options: Str, exit_code: Int = 0) -> Text {
  result = run_command("{command} --drives 1 {options}")
  expect result.exit_code == exit_code
  result.stdout
}

// The shots or tapes on the report's lines that start with this word.
pub fn named_in(text: Str, word: Str) -> List<Text> {
  text.lines().filter_map(line => "{(try line.strip_prefix("{word} ")).cut(':').0}")
}

expect ["1KB", "500MB", "2GB", "2GiB"].map(size => Space.read(size)?.bytes else 0)
  == [1000, 500_000_000, 2_000_000_000, 2 << 30]

// A pipe that's full, and that its reader comes back to after a while.
type SlowReader { away: Duration }

SlowReader is Stdout {
  fn write(self, _data: [u8]) {}
  fn flush(self) -> Stdout.flush { :done }

  fn write_unbuffered(self, _data: [u8], _more_ms: Int) -> Stdout.write_unbuffered {
    if tasks.sleep(@away) is :woke { :done } else { :timed_out }
  }
}

test "the report waits for its reader, however long that takes"
    with Fs, Disk, FileInfo, FileControl = FakeDisk.new(),
      Env = FakeEnv {
        arguments: "{command} --space 1".words().map(word => "{word}"),
        trusts_arguments: true,
      },
      Signals = FakeSignals.new(),
      Stdout = SlowReader { away: each(1s, 1m, 24h) } {
  Fs.write_file("archive/catalog.csv", sketch.catalog_of("A: a"))
  Fs.write_file("archive/tapes/A", "a")
  Fs.write_file("shots.csv", sketch.shot_list_of("c1: a"))
  expect main() == 0
  expect Stdout.write_unbuffered.calls[0].args.data.starts_with("delivered c1\n")
}

test "a shot waits for a duplicate that's away, and is delivered once it's back" with scenarios {
  with_archive("A: sky cel cat; V: sky", "c1: sky cel; c2: cel cat", () => {
    damage("A", "sky")
    remove_file("archive/tapes/V")
    send_away("V")
    expect report_with("--space 6", exit_code: 4) == """
      waiting c1
        in the vault: sky
          A at 0: wrong checksum
          V at 0: away
      delivered c2
      fetch V: 1 file for 1 shot
      1 of 2 shots delivered, 1 waiting, 1 tape load, 1 failed copy

      """

    write_file("archive/tapes/V", "sky")
    send_away("")
    again = run_command("{command} --space 6 --drives 1")
    expect again.exit_code == 0
    expect again.stdout
      == "delivered c1\nalready delivered c2\n2 of 2 shots delivered, 2 tape loads, 1 failed copy\n"
  })
}

test "a blocked shot's files in the vault come after its lost ones" with scenarios {
  with_archive("A: cel; V: sky; W: cat", "c1: sky cel fog cat; c2: cat", () => {
    damage("A", "cel")
    send_away("V W")
    expect report_with("--space 6", exit_code: 1) == """
      blocked c1
        not cataloged: fog
        lost: cel
          A at 0: wrong checksum
        in the vault: sky
          V at 0: away
        in the vault: cat
          W at 0: away
        too large: needs 9 bytes of staging space
      waiting c2
        in the vault: cat
          W at 0: away
      fetch W: 1 file for 1 shot
      0 of 2 shots delivered, 1 waiting, 1 tape load, 1 failed copy

      """
  })
}

test "a waiting shot's other files are read, but no away tape is, even if it's there"
    with scenarios {
  with_archive("V: sky; A: cel sea; B: cat; W: cel cat sea", "c1: sky cel cat sea", () => {
    damage("A", "cel")
    remove_file("archive/tapes/B")
    send_away("V W")
    expect report_with("--space 100", exit_code: 4) == """
      waiting c1
        in the vault: sky
          V at 0: away
        in the vault: cel
          A at 0: wrong checksum
          W at 0: away
        in the vault: cat
          B at 0: the tape won't load (no such file or folder)
          W at 3: away
      fetch W: 2 files for 1 shot
      fetch V: 1 file for 1 shot
      0 of 1 shot delivered, 1 waiting, 2 tape loads, 2 failed copies

      """
  })
}

test "a shot that's in the output folder never waits, and lists what a lost file would"
    with scenarios {
  with_archive("V: sky cel cat sea; A: sea", "c1: sky; c2: cel cat; c3: sea", () => {
    write_file("out/c1/sky", "sky")
    write_file("out/c2/cel", "retouched")
    send_away("V")
    expect report_with("--space 100", exit_code: 1) == """
      already delivered c1
      blocked c2
        name taken: the output folder has something else by this name
        in the vault: cat
          V at 6: away
      delivered c3
      2 of 3 shots delivered, 1 tape load, 0 failed copies

      """

    // The retouched file's original is listed under both once another shot needs it.
    write_file("shots.csv", sketch.shot_list_of("c2: cel cat; c4: cel"))
    expect report_with("--space 100", exit_code: 1).count("  in the vault: cel\n") == 2
  })
}

test "a run that stops early has no waiting shots, and names no tape to fetch" with scenarios {
  with_archive("V: v; A: a; B: b", "c1: v; c2: v fog; c3: a; c4: b", () => {
    send_away("V")
    process = scenarios.start_command("{command} --space 1K --speedup 1 --drives 1")
    expect process.wait_for_exit(30s) is none
    exit_code = each(3, 130)
    if exit_code == 3 { deny("B", :unreadable) } else { process.signal(:int) }
    expect process.wait_for_exit(1m) == exit_code
    expect process.stdout() == """
      unfinished c1
      blocked c2
        not cataloged: fog
        in the vault: v
          V at 0: away
      delivered c3
      unfinished c4
      1 of 4 shots delivered, 2 tape loads, 0 failed copies

      """
  })
}

test "if all the tapes are away the run goes ahead, so long as tapes/ exists" with scenarios {
  with_archive("", "c1: sky", () => {
    write_file("archive/catalog.csv", sketch.catalog_of("V: sky"))
    send_away("V")
    expect run_command("{command} --space 100")
      == CommandResult { exit_code: 2, stderr: "recall: archive/tapes: no such file or folder\n" }

    main_host().edit_disk(disk => disk.folders["archive/tapes"] = true)
    expect report_with("--space 100", exit_code: 4)
      .ends_with(" 1 waiting, 0 tape loads, 0 failed copies\n")
  })
}

test "the fullest tape isn't fetched if the others that are needed have its files" with scenarios {
  tapes = "Z: sky cel cat; M: sky cel sea sun; Y: sea sun oak; B: oak"
  with_archive(tapes, "c1: sky cel cat sea; c2: oak sun", () => {
    send_away("B M Y Z M")
    expect report_with("--space 100", exit_code: 4) == """
      waiting c1
        in the vault: sky
          Z at 0: away
          M at 0: away
        in the vault: cel
          Z at 3: away
          M at 3: away
        in the vault: cat
          Z at 6: away
        in the vault: sea
          M at 6: away
          Y at 0: away
      waiting c2
        in the vault: oak
          Y at 6: away
          B at 0: away
        in the vault: sun
          M at 9: away
          Y at 3: away
      fetch Z: 3 files for 1 shot
      fetch Y: 3 files for 2 shots
      0 of 2 shots delivered, 2 waiting, 0 tape loads, 0 failed copies

      """
  })
}

test "one trip to the vault delivers every shot that was waiting" (seed: u32) with scenarios {
  var rng = random.new(seed)
  (tapes, shots) = (sketch.random_sketch(edit rng, 7, 7), sketch.random_sketch(edit rng, 4, 3))
  away = sketch.random_away(edit rng, tapes).words().map(word => "{word}")
  with_archive(tapes, shots, () => {
    for (tape, files) in sketch.lists_of(tapes) {
      if not away.has(tape) { damage(tape, files[rng.below(files.size)]) }
    }

    send_away(away.join(" "))
    first = run_command("{command} --space 9").stdout
    fetched = named_in(first, "fetch")
    expect fetched.all(tape => away.has(tape))

    send_away(away.filter(tape => not fetched.has(tape)).join(" "))
    second = run_command("{command} --space 9").stdout
    expect named_in(second, "delivered") == named_in(first, "waiting")
    expect named_in(second, "blocked") == named_in(first, "blocked")
  })
}

test "each tape's failed reads are counted apart, and afresh in each run" with scenarios {
  with_archive("A: sky ren; B: sky ren; C: mio sea; D: mio sea", "c1: sky ren; c2: mio sea", () => {
    damage("A", "sky")
    damage("C", "mio")
    for _ in 0..2 {
      expect report_with("--space 100 --worn-after 2")
        == "delivered c1\ndelivered c2\n2 of 2 shots delivered, 4 tape loads, 2 failed copies\n"
      on_machine(() => io.remove_tree("out"))
    }
  })
}

test "a tape that won't load isn't worn" with scenarios {
  with_archive("A: sky ren; B: ren", "c1: sky; c2: ren", () => {
    remove_file("archive/tapes/A")
    expect report_with("--space 100 --worn-after 1", exit_code: 1) == """
      blocked c1
        lost: sky
          A at 0: the tape won't load (no such file or folder)
      delivered c2
      1 of 2 shots delivered, 2 tape loads, 1 failed copy

      """
  })
}

test "a run that stops early still names its worn tapes" with scenarios {
  with_archive("A: sky; B: sky", "c1: sky", () => {
    damage("A", "sky")
    process = scenarios.start_command("{command} --space 1K --speedup 1 --drives 1 --worn-after 1")
    expect process.wait_for_exit(30s) is none
    exit_code = each(3, 130)
    if exit_code == 3 { deny("B", :unreadable) } else { process.signal(:int) }
    expect process.wait_for_exit(1m) == exit_code
    expect process.stdout()
      == "unfinished c1\nworn A\n0 of 1 shot delivered, 2 tape loads, 1 failed copy\n"
  })
}

test "a worn tape is set aside at once, for shots that are already begun" with scenarios {
  files = "sky ren mio sea inn"
  with_archive("A: {files}; B: {files}", "c1: sky ren; c2: mio sea inn", () => {
    for file in ["sky", "mio", "sea"] { damage("A", file) }
    (option, worn, failed) = each(("--worn-after 2", "worn A\n", 2), ("", "", 3))
    expect report_with("--space 100 {option}") == """
      delivered c1
      delivered c2
      {worn}2 of 2 shots delivered, 2 tape loads, {failed} failed copies

      """
  })
}

test "a worn tape is set aside for later shots too" with scenarios {
  with_archive("A: sky ren; B: sky; C: ren", "c1: sky; c2: ren", () => {
    for file in ["sky", "ren"] { damage("A", file) }
    expect report_with("--space 3 --worn-after 1")
      == "delivered c1\ndelivered c2\nworn A\n2 of 2 shots delivered, 3 tape loads, 1 failed copy\n"
  })
}

test "worn tapes are named in the catalog's order" with scenarios {
  tapes = "Z: sky; Z2: sky; A: mio sea inn; A2: mio sea inn"
  with_archive(tapes, "c1: mio sea inn; c2: sky", () => {
    damage("Z", "sky")
    for file in ["mio", "sea", "inn"] { damage("A", file) }
    expect report_with("--space 100 --worn-after 1") == """
      delivered c1
      delivered c2
      worn Z
      worn A
      2 of 2 shots delivered, 4 tape loads, 2 failed copies

      """
  })
}

test "worn tapes come before the tapes to fetch, and leave the exit code alone" with scenarios {
  with_archive("A: ren mio; B: ren mio; V: sky", "c1: sky; c2: ren mio", () => {
    for file in ["ren", "mio"] { damage("A", file) }
    send_away("V")
    expect report_with("--space 100 --worn-after 1", exit_code: 4) == """
      waiting c1
        in the vault: sky
          V at 0: away
      delivered c2
      worn A
      fetch V: 1 file for 1 shot
      1 of 2 shots delivered, 1 waiting, 2 tape loads, 1 failed copy

      """
  })
}

test "a worn tape is still read for a file that has no other copy on site" with scenarios {
  with_archive("A: sky ren mio sea; B: sky; V: mio", "c1: sky ren mio; c2: sea", () => {
    for file in ["sky", "sea"] { damage("A", file) }
    send_away("V")
    expect report_with("--space 100 --worn-after 1", exit_code: 1) == """
      delivered c1
      blocked c2
        lost: sea
          A at 9: wrong checksum
      worn A
      1 of 2 shots delivered, 2 tape loads, 2 failed copies

      """
  })
}

test "a worn tape is loaded again if the duplicate fails too" with scenarios {
  with_archive("A: sky ren; B: sky ren", "c1: sky ren", () => {
    damage("A", "sky")
    damage("B", "ren")
    expect report_with("--space 100 --worn-after 1")
      == "delivered c1\nworn A\nworn B\n1 of 1 shot delivered, 3 tape loads, 2 failed copies\n"
  })
}

test "a worn tape's files don't turn to a tape that's known not to load" with scenarios {
  with_archive("A: sky ren mio; B: sky ren mio", "c1: sky; c2: ren; c3: mio", () => {
    remove_file("archive/tapes/A")
    damage("B", "sky")
    expect report_with("--space 3 --worn-after 1", exit_code: 1) == """
      blocked c1
        lost: sky
          A at 0: the tape won't load (no such file or folder)
          B at 0: wrong checksum
      delivered c2
      delivered c3
      worn B
      2 of 3 shots delivered, 2 tape loads, 2 failed copies

      """
  })
}

test "of two worn tapes, the one with twice the other's failed reads is set aside" with scenarios {
  tapes = "A: fog oak sky ren mio sea; B: sky ren mio sea inn cat sun"
  with_archive(tapes, "c1: fog oak; c2: sky ren mio sea inn cat sun", () => {
    for file in ["fog", "oak", "ren", "mio", "sea"] { damage("A", file) }
    damage("B", "sky")
    expect report_with("--space 100 --worn-after 1", exit_code: 1) == """
      blocked c1
        lost: fog
          A at 0: wrong checksum
        lost: oak
          A at 3: wrong checksum
      delivered c2
      worn A
      worn B
      1 of 2 shots delivered, 3 tape loads, 3 failed copies

      """
  })
}

test "a worn tape is read even if a duplicate is away, or the shot can't be delivered"
    with scenarios {
  with_archive("A: sky ren mio; V: sky ren mio", "c1: sky; c2: ren; c3: mio rain", () => {
    for file in ["sky", "mio"] { damage("A", file) }
    send_away("V")
    expect report_with("--space 100 --worn-after 1", exit_code: 1) == """
      waiting c1
        in the vault: sky
          A at 0: wrong checksum
          V at 0: away
      delivered c2
      blocked c3
        not cataloged: rain
        in the vault: mio
          A at 6: wrong checksum
          V at 6: away
      worn A
      fetch V: 1 file for 1 shot
      1 of 3 shots delivered, 1 waiting, 1 tape load, 2 failed copies

      """
  })
}
