// Tapes, shots and output folders that the user may not read.
import io
import random
import server/scenarios { CommandResult, main_host, remove_file, run_command, write_file }
import ../main {
  Denial, command, deny, files_in, on_machine, report_with, send_away, set_mode, with_archive,
}
import ../sketch

// A run names just these paths in the archive as denied, and doesn't even try to change the disk.
fn expect_refusal(paths: [Text]) {
  changes = main_host().edit_disk(disk => disk.changes_tried)
  stderr = paths.map(path => "recall: archive/{path}: access is denied\n").join("")
  expect run_command("{command} --space 100") == CommandResult { exit_code: 2, stderr }
  expect main_host().edit_disk(disk => disk.changes_tried) == changes
}

test "a tape that's unreadable, or linked out of tapes/, has the run refused" with scenarios {
  with_archive("BG01: sky; CEL01: mio", "c1: sky mio", () => {
    deny("CEL01", each(Denial.all))
    expect_refusal(["tapes/CEL01"])
  })
}

test "a run is refused for just the denied tapes that have a listed file" (seed: u32)
    with scenarios {
  var rng = random.new(seed)
  (tapes, shots) = (sketch.random_sketch(edit rng, 6, 3), sketch.random_sketch(edit rng, 2, 2))
  listed = sketch.lists_of(shots).flat_map(((_, files)) => files)
  with_archive(tapes, shots, () => {
    var named = List<Text>()
    for (tape, files) in sketch.lists_of(tapes) {
      if rng.below(3) > 0 { continue }
      deny(tape, Denial.all[rng.below(Denial.all.size)])
      if files.any(file => listed.has(file)) { named.push("tapes/{tape}") }
    }

    if named.is_empty() {
      result = run_command("{command} --space 100")
      cataloged = sketch.lists_of(tapes).flat_map(((_, files)) => files)
      expect result.exit_code == if listed.all(file => cataloged.has(file)) { 0 } else { 1 }
      expect result.stdout.ends_with(" 0 failed copies\n")
    } else {
      expect_refusal(named)
    }
  })
}

test "denied tapes are named in the catalog's order, even if none would be loaded" with scenarios {
  with_archive("Z: x b; M: a b; U: x; A: a a", "c1: a; c2: a b", () => {
    expect run_command("{command} --space 100").exit_code == 0
    for left in ["disk/.recall-staging/0", "out/.recall-partial/a"] { write_file(left, "a") }
    for tape in ["A", "U", "Z"] { deny(tape, :unreadable) }
    expect_refusal(["tapes/Z", "tapes/A"])
  })
}

test "an archive whose only tape is denied isn't taken for one with no tapes" with scenarios {
  with_archive("A: a; B: b", "c1: a b", () => {
    deny("A", each(Denial.all))
    remove_file("archive/tapes/B")
    expect_refusal(["tapes/A"])

    write_file("shots.csv", sketch.shot_list_of("c1: b"))
    result = run_command("{command} --space 100")
    expect result.exit_code == 1 and result.stdout.starts_with("blocked c1\n  lost: b\n")
  })
}

test "if tapes/ itself is denied, it's named before its tapes" with scenarios {
  with_archive("A: a; B: b; C: c", "c1: c a", () => {
    set_mode("archive/tapes", 0o000)
    expect_refusal(["tapes", "tapes/A", "tapes/C"])
  })
}

test "an away tape isn't checked for denial" with scenarios {
  with_archive("V: sky; A: sky", "c1: sky", () => {
    send_away("V")
    deny("V", each(Denial.all))
    expect run_command("{command} --space 100").exit_code == 0

    deny("A", :unreadable)
    expect_refusal(["tapes/A"])
  })
}

test "a tape that's denied during a run stops it, and the next run finishes" with scenarios {
  with_archive("A: a1 a2; B: b", "c1: a1; c2: a2 b", () => {
    process = scenarios.start_command("{command} --space 1K --speedup 1 --drives 1")
    expect process.wait_for_exit(30s) is none
    deny("B", each(Denial.all))
    expect process.wait_for_exit(1m) == 3
    expect process.stderr().ends_with("recall: archive/tapes/B: access is denied\n")
    expect process.stdout()
      == "delivered c1\nunfinished c2\n1 of 2 shots delivered, 2 tape loads, 0 failed copies\n"
    expect files_in("disk").is_empty() and files_in("out") == ["out/c1/a1"]

    main_host().edit_disk(disk => disk.denied = [])
    on_machine(() => io.remove("archive/tapes/B"))
    write_file("archive/tapes/B", "b")
    again = run_command("{command} --space 1K")
    expect again.exit_code == 0 and again.stdout.starts_with("already delivered c1\ndelivered c2\n")
  })
}

test "a shot that can't be read is blocked and left alone, and the others are restored"
    with scenarios {
  with_archive("A: f1 f2 f3", "c1: f1; c2: f2; c3: f3", () => {
    write_file("out/c1/f1", "f1")
    private: Path = if each(true, false) { "out/c1" } else { "out/c1/f1" }
    set_mode(private, 0o000)
    expect report_with("--space 100", exit_code: 1) == """
      blocked c1
        name taken: the output folder has something else by this name
      delivered c2
      delivered c3
      2 of 3 shots delivered, 1 tape load, 0 failed copies

      """

    set_mode(private, 0o700)
    expect report_with("--space 100") == """
      already delivered c1
      already delivered c2
      already delivered c3
      3 of 3 shots delivered, 0 tape loads, 0 failed copies

      """
  })
}

test "an output folder that's denied still has the run refused" with scenarios {
  with_archive("A: f1 f2", "c1: f1; c2: f2", () => {
    write_file("out/c1/f1", "f1")
    set_mode("out", each(0o000, 0o600))
    result = run_command("{command} --space 100")
    expect result.exit_code == 2
      and result.stdout == ""
      and result.stderr.ends_with(": access is denied\n")
  })
}
