// Tapes that are set aside by --worn-after.
import io
import server/scenarios { remove_file }
import ../main { command, damage, deny, on_machine, report_with, send_away, with_archive }

test "a worn tape is set aside at once, for shots that are already begun" with scenarios {
  files = "sky ren mio sea inn"
  with_archive("A: {files}; B: {files}", "c1: sky ren; c2: mio sea inn", () => {
    for file in ["sky", "mio", "sea"] { damage("A", file) }
    (option, worn, failed) = each(("--worn-after 2", "worn A\n", 2), ("", "", 3))
    expect report_with("--space 100 {option}") == """
      delivered c1
      delivered c2
      {worn}2 of 2 shots delivered, 2 tape loads, {failed} failed copies

      """
  })
}

test "a worn tape is set aside for later shots too" with scenarios {
  with_archive("A: sky ren; B: sky; C: ren", "c1: sky; c2: ren", () => {
    for file in ["sky", "ren"] { damage("A", file) }
    expect report_with("--space 3 --worn-after 1")
      == "delivered c1\ndelivered c2\nworn A\n2 of 2 shots delivered, 3 tape loads, 1 failed copy\n"
  })
}

test "of two worn tapes, the one with twice the other's failed reads is set aside" with scenarios {
  tapes = "A: fog oak sky ren mio sea; B: sky ren mio sea inn cat sun"
  with_archive(tapes, "c1: fog oak; c2: sky ren mio sea inn cat sun", () => {
    for file in ["fog", "oak", "ren", "mio", "sea"] { damage("A", file) }
    damage("B", "sky")
    expect report_with("--space 100 --worn-after 1", exit_code: 1) == """
      blocked c1
        lost: fog
          A at 0: wrong checksum
        lost: oak
          A at 3: wrong checksum
      delivered c2
      worn A
      worn B
      1 of 2 shots delivered, 3 tape loads, 3 failed copies

      """
  })
}

test "a worn tape's files don't turn to a tape that's known not to load" with scenarios {
  with_archive("A: sky ren mio; B: sky ren mio", "c1: sky; c2: ren; c3: mio", () => {
    remove_file("archive/tapes/A")
    damage("B", "sky")
    expect report_with("--space 3 --worn-after 1", exit_code: 1) == """
      blocked c1
        lost: sky
          A at 0: the tape won't load (no such file or folder)
          B at 0: wrong checksum
      delivered c2
      delivered c3
      worn B
      2 of 3 shots delivered, 2 tape loads, 2 failed copies

      """
  })
}

test "a worn tape is still read for a file that has no other copy on site" with scenarios {
  with_archive("A: sky ren mio sea; B: sky; V: mio", "c1: sky ren mio; c2: sea", () => {
    for file in ["sky", "sea"] { damage("A", file) }
    send_away("V")
    expect report_with("--space 100 --worn-after 1", exit_code: 1) == """
      delivered c1
      blocked c2
        lost: sea
          A at 9: wrong checksum
      worn A
      1 of 2 shots delivered, 2 tape loads, 2 failed copies

      """
  })
}

test "a worn tape is read even if a duplicate is away, or the shot can't be delivered"
    with scenarios {
  with_archive("A: sky ren mio; V: sky ren mio", "c1: sky; c2: ren; c3: mio rain", () => {
    for file in ["sky", "mio"] { damage("A", file) }
    send_away("V")
    expect report_with("--space 100 --worn-after 1", exit_code: 1) == """
      waiting c1
        in the vault: sky
          A at 0: wrong checksum
          V at 0: away
      delivered c2
      blocked c3
        not cataloged: rain
        in the vault: mio
          A at 6: wrong checksum
          V at 6: away
      worn A
      fetch V: 1 file for 1 shot
      1 of 3 shots delivered, 1 waiting, 1 tape load, 2 failed copies

      """
  })
}

test "a worn tape is loaded again if the duplicate fails too" with scenarios {
  with_archive("A: sky ren; B: sky ren", "c1: sky ren", () => {
    damage("A", "sky")
    damage("B", "ren")
    expect report_with("--space 100 --worn-after 1")
      == "delivered c1\nworn A\nworn B\n1 of 1 shot delivered, 3 tape loads, 2 failed copies\n"
  })
}

test "each tape's failed reads are counted apart, and afresh in each run" with scenarios {
  with_archive("A: sky ren; B: sky ren; C: mio sea; D: mio sea", "c1: sky ren; c2: mio sea", () => {
    damage("A", "sky")
    damage("C", "mio")
    for _ in 0..2 {
      expect report_with("--space 100 --worn-after 2")
        == "delivered c1\ndelivered c2\n2 of 2 shots delivered, 4 tape loads, 2 failed copies\n"
      on_machine(() => io.remove_tree("out"))
    }
  })
}

test "a tape that won't load isn't worn" with scenarios {
  with_archive("A: sky ren; B: ren", "c1: sky; c2: ren", () => {
    remove_file("archive/tapes/A")
    expect report_with("--space 100 --worn-after 1", exit_code: 1) == """
      blocked c1
        lost: sky
          A at 0: the tape won't load (no such file or folder)
      delivered c2
      1 of 2 shots delivered, 2 tape loads, 1 failed copy

      """
  })
}

test "worn tapes are named in the catalog's order" with scenarios {
  tapes = "Z: sky; Z2: sky; A: mio sea inn; A2: mio sea inn"
  with_archive(tapes, "c1: mio sea inn; c2: sky", () => {
    damage("Z", "sky")
    for file in ["mio", "sea", "inn"] { damage("A", file) }
    expect report_with("--space 100 --worn-after 1") == """
      delivered c1
      delivered c2
      worn Z
      worn A
      2 of 2 shots delivered, 4 tape loads, 2 failed copies

      """
  })
}

test "worn tapes come before the tapes to fetch, and leave the exit code alone" with scenarios {
  with_archive("A: ren mio; B: ren mio; V: sky", "c1: sky; c2: ren mio", () => {
    for file in ["ren", "mio"] { damage("A", file) }
    send_away("V")
    expect report_with("--space 100 --worn-after 1", exit_code: 4) == """
      waiting c1
        in the vault: sky
          V at 0: away
      delivered c2
      worn A
      fetch V: 1 file for 1 shot
      1 of 2 shots delivered, 1 waiting, 2 tape loads, 1 failed copy

      """
  })
}

test "a run that stops early still names its worn tapes" with scenarios {
  with_archive("A: sky; B: sky", "c1: sky", () => {
    damage("A", "sky")
    process = scenarios.start_command("{command} --space 1K --speedup 1 --drives 1 --worn-after 1")
    expect process.wait_for_exit(30s) is none
    exit_code = each(3, 130)
    if exit_code == 3 { deny("B", :unreadable) } else { process.signal(:int) }
    expect process.wait_for_exit(1m) == exit_code
    expect process.stdout()
      == "unfinished c1\nworn A\n0 of 1 shot delivered, 2 tape loads, 1 failed copy\n"
  })
}
