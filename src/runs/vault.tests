// Tapes that are away, the shots that wait for them, and which of them to fetch.
import random
import server/scenarios { CommandResult, main_host, remove_file, run_command, write_file }
import ../main { command, damage, deny, named_in, report_with, send_away, with_archive }
import ../sketch

test "a shot waits for a duplicate that's away, and is delivered once it's back" with scenarios {
  with_archive("A: sky cel cat; V: sky", "c1: sky cel; c2: cel cat", () => {
    damage("A", "sky")
    remove_file("archive/tapes/V")
    send_away("V")
    expect report_with("--space 6", exit_code: 4) == """
      waiting c1
        in the vault: sky
          A at 0: wrong checksum
          V at 0: away
      delivered c2
      fetch V: 1 file for 1 shot
      1 of 2 shots delivered, 1 waiting, 1 tape load, 1 failed copy

      """

    write_file("archive/tapes/V", "sky")
    send_away("")
    again = run_command("{command} --space 6 --drives 1")
    expect again.exit_code == 0
    expect again.stdout
      == "delivered c1\nalready delivered c2\n2 of 2 shots delivered, 2 tape loads, 1 failed copy\n"
  })
}

test "a blocked shot's files in the vault come after its lost ones" with scenarios {
  with_archive("A: cel; V: sky; W: cat", "c1: sky cel fog cat; c2: cat", () => {
    damage("A", "cel")
    send_away("V W")
    expect report_with("--space 6", exit_code: 1) == """
      blocked c1
        not cataloged: fog
        lost: cel
          A at 0: wrong checksum
        in the vault: sky
          V at 0: away
        in the vault: cat
          W at 0: away
        too large: needs 9 bytes of staging space
      waiting c2
        in the vault: cat
          W at 0: away
      fetch W: 1 file for 1 shot
      0 of 2 shots delivered, 1 waiting, 1 tape load, 1 failed copy

      """
  })
}

test "a waiting shot's other files are read, but no away tape is, even if it's there"
    with scenarios {
  with_archive("V: sky; A: cel sea; B: cat; W: cel cat sea", "c1: sky cel cat sea", () => {
    damage("A", "cel")
    remove_file("archive/tapes/B")
    send_away("V W")
    expect report_with("--space 100", exit_code: 4) == """
      waiting c1
        in the vault: sky
          V at 0: away
        in the vault: cel
          A at 0: wrong checksum
          W at 0: away
        in the vault: cat
          B at 0: the tape won't load (no such file or folder)
          W at 3: away
      fetch W: 2 files for 1 shot
      fetch V: 1 file for 1 shot
      0 of 1 shot delivered, 1 waiting, 2 tape loads, 2 failed copies

      """
  })
}

test "a shot that's in the output folder never waits, and lists what a lost file would"
    with scenarios {
  with_archive("V: sky cel cat sea; A: sea", "c1: sky; c2: cel cat; c3: sea", () => {
    write_file("out/c1/sky", "sky")
    write_file("out/c2/cel", "retouched")
    send_away("V")
    expect report_with("--space 100", exit_code: 1) == """
      already delivered c1
      blocked c2
        name taken: the output folder has something else by this name
        in the vault: cat
          V at 6: away
      delivered c3
      2 of 3 shots delivered, 1 tape load, 0 failed copies

      """

    // The retouched file's original is listed under both once another shot needs it.
    write_file("shots.csv", sketch.shot_list_of("c2: cel cat; c4: cel"))
    expect report_with("--space 100", exit_code: 1).count("  in the vault: cel\n") == 2
  })
}

test "a run that stops early has no waiting shots, and names no tape to fetch" with scenarios {
  with_archive("V: v; A: a; B: b", "c1: v; c2: v fog; c3: a; c4: b", () => {
    send_away("V")
    process = scenarios.start_command("{command} --space 1K --speedup 1 --drives 1")
    expect process.wait_for_exit(30s) is none
    exit_code = each(3, 130)
    if exit_code == 3 { deny("B", :unreadable) } else { process.signal(:int) }
    expect process.wait_for_exit(1m) == exit_code
    expect process.stdout() == """
      unfinished c1
      blocked c2
        not cataloged: fog
        in the vault: v
          V at 0: away
      delivered c3
      unfinished c4
      1 of 4 shots delivered, 2 tape loads, 0 failed copies

      """
  })
}

test "if all the tapes are away the run goes ahead, so long as tapes/ exists" with scenarios {
  with_archive("", "c1: sky", () => {
    write_file("archive/catalog.csv", sketch.catalog_of("V: sky"))
    send_away("V")
    expect run_command("{command} --space 100")
      == CommandResult { exit_code: 2, stderr: "recall: archive/tapes: no such file or folder\n" }

    main_host().edit_disk(disk => disk.folders["archive/tapes"] = true)
    expect report_with("--space 100", exit_code: 4)
      .ends_with(" 1 waiting, 0 tape loads, 0 failed copies\n")
  })
}

test "the fullest tape isn't fetched if the others that are needed have its files" with scenarios {
  tapes = "Z: sky cel cat; M: sky cel sea sun; Y: sea sun oak; B: oak"
  with_archive(tapes, "c1: sky cel cat sea; c2: oak sun", () => {
    send_away("B M Y Z M")
    expect report_with("--space 100", exit_code: 4) == """
      waiting c1
        in the vault: sky
          Z at 0: away
          M at 0: away
        in the vault: cel
          Z at 3: away
          M at 3: away
        in the vault: cat
          Z at 6: away
        in the vault: sea
          M at 6: away
          Y at 0: away
      waiting c2
        in the vault: oak
          Y at 6: away
          B at 0: away
        in the vault: sun
          M at 9: away
          Y at 3: away
      fetch Z: 3 files for 1 shot
      fetch Y: 3 files for 2 shots
      0 of 2 shots delivered, 2 waiting, 0 tape loads, 0 failed copies

      """
  })
}

test "one trip to the vault delivers every shot that was waiting" (seed: u32) with scenarios {
  var rng = random.new(seed)
  (tapes, shots) = (sketch.random_sketch(edit rng, 7, 7), sketch.random_sketch(edit rng, 4, 3))
  away = sketch.random_away(edit rng, tapes).words().map(word => "{word}")
  with_archive(tapes, shots, () => {
    for (tape, files) in sketch.lists_of(tapes) {
      if not away.has(tape) { damage(tape, files[rng.below(files.size)]) }
    }

    send_away(away.join(" "))
    first = run_command("{command} --space 9").stdout
    fetched = named_in(first, "fetch")
    expect fetched.all(tape => away.has(tape))

    send_away(away.filter(tape => not fetched.has(tape)).join(" "))
    second = run_command("{command} --space 9").stdout
    expect named_in(second, "delivered") == named_in(first, "waiting")
    expect named_in(second, "blocked") == named_in(first, "blocked")
  })
}
