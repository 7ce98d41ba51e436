// Shots whose names are already in the output folder.
import server/scenarios { read_file, run_command, write_file }
import ../main { command, damage, files_in, report_with, with_archive }
import ../sketch

test "a second run restores only what's missing, and leaves an edited shot alone" with scenarios {
  with_archive("A: a; B: b; C: c", "c1: a; c2: b; c3: c", () => {
    damage("C", "c")
    expect run_command("{command} --space 1").exit_code == 1

    write_file("archive/tapes/C", "c")
    write_file("out/c2/b", "B")
    expect run_command("{command} --space 1").stdout == """
      already delivered c1
      blocked c2
        name taken: the output folder has something else by this name
      delivered c3
      2 of 3 shots delivered, 1 tape load, 0 failed copies

      """
    expect read_file("out/c2/b") == "B"
  })
}

test "a shot whose list has grown since it was delivered is listed with what else blocks it"
    with scenarios {
  with_archive("A: a big; B: b", "c1: a", () => {
    expect run_command("{command} --space 2").exit_code == 0

    damage("B", "b")
    write_file("shots.csv", sketch.shot_list_of("c1: a moon b big; c2: b"))
    result = run_command("{command} --space 2")
    expect result.exit_code == 1
    expect result.stdout == """
      blocked c1
        name taken: the output folder has something else by this name
        not cataloged: moon
        lost: b
          B at 0: wrong checksum
        too large: needs 5 bytes of staging space
      blocked c2
        lost: b
          B at 0: wrong checksum
      0 of 2 shots delivered, 2 tape loads, 1 failed copy

      """
    expect files_in("out") == ["out/c1/a"]
  })
}

test "a lost file that a shot's folder lacks is listed, even if no other shot needs it"
    with scenarios {
  with_archive("A: a; B: b", "c1: a b", () => {
    write_file("out/c1/a", each("a", "retouched"))
    damage("B", "b")
    expect run_command("{command} --space 2").stdout == """
      blocked c1
        name taken: the output folder has something else by this name
        lost: b
          B at 0: wrong checksum
      0 of 1 shot delivered, 1 tape load, 1 failed copy

      """
  })
}

test "a retouched file's original is listed as lost only if another shot reads it" with scenarios {
  with_archive("A: sky", "c1: sky", () => {
    damage("A", "sky")
    write_file("out/c1/sky", "retouched")
    taken = "blocked c1\n  name taken: the output folder has something else by this name\n"
    expect report_with("--space 100", exit_code: 1)
      == "{taken}0 of 1 shot delivered, 0 tape loads, 0 failed copies\n"

    write_file("shots.csv", sketch.shot_list_of("c1: sky; c2: sky"))
    lost = "  lost: sky\n    A at 0: wrong checksum\n"
    expect report_with("--space 100", exit_code: 1)
      == "{taken}{lost}blocked c2\n{lost}0 of 2 shots delivered, 1 tape load, 1 failed copy\n"
  })
}
