// Restoring shots from sound or damaged tapes, and what the report says of them.
import codec
import sha256
import server/scenarios { CommandResult, read_file, remove_file, run_command, write_file }
import ../main { command, damage, files_in, report_with, with_archive }

test "shots that share artwork are restored through a disk too small for both" with scenarios {
  with_archive("A: bg/sky; B: hero; C: foes", "c1: bg/sky hero; c2: bg/sky foes", () => {
    result = run_command("{command} --space 10 --drives 2")
    expect result.exit_code == 0
    expect result.stdout
      == "delivered c1\ndelivered c2\n2 of 2 shots delivered, 3 tape loads, 0 failed copies\n"
    expect files_in("out") == ["out/c1/bg/sky", "out/c1/hero", "out/c2/bg/sky", "out/c2/foes"]
    expect read_file("out/c2/bg/sky") == "bg/sky"
    expect files_in("disk").is_empty()
  })
}

test "duplicates save what they can, and the report names all that's missing" with scenarios {
  tapes = "A: sky sea hero foe; B: sky sea hero; C: sea"
  with_archive(tapes, "c1: sky hero; c2: sky sea foe; c3: moon sky; c4: sky hero sea", () => {
    for file in ["sky", "sea", "foe"] { damage("A", file) }
    write_file("archive/tapes/B", "skyse")
    remove_file("archive/tapes/C")

    result = run_command("{command} --space 9 --drives 3")
    expect result.exit_code == 1
    expect result.stdout == """
      delivered c1
      blocked c2
        lost: sea
          A at 3: wrong checksum
          B at 3: the tape ends too soon
          C at 0: the tape won't load (no such file or folder)
        lost: foe
          A at 10: wrong checksum
      blocked c3
        not cataloged: moon
      blocked c4
        lost: sea
          A at 3: wrong checksum
          B at 3: the tape ends too soon
          C at 0: the tape won't load (no such file or folder)
        too large: needs 10 bytes of staging space
      1 of 4 shots delivered, 3 tape loads, 5 failed copies

      """
    expect files_in("out") == ["out/c1/hero", "out/c1/sky"] and read_file("out/c1/sky") == "sky"
    expect files_in("disk").is_empty()
  })
}

test "a duplicate on the same tape, an empty file and a repeated row need one load" with scenarios {
  with_archive("A: 背景/空.tga cel 背景/空.tga", "c1: 背景/空.tga cel memo cel", () => {
    listed = read_file("archive/catalog.csv") else panic("there's no catalog")
    write_file("archive/catalog.csv", "{listed}memo,0,{codec.hex(sha256.sha256(""))},A,17\n")
    write_file("archive/tapes/A", "{"?".repeat(14)}cel背景/空.tga")
    expect report_with("--space 17")
      == "delivered c1\n1 of 1 shot delivered, 1 tape load, 1 failed copy\n"
    expect read_file("out/c1/背景/空.tga") == "背景/空.tga" and read_file("out/c1/memo") == ""
  })
}

test "an empty shot list loads no tape" with scenarios {
  with_archive("A: a", "", () => {
    expect run_command("{command} --space 1")
      == CommandResult { stdout: "0 of 0 shots delivered, 0 tape loads, 0 failed copies\n" }
  })
}

test "a begun shot that loses a file frees its space for the next" with scenarios {
  with_archive("A: sky cel cat", "c1: sky cel; c2: sky cat", () => {
    damage("A", "cel")
    expect report_with("--space 6", exit_code: 1) == """
      blocked c1
        lost: cel
          A at 3: wrong checksum
      delivered c2
      1 of 2 shots delivered, 1 tape load, 1 failed copy

      """
  })
}

test "a shot that's too large is blocked, and all its files are still read" with scenarios {
  with_archive("A: sky; B: cel", "c1: sky cel", () => {
    damage("A", "sky")
    damage("B", "cel")
    expect report_with("--space 5", exit_code: 1) == """
      blocked c1
        lost: sky
          A at 0: wrong checksum
        lost: cel
          B at 0: wrong checksum
        too large: needs 6 bytes of staging space
      0 of 1 shot delivered, 2 tape loads, 2 failed copies

      """
  })
}
