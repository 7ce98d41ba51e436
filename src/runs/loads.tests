// How many tape loads a job takes, and how long.
import server/scenarios { run_command }
import ../main { command, report_with, with_archive }

test "the drives work at the same time, but wait for the one arm" with scenarios {
  with_archive("A: a; B: b; C: c; D: d", "c1: a b c d", () => {
    process = scenarios.start_command("{command} --space 1K --speedup 1")

    // That's four trips of the arm, and then the last tape's threading.
    expect process.wait_for_exit(54s) is none
    expect process.wait_for_exit(2s) == 0
  })
}

test "a shot may need more tapes than there are drives, and each is loaded once" with scenarios {
  tapes = "A: sky; B: ren; C: mio; D: sea; E: inn"
  with_archive(tapes, "c1: sky ren mio sea inn; c2: inn sky", () => {
    result = run_command("{command} --space 1KB")
    expect result.exit_code == 0
    expect result.stdout
      == "delivered c1\ndelivered c2\n2 of 2 shots delivered, 5 tape loads, 0 failed copies\n"
  })
}

// A file's size is the length of its name.
fn background(name: Str) -> Text { name.pad_end(40, '_') }

test "shots that share a background are restored together" with scenarios {
  (inn, sea, sky) = (background("inn"), background("sea"), background("sky"))
  tapes = """
    BG: {inn} {sea} {sky};
    A: d1_a d3_a d4_a d6_a d7_a d9_a;
    B: d1_b d2_b d4_b d5_b d7_b d8_b;
    C: d2_c d3_c d5_c d6_c d8_c d9_c
    """
  shots = """
    c1: {inn} d1_a d1_b; c2: {inn} d2_b d2_c; c3: {inn} d3_a d3_c;
    c4: {sea} d4_a d4_b; c5: {sea} d5_b d5_c; c6: {sea} d6_a d6_c;
    c7: {sky} d7_a d7_b; c8: {sky} d8_b d8_c; c9: {sky} d9_a d9_c
    """
  with_archive(tapes, shots, () => {
    expect report_with("--space 64")
      .ends_with("9 of 9 shots delivered, 10 tape loads, 0 failed copies\n")
  })
}

test "shots that alternate between two backgrounds are restored by background" with scenarios {
  (left, right) = (background("left"), background("right"))
  drawings = List.filled_by(8, n => "cel{n}")
  tapes = "BG: {left} {right}; CEL: {background("title")} {drawings.join(" ")}"
  shots = List.filled_by(8, n => "c{n}: {if n % 2 == 0 { left } else { right }} cel{n}")
  with_archive(tapes, shots.join(";"), () => {
    expect report_with("--space 56")
      .ends_with("8 of 8 shots delivered, 3 tape loads, 0 failed copies\n")
  })
}

test "backgrounds are read again if their tape can stay loaded beside each episode's"
    with scenarios {
  shots = """
    c1: forest a; c2: harbor b; c3: forest c; c4: harbor d;
    c5: forest e; c6: harbor f; c7: forest g; c8: harbor h
    """
  with_archive("BG: forest harbor; E1: a b c d; E2: e f g h", shots, () => {
    result = run_command("{command} --space 10 --drives 2")
    expect result.exit_code == 0
    expect result.stdout.ends_with("8 of 8 shots delivered, 3 tape loads, 0 failed copies\n")
  })
}
