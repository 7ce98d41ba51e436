// Runs that are stopped by a signal, a failing disk, a crash or another run.
import sim
import unix { SignalKind }
import server/scenarios { main_host, read_file, run_command }
import ../main { command, damage, files_in, with_archive }

test "a run that gets a signal reports, calls nothing lost and empties the disk" with scenarios {
  with_archive("A: a1 a2; B: b", "c1: a1; c2: a2 b", () => {
    process = scenarios.start_command("{command} --space 1K --speedup 1 --drives 1")
    expect process.wait_for_exit(each(30s, 40s, 50s)) is none
    expect files_in("disk").size == 1

    (signal, exit_code) = each((SignalKind.int, 130), (SignalKind.term, 143), (SignalKind.hup, 129))
    process.signal(signal)
    expect process.wait_for_exit(1s) == exit_code
    expect process.stdout()
      == "delivered c1\nunfinished c2\n1 of 2 shots delivered, 2 tape loads, 0 failed copies\n"
    expect files_in("disk").is_empty()
  })
}

test "whenever a signal comes, the report lists as delivered just the shots that are"
    with scenarios {
  with_archive("A: a b", "c1: a; c2: b", () => {
    process = scenarios.start_command("{command} --space 1")
    operation = each(1..=160)
    (_, sent) = sim.pause_at_file_operation(
      operation,
      1s,
      () => process.wait_for_exit(1m),
      _ => process.signal(:int),
    )

    if operation == 160 { expect sent is none }  // So no operation was left out.
    for (shot, file) in [("c1", "a"), ("c2", "b")] {
      expect process.stdout().contains("delivered {shot}")
        == (read_file("out/{shot}/{file}") == file)
    }
  })
}

test "after a signal, a slow disk has the whole grace period to be cleaned up" with scenarios {
  with_archive("A: a1 a2; B: b", "c1: a1 a2 b", () => {
    process = scenarios.start_command("{command} --space 1K --speedup 1 --drives 1")
    expect process.wait_for_exit(30s) is none and files_in("disk").size == 2

    main_host().set_disk_fault(:stalled("disk"))
    process.signal(:int)
    expect process.wait_for_exit(each(1s, 10s, 25s)) is none
    main_host().set_disk_fault(:ok)
    expect process.wait_for_exit(3s) == 130 and not process.stderr().contains("left for")

    main_host().power_loss()
    expect files_in("disk").is_empty()
  })
}

test "a full disk stops the run, and calls nothing lost" with scenarios {
  with_archive("A: background", "c1: background", () => {
    room = each(5, 15)  // It fills during the read, or during the hand-off.
    main_host().edit_disk(disk => disk.free_bytes = room)
    result = run_command("{command} --space 1K")
    expect result.exit_code == 3 and result.stderr.contains("full")
    expect result.stdout == "unfinished c1\n0 of 1 shot delivered, 1 tape load, 0 failed copies\n"
    expect files_in("disk").is_empty() and files_in("out").is_empty()
  })
}

test "a shot that the output folder can't hold stops the run, which names the file" with scenarios {
  with_archive("A: sky Sky", "c1: sky Sky", () => {
    main_host().edit_disk(disk => disk.ignores_case = true)
    result = run_command("{command} --space 100")
    expect result.exit_code == 3 and result.stderr.contains("recall: out/.recall-partial/Sky: ")
    expect result.stdout == "unfinished c1\n0 of 1 shot delivered, 1 tape load, 0 failed copies\n"
    expect files_in("out").is_empty()
  })
}

test "two runs can't share a staging disk or an output folder" with scenarios {
  with_archive("A: a; B: b", "c1: a b", () => {
    first = scenarios.start_command("{command} --space 1K --speedup 1")
    expect first.wait_for_exit(30s) is none

    second = run_command(
      "archive shots.csv --space 1K {each("--staging disk --out other", "--staging other --out out")}"
    )
    expect second.exit_code == 2 and second.stderr.starts_with("recall: another run is using")
    expect first.wait_for_exit(1m) == 0
  })
}

test "whatever fails, no shot is half delivered, and another run finishes the job" with scenarios {
  with_archive("A: bg/sky hero; B: foe bg/sky", "c1: bg/sky hero; c2: bg/sky foe", () => {
    damage("A", "bg/sky")
    first = simulate(() => run_command("{command} --space 10"))
    main_host().power_loss()
    for (shot, cel) in [("c1", "hero"), ("c2", "foe")] {
      exists = main_host().edit_disk(disk => disk.is_folder("out/{shot}"))
      if exists or first.stdout.contains("delivered {shot}") {
        expect read_file("out/{shot}/bg/sky") == "bg/sky" and read_file("out/{shot}/{cel}") == cel
      }
    }

    expect run_command("{command} --space 10").exit_code == 0
    expect files_in("out") == ["out/c1/bg/sky", "out/c1/hero", "out/c2/bg/sky", "out/c2/foe"]
    expect files_in("disk").is_empty()
  })
}
