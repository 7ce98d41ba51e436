// Tapes that are missing from the start, aren't mounted, or go away during a run.
import io
import random
import server/scenarios { CommandResult, main_host, remove_file, run_command, write_file }
import ../main {
  command, files_in, make_link, move, named_in, on_machine, report_with, send_away, with_archive,
}
import ../sketch

test "a missing tape fails its copies, and the run goes on" with scenarios {
  with_archive("A: sky; B: cel", "c1: sky; c2: cel", () => {
    remove_file("archive/tapes/A")
    expect report_with("--space 100", exit_code: 1) == """
      blocked c1
        lost: sky
          A at 0: the tape won't load (no such file or folder)
      delivered c2
      1 of 2 shots delivered, 2 tape loads, 1 failed copy

      """
  })
}

test "a missing tape's copy doesn't count as failed if a duplicate supplies it" with scenarios {
  with_archive("A: sky ren; B: sky ren", "c1: sky; c2: ren", () => {
    remove_file("archive/tapes/A")
    expect report_with("--space 100")
      == "delivered c1\ndelivered c2\n2 of 2 shots delivered, 2 tape loads, 0 failed copies\n"
  })
}

test "a missing tape's copy counts as failed once its duplicate has failed too" with scenarios {
  with_archive("A: sky ren; B: sky ren", "c1: sky; c2: ren", () => {
    remove_file("archive/tapes/A")
    write_file("archive/tapes/B", "skyre")
    expect report_with("--space 100", exit_code: 1) == """
      delivered c1
      blocked c2
        lost: ren
          A at 3: the tape won't load (no such file or folder)
          B at 3: the tape ends too soon
      1 of 2 shots delivered, 2 tape loads, 2 failed copies

      """
  })
}

test "an image that's a folder from the start loads, and its read errors wear it" with scenarios {
  with_archive("A: sky; B: ren", "c1: sky; c2: ren", () => {
    remove_file("archive/tapes/A")
    write_file("archive/tapes/A/misplaced-image", "sky")
    expect report_with("--space 100 --worn-after 1", exit_code: 1) == """
      blocked c1
        lost: sky
          A at 0: read error (it's a folder)
      delivered c2
      worn A
      1 of 2 shots delivered, 2 tape loads, 1 failed copy

      """
  })
}

test "tapes that aren't mounted aren't called lost" with scenarios {
  with_archive("A: a; B: b", "c1: a; c2: b", () => {
    write_file("bare/catalog.csv", sketch.catalog_of("A: a; B: b"))
    main_host().edit_disk(disk => disk.folders["bare/tapes"] = true)
    if each(false, true) { write_file("bare/tapes/{each(".keep", "OTHER")}", "") }

    on_bare = "{command.replace("archive", "bare")} --space 1"
    expect run_command(on_bare) == CommandResult {
      exit_code: 2,
      stderr: "recall: bare/tapes has none of the catalog's tapes\n",
    }

    // One tape shows that it's mounted, so the others are really missing.
    write_file("bare/tapes/B", "b")
    expect run_command(on_bare).stdout.starts_with("blocked c1\n  lost: a\n")
  })
}

test "an archive whose one tape is missing is refused" with scenarios {
  with_archive("A: sky", "c1: sky", () => {
    write_file("archive/tapes/OTHER", "sky")
    remove_file("archive/tapes/A")
    expect run_command("{command} --space 100") == CommandResult {
      exit_code: 2,
      stderr: "recall: archive/tapes has none of the catalog's tapes\n",
    }
  })
}

test "an away tape's image doesn't show that the archive is mounted" with scenarios {
  with_archive("A: sky; V: cel", "c1: sky cel", () => {
    remove_file("archive/tapes/A")
    send_away("V")
    expect run_command("{command} --space 100") == CommandResult {
      exit_code: 2,
      stderr: "recall: archive/tapes has none of the catalog's tapes that aren't away\n",
    }
  })
}

test "a tape that goes away during a run stops it, and the next run finishes" with scenarios {
  with_archive("A: a; B: b", "c1: a; c2: b", () => {
    process = scenarios.start_command("{command} --space 1K --speedup 1 --drives 1")
    expect process.wait_for_exit(30s) is none
    gone: Path = if each(true, false) { "archive/tapes/B" } else { "archive/tapes" }
    move(gone, "elsewhere")
    expect process.wait_for_exit(1m) == 3
    expect process.stderr().ends_with("recall: archive/tapes/B: no such file or folder\n")
    expect process.stdout()
      == "delivered c1\nunfinished c2\n1 of 2 shots delivered, 2 tape loads, 0 failed copies\n"

    move("elsewhere", gone)
    expect report_with("--space 1K")
      == "already delivered c1\ndelivered c2\n2 of 2 shots delivered, 1 tape load, 0 failed copies\n"
  })
}

test "whenever and however tapes go away, only those missing from the start fail" (seed: u32)
    with scenarios {
  var rng = random.new(seed)
  (tapes, shots) = (sketch.random_sketch(edit rng, 6, 4), sketch.random_sketch(edit rng, 6, 2))
  options = "{command} --space 10 --speedup 1 --drives {1 + rng.below(3)}"
  with_archive(tapes, shots, () => {
    remove_file("archive/tapes/n0")
    process = scenarios.start_command(options)
    _ = process.wait_for_exit((1 + rng.below(90)) * 1s)

    // An image or the whole shelf is taken, and something that's no use may be left in its place.
    gone: Path = if rng.below(3) == 0 {
      "archive/tapes"
    } else {
      "archive/tapes/n{1 + rng.below(5)}"
    }

    move(gone, "elsewhere")
    match rng.below(3) {
      0 => on_machine(() => io.make_folders(gone))
      1 => make_link(gone, to: "nothing")
      else => {}
    }

    if process.wait_for_exit(1h) == 3 {
      expect process.stderr().lines().last() is some(line)
        and line.starts_with("recall: {gone.display()}")
    } else {
      expect named_in(process.stdout(), "unfinished").is_empty()
    }

    failures = process.stdout().lines().filter(line => line.starts_with("    "))
    expect failures.all(line => line.starts_with("    n0 at "))
    expect process.stderr()
      .lines()
      .all(line => not line.contains("won't load") or line.contains(": n0: "))

    on_machine(() => io.remove(gone))
    move("elsewhere", gone)
    _ = run_command(options)
    readable = sketch.lists_of(tapes)[1..].flat_map(((_, files)) => files)
    for (shot, files) in sketch.lists_of(shots) {
      expect files_in("out/{shot}").is_empty() == files.any(file => not readable.has(file))
    }
  })
}
