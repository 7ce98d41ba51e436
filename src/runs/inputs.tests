// The options and the CSV files, and the runs that are refused for a mistake in them.
import codec
import sha256
import server/scenarios { CommandResult, main_host, run_command, write_file }
import ../main { command, make_link, report_with, with_archive }
import ../sketch

test "a run that can't start says why, and changes nothing" with scenarios {
  with_archive("A: a", "c1: a", () => {
    for options in ["", "--space lots", "--space 1 --drives 0", "--space 1 --speedup 0"] {
      expect run_command("{command} {options}").exit_code == 2
    }

    write_file("bare/catalog.csv", sketch.catalog_of("A: a"))
    expect run_command("{command.replace("archive", "bare")} --space 1")
      == CommandResult { exit_code: 2, stderr: "recall: bare/tapes: no such file or folder\n" }

    write_file("shots.csv", "shot,drawing\n")
    expect run_command("{command} --space 1") == CommandResult {
      exit_code: 2,
      stderr: "recall: shots.csv: line 1: there's no column called file\n",
    }

    write_file("archive/catalog.csv", "\"file")
    broken = run_command("{command} --space 1")
    expect broken.exit_code == 2 and broken.stderr.starts_with("recall: archive/catalog.csv: ")

    expect not main_host().edit_disk(disk => disk.is_folder("out") or disk.is_folder("disk"))
  })
}

test "--worn-after takes only a whole number, 1 or more" with scenarios {
  with_archive("A: sky", "c1: sky", () => {
    value = each("0", "-1", "1.5", "two", "99999999999999999999", "")
    result = run_command("{command} --space 100 --worn-after {value}")
    expect result.exit_code == 2 and result.stdout == "" and result.stderr.contains("worn-after")
    expect result.stderr.replace("worn-after", "drives")
      == run_command("{command} --space 100 --drives {value}").stderr
  })
}

test "copies of a file that differ in size have the run refused" with scenarios {
  with_archive("A: sky", "c1: sky", () => {
    larger = "sky,4,{codec.hex(sha256.sha256("sky"))},B,0\n"
    write_file("archive/catalog.csv", sketch.catalog_of("A: sky") + larger)
    result = run_command("{command} --space 100")
    expect result.exit_code == 2 and result.stdout == "" and result.stderr.contains("line 3")
  })
}

test "a mistake in vault.csv has the run refused" with scenarios {
  with_archive("A: sky; V01: sky", "c1: sky", () => {
    (list, mistake) = each(
      ("tape\nVO1\n", "line 2: VO1 isn't in the catalog"),
      ("tape\nV01\nv01\n", "line 3: v01 isn't in the catalog"),
      ("V01\n", "line 1: there's no column called tape"),
      ("", "line 1: there's no column called tape"),
    )

    write_file("archive/vault.csv", list)
    expect run_command("{command} --space 100")
      == CommandResult { exit_code: 2, stderr: "recall: archive/vault.csv: {mistake}\n" }
  })
}

test "a vault.csv that can't be read isn't taken for an empty vault" with scenarios {
  with_archive("A: sky", "c1: sky", () => {
    match each(0..4) {
      0 => write_file("archive/vault.csv/tape", "")
      1 => write_file("archive/vault.csv", [u8(0xff)])
      2 => main_host().edit_disk(disk => disk.denied.push("archive/vault.csv"))
      else => make_link("archive/vault.csv", to: "gone")
    }

    changes = main_host().edit_disk(disk => disk.changes_tried)
    result = run_command("{command} --space 100")
    expect result.exit_code == 2 and result.stderr.starts_with("recall: archive/vault.csv: ")
    expect main_host().edit_disk(disk => disk.changes_tried) == changes
  })
}

test "a spreadsheet's empty rows are skipped in all three files" with scenarios {
  with_archive("A: sky ren", "", () => {
    listed = sketch.catalog_of("A: sky ren; V: mio").replace("\nren", "\n,,,,\nren")
    write_file("archive/catalog.csv", "{listed},,,,\n")
    write_file("shots.csv", "shot,file\r\nc1,sky\r\n,\r\nc2,ren\r\nc3,mio\r\n,\r\n,\r\n")
    write_file("archive/vault.csv", "tape,box\n,\nV,12\n")
    expect report_with("--space 100", exit_code: 4) == """
      delivered c1
      delivered c2
      waiting c3
        in the vault: mio
          V at 0: away
      fetch V: 1 file for 1 shot
      2 of 3 shots delivered, 1 waiting, 1 tape load, 0 failed copies

      """
  })
}

test "a row with anything in it is still judged, under its true line number" with scenarios {
  with_archive("A: sky ren", "", () => {
    (list, line) =
      each(("shot,file\nc1,sky\n,\n,\n,ren\n", 5), ("shot,file,note\n,,\nc1,sky,\n,,retake\n", 4))

    write_file("shots.csv", list)
    result = run_command("{command} --space 100")
    expect result.exit_code == 2 and result.stdout == ""
    expect result.stderr
      == "recall: shots.csv: shot: must be a name with no slash or leading dot, on line {line}\n"
  })
}
