// Helpers that run the real main on a simulated machine. The tests that use them are in runs/, with
// a file for each subject.
import file_details
import sockets { FakeSignals }
import system { FakeDisk, FakeEnv }
import server/scenarios { main_host, read_file, run_command, write_file }
import ./sketch

pub const command = "archive shots.csv --staging disk --out out"

// Runs a scene on a machine with these tapes and shots, which are written as in sketch.tests.
pub fn with_archive(tapes: Str, shots: Str, scene: fn()) {
  scenarios.run(main, autostart: false, () => {
    write_file("archive/catalog.csv", sketch.catalog_of(tapes))
    write_file("shots.csv", sketch.shot_list_of(shots))
    for (tape, files) in sketch.lists_of(tapes) {
      write_file("archive/tapes/{tape}", files.join(""))
    }

    scene()
  })
}

pub fn damage(tape: Str, file: Str) {
  image = read_file("archive/tapes/{tape}") else panic("there's no such tape")
  write_file("archive/tapes/{tape}", image.replace(file, "?".repeat(file.size)))
}

pub fn send_away(tapes: Str) { write_file("archive/vault.csv", sketch.vault_list_of(tapes)) }

// Changes the machine's files in ways that `write_file` can't.
pub fn on_machine(change: fn() fails io.Error) {
  main_host().run_function(() => change() catch e { panic("{e}") })
}

pub fn set_mode(path: Path, mode: Int) { on_machine(() => file_details.chmod(path, mode)) }

pub fn move(from: Path, to: Path) { on_machine(() => io.rename(from, to)) }

pub fn make_link(path: Path, to: Path) { on_machine(() => file_details.make_symlink(to, path)) }

pub type Denial = unreadable | linked_out | linked_out_to_nothing | cannot_be_looked_up

pub fn deny(tape: Str, how: Denial) {
  image: Path = "archive/tapes/{tape}"
  match how {
    :unreadable => set_mode(image, 0o000)
    :linked_out | :linked_out_to_nothing => {
      move(image, "moved")
      make_link(image, to: if how is :linked_out { "../../moved" } else { "../gone" })
    }
    :cannot_be_looked_up => main_host().edit_disk(disk => disk.denied.push(image.display()))
  }
}

pub fn files_in(folder: Str) -> List<Text> {
  paths = main_host().edit_disk(disk => disk.files.keys())
  paths.filter(path => path.starts_with("{folder}/")).sorted()
}

// The report of a run with one drive, which has to end with this code.
pub fn report_with(options: Str, exit_code: Int = 0) -> Text {
  result = run_command("{command} --drives 1 {options}")
  expect result.exit_code == exit_code
  result.stdout
}

// The shots or tapes on the report's lines that start with this word.
pub fn named_in(text: Str, word: Str) -> List<Text> {
  text.lines().filter_map(line => "{(try line.strip_prefix("{word} ")).cut(':').0}")
}

expect ["1KB", "500MB", "2GB", "2GiB"].map(size => Space.read(size)?.bytes else 0)
  == [1000, 500_000_000, 2_000_000_000, 2 << 30]

// A pipe that's full, and that its reader comes back to after a while.
type SlowReader { away: Duration }

SlowReader is Stdout {
  fn write(self, _data: [u8]) {}
  fn flush(self) -> Stdout.flush { :done }

  fn write_unbuffered(self, _data: [u8], _more_ms: Int) -> Stdout.write_unbuffered {
    if tasks.sleep(@away) is :woke { :done } else { :timed_out }
  }
}

test "the report waits for its reader, however long that takes"
    with Fs, Disk, FileInfo, FileControl = FakeDisk.new(),
      Env = FakeEnv {
        arguments: "{command} --space 1".words().map(word => "{word}"),
        trusts_arguments: true,
      },
      Signals = FakeSignals.new(),
      Stdout = SlowReader { away: each(1s, 1m, 24h) } {
  Fs.write_file("archive/catalog.csv", sketch.catalog_of("A: a"))
  Fs.write_file("archive/tapes/A", "a")
  Fs.write_file("shots.csv", sketch.shot_list_of("c1: a"))
  expect main() == 0
  expect Stdout.write_unbuffered.calls[0].args.data.starts_with("delivered c1\n")
}
