// recall ARCHIVE SHOTS --staging FOLDER --space SIZE --out FOLDER
//
// Restores the listed shots from an archive of tapes, through a staging disk of limited size.
import cli
import io
import settings
import sockets
import system
import tasks
import ./catalog
import ./job { Job }
import ./library { Library, Speedup }
import ./outbox { Outbox }
import ./report
import ./rows
import ./shelf
import ./staging { Staging }
import ./wear { WornAfter }
import ./worker { Worker }

// Restores animated shots from archive tapes.
data Options {
  archive: cli.File,        // the folder that has catalog.csv, tapes/ and any vault.csv
  shots: cli.File,          // a CSV file with the columns shot and file
  staging: cli.File,        // a folder on the staging disk
  space: Space,             // how much may be staged at once, such as 500MB or 2GiB
  out: cli.File,            // where the finished shots go
  drives: Drives = 4,       // how many drives the library has
  speedup: Speedup = 1000,  // how many times faster than real hardware the library runs
  worn_after: WornAfter?,   // set a tape aside once this many of its copies have failed in reading
}

Options is cli.Cli {
  archive as "ARCHIVE"
  shots as "SHOTS"
  staging as "--staging FOLDER"
  space as "--space SIZE"
  out as "--out FOLDER"
}

type Drives = Int where it >= 1

data Space { bytes: Size }

Space is Shown {
  fn text(self) -> Text { "{@bytes}" }
}

Space is FromText {
  misfit = "must be a size such as 500MB"

  fn read(text: Str) -> Space? {
    Space { bytes: try Size.of(try settings.SizeBase.decimal.parse_size(text)) }
  }
}

table Ending    | code: u8 {
  all_delivered | 0
  some_blocked  | 1
  not_started   | 2
  stopped_early | 3
  some_waiting  | 4
}

data CannotStart { message: Text }

// How long a run has to clean up and report after a signal.
const grace = 30s

fn main() -> u8 {
  // A run that's refused for its tapes has changed nothing on any disk.
  claim if shelf.check failed _ {
    not (Staging.open called or Outbox.open called or Worker.run called)
  }

  claim never uses files except [files.read, Staging.open, Outbox.open, Worker.run]

  options = cli.read<Options>("recall") catch e { return cli.report(e) }
  (exit_code, received) = sockets.until_signal([:int, :term, :hup], grace, () => recall(options))
  if received is some(signal) { Signals.exit_with_signal(signal) }
  exit_code
}

fn recall(options: Options) -> u8 {
  worker = prepare(options) catch e {
    return match e {
      CannotStart(reason) => complain(:not_started, reason.message)
      shelf.Refusal(refusal) => {
        for reason in refusal.reasons { _ = complain(:not_started, reason) }
        Ending.not_started.code
      }
      io.Error(error) => complain(:not_started, error.unquoted())
    }
  }

  summary = worker.run(options.space.bytes, options.drives, options.worn_after)

  // Only a signal puts a time limit on this, which `main` enforces.
  tasks.uncanceled(forever, () => io.write_stdout(report.render(worker.job, summary))) catch e {
    return complain(:stopped_early, "the report is incomplete: {e.unquoted()}")
  }

  if summary.trouble is some(message) { return complain(:stopped_early, message) }
  if summary.outcomes.all(outcome => outcome.is_delivered()) { return Ending.all_delivered.code }
  if summary.outcomes.any(outcome => outcome is :blocked(_)) { return Ending.some_blocked.code }
  Ending.some_waiting.code
}

fn read_job(options: Options) -> Job {
  catalog_path: Path = "{options.archive.path()}/catalog.csv"
  var archive = catalog.parse(io.read_text(catalog_path)) catch rows.Mistake(mistake) {
    fail CannotStart { message: "{catalog_path.display()}: {mistake.message}" }
  }

  // Only a missing name means that no tape is away. A link to nothing is a list that can't be read.
  vault_path: Path = "{options.archive.path()}/vault.csv"
  if io.stat_no_follow(vault_path) is not none {
    archive.mark_away(io.read_text(vault_path)) catch rows.Mistake(mistake) {
      fail CannotStart { message: "{vault_path.display()}: {mistake.message}" }
    }
  }

  job.parse(archive, io.read_text(options.shots.path())) catch rows.Mistake(mistake) {
    fail CannotStart { message: "{options.shots.text()}: {mistake.message}" }
  }
}

fn prepare(options: Options) -> Worker {
  chosen = read_job(options)
  checked = shelf.check("{options.archive.path()}/tapes", chosen)
  (staging, outbox) = (
    Staging.open(options.staging.path()),
    Outbox.open(options.out.path()),
  ) catch io.Error { reason: :busy, path, .. } {
    fail CannotStart { message: "another run is using {path}" }
  }

  Worker {
    found: SideTable.filled_by(chosen.shots, shot => outbox.look_for(shot, chosen.catalog)),
    job: Frozen.of(chosen),
    library: Library { shelf: Frozen.of(checked), speedup: options.speedup },
    staging,
    outbox,
  }
}

fn complain(ending: Ending, message: Str) -> u8 {
  io.report(ending.code, "recall: {system.unquoted_line(message)}")
}
