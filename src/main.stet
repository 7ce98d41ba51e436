// recall ARCHIVE SHOTS --staging FOLDER --space SIZE --out FOLDER
//
// Restores the listed shots from an archive of tapes, through a staging disk of limited size.
import cli
import io
import settings
import system
import ./catalog
import ./job { Job }
import ./library { Interrupted, Library, Speedup }
import ./outbox { Outbox }
import ./report
import ./scheduler { Scheduler }
import ./staging { Staging }
import ./worker { Schedule, Worker }
import ./rows

// Restores animated shots from archive tapes.
data Options {
  archive: cli.File,        // the folder that has catalog.csv and tapes/
  shots: cli.File,          // a CSV file with the columns shot and file
  staging: cli.File,        // a folder on the staging disk
  space: Space,             // how much may be staged at once, such as 500MB or 2GiB
  out: cli.File,            // where the finished shots go
  drives: Drives = 4,       // how many drives the library has
  speedup: Speedup = 1000,  // how many times faster than real hardware the library runs
}

Options is cli.Cli {
  archive as "ARCHIVE"
  shots as "SHOTS"
  staging as "--staging FOLDER"
  space as "--space SIZE"
  out as "--out FOLDER"
}

type Drives = Int where it >= 1

data Space { bytes: Size }

Space is Shown {
  fn text(self) -> Text { "{@bytes}" }
}

Space is FromText {
  misfit = "must be a size such as 500MB"

  fn read(text: Str) -> Space? {
    Space { bytes: try Size.of(try settings.SizeBase.decimal.parse_size(text)) }
  }
}

table Ending    | code: u8 {
  all_delivered | 0
  some_blocked  | 1
  not_started   | 2
  stopped_early | 3
}

data CannotStart { message: Text }

fn main() -> u8 {
  options = cli.read<Options>("recall") catch e { return cli.report(e) }
  worker = prepare(options) catch e {
    return match e {
      CannotStart(reason) => complain(:not_started, reason.message)
      io.Error(error) => complain(:not_started, error.unquoted())
    }
  }

  recall(worker, options)
}

fn read_job(options: Options) -> Job {
  catalog_path: Path = "{options.archive.path()}/catalog.csv"
  archive = catalog.parse(io.read_text(catalog_path)) catch rows.Mistake(mistake) {
    fail CannotStart { message: "{catalog_path.display()}: {mistake.message}" }
  }

  job.parse(archive, io.read_text(options.shots.path())) catch rows.Mistake(mistake) {
    fail CannotStart { message: "{options.shots.text()}: {mistake.message}" }
  }
}

fn prepare(options: Options) -> Worker {
  chosen = read_job(options)

  // Without this, an archive that isn't mounted would have every file called lost.
  shelf: Path = "{options.archive.path()}/tapes"
  _ = io.Folder.open_to_read(shelf)

  Worker {
    job: Frozen.of(chosen),
    library: Library { shelf, speedup: options.speedup },
    staging: Staging.open(options.staging.path()),
    outbox: Outbox.open(options.out.path()),
  }
}

fn recall(worker: Worker, options: Options) -> u8 {
  shots = worker.job.shot_ids()
  drives = min(options.drives, worker.job.catalog.tapes.size)  // Any others would stay empty.
  with Schedule = Scheduler(worker.job, shots, options.space.bytes, drives) {
    var trouble: Text? = none
    worker.run(drives) catch e {
      trouble = match e {
        io.Error(error) => error.unquoted()
        Interrupted(_) => "interrupted"
      }
    }

    outcomes = shots.map(shot => Schedule.outcome(shot))
    io.write_stdout(report.render(worker.job, outcomes, Schedule.totals())) catch e {
      return complain(:stopped_early, "the report is incomplete: {e.unquoted()}")
    }

    if trouble is some(message) { return complain(:stopped_early, message) }
    ending: Ending = if outcomes.all(outcome => outcome is :delivered) {
      :all_delivered
    } else {
      :some_blocked
    }

    ending.code
  }
}

fn complain(ending: Ending, message: Str) -> u8 {
  io.report(ending.code, "recall: {system.unquoted_line(message)}")
}
