// The list of delivered shots, of what holds the others back, and of the tapes to treat or fetch.
import ./catalog { File, FileId, TapeId }
import ./copies { Faults, Loss }
import ./fetch
import ./job { Job }

pub data Summary {
  outcomes: List<Outcome>,  // one for each of the job's shots
  worn: List<TapeId>,       // in the catalog's order
  totals: Totals,
  trouble: Text?,  // why the run stopped early, if it did
}

pub type Outcome =
  | delivered
  | delivered_earlier
  | waiting(List<VaultFile>)
  | blocked(List<Blocker>)
  | unfinished

// Why a shot can't be delivered.
pub type Blocker =
  | lost(Loss)
  | in_vault(VaultFile)
  | uncataloged(path: Text)
  | too_large(bytes: i128)
  | name_taken

// A file that's in the vault, with the faults of its copies that aren't away.
pub data VaultFile { file: FileId, faults: Faults }

// A failed copy counts even if a duplicate saved the file.
pub data Totals { tape_loads: Size, failed_copies: Size }

pub fn Outcome.is_delivered(self) -> Bool { self is :delivered | :delivered_earlier }

pub fn render(job: Job, summary: Summary) -> Text {
  Summary { outcomes, worn, totals, .. } = summary
  var text = ""
  for at, outcome in outcomes {
    name = job.shots[at].name
    text += match outcome {
      :delivered => "delivered {name}\n"
      :delivered_earlier => "already delivered {name}\n"
      :waiting(files) =>
        "waiting {name}\n{files.map(file => explain(job, :in_vault(file))).join("")}"
      :blocked(blockers) => "blocked {name}\n{blockers.map(each => explain(job, each)).join("")}"
      :unfinished => "unfinished {name}\n"
    }
  }

  for tape in worn { text += "worn {job.catalog.tapes[tape]}\n" }
  text += list_fetches(job, outcomes)
  delivered = outcomes.count(outcome => outcome.is_delivered())
  text += "{delivered.with_commas()} of {outcomes.size.with_noun("shot", "shots")} delivered, "
  waiting = outcomes.count(outcome => outcome is :waiting(_))
  if waiting > 0 { text += "{waiting.with_commas()} waiting, " }
  text += "{totals.tape_loads.with_noun("tape load", "tape loads")}, "
  text + "{totals.failed_copies.with_noun("failed copy", "failed copies")}\n"
}

// Blocked shots add no tapes, since fetching wouldn't deliver them.
fn list_fetches(job: Job, outcomes: [Outcome]) -> Text {
  waiting = outcomes.filter_map(outcome => {
    if outcome is :waiting(files) { files.map(each => each.file) } else { none }
  })

  lines = fetch.plan(job.catalog, waiting).map(each => {
    (files, shots) = (each.files.with_noun("file", "files"), each.shots.with_noun("shot", "shots"))
    "fetch {job.catalog.tapes[each.tape]}: {files} for {shots}\n"
  })

  lines.join("")
}

fn explain(job: Job, blocker: Blocker) -> Text {
  match blocker {
    :name_taken => "  name taken: the output folder has something else by this name\n"
    :too_large(bytes) => "  too large: needs {bytes} bytes of staging space\n"
    :uncataloged(path) => "  not cataloged: {path}\n"
    :lost(loss) => "  lost: {list_copies(job, loss.file, loss.faults)}"
    :in_vault(VaultFile { file, faults }) =>
      "  in the vault: {list_copies(job, job.catalog.files[file], faults)}"
  }
}

// The file's path, and then a line for each of its copies.
fn list_copies(job: Job, file: File, faults: Faults) -> Text {
  lines = file.copies.map(at => {
    reason = if job.catalog.away.has(at.tape) { "away" } else { "{faults[at]}" }
    "    {job.catalog.tapes[at.tape]} at {at.offset}: {reason}\n"
  })

  "{file.path}\n{lines.join("")}"
}
