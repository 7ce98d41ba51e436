// The list of delivered shots, and of what blocks the others.
import ./job { Job }
import ./scheduler { Blocker, Outcome, Totals }

// `outcomes` has one for each of the job's shots.
pub fn render(job: Job, outcomes: [Outcome], totals: Totals) -> Text {
  var text = ""
  for at, outcome in outcomes {
    name = job.shots[at].name
    text += match outcome {
      :delivered => "delivered {name}\n"
      :blocked(blockers) => "blocked {name}\n{blockers.map(each => explain(job, each)).join("")}"
      :unfinished => "unfinished {name}\n"
    }
  }

  delivered = outcomes.count(outcome => outcome is :delivered)
  text += "{delivered.with_commas()} of {outcomes.size.with_noun("shot", "shots")} delivered, "
  text += "{totals.tape_loads.with_noun("tape load", "tape loads")}, "
  text + "{totals.failed_copies.with_noun("failed copy", "failed copies")}\n"
}

fn explain(job: Job, blocker: Blocker) -> Text {
  match blocker {
    :too_large(bytes) => "  too large: needs {bytes} bytes of staging space\n"
    :uncataloged(path) => "  not cataloged: {path}\n"
    :lost(loss) => {
      copies = loss.file.copies.map(at => {
        "    {job.catalog.tapes[at.tape]} at {at.offset}: {loss.faults[at]}\n"
      })

      "  lost: {loss.file.path}\n{copies.join("")}"
    }
  }
}
