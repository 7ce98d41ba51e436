import ./sketch { job_of }

// Two backgrounds alternate through two episodes, and the disk has room for only one.
fn episodes(drives: Size) -> Scheduler {
  job = job_of(
    "BG: forest harbor; E1: a b c d; E2: e f g h",
    "a: forest a; b: harbor b; c: forest c; d: harbor d; e: forest e; f: harbor f; g: forest g; h: harbor h",
  )
  Scheduler(Frozen.of(job), job.shot_ids(), 10, drives, none)
}

fn is_grouped(drives: Size) -> Bool { favors_grouping(episodes(drives), drives, episodes(1)) }

test "shots are grouped only if the drives can't keep their tapes loaded" {
  expect is_grouped(drives: 1)
  expect not is_grouped(drives: each(2, 3))
}

test "a rehearsal gives up at a cancel" {
  tasks.limit_waits(1s, () => {
    _ = tasks.sleep(2s)
    expect not is_grouped(drives: 1)
  })
}
