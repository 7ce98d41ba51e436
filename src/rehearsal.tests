import ./sketch { job_of }

// Two backgrounds alternate through two episodes, and the disk has room for only one.
fn episodes() -> Setup {
  job = job_of(
    "BG: forest harbor; E1: a b c d; E2: e f g h",
    "a: forest a; b: harbor b; c: forest c; d: harbor d; e: forest e; f: harbor f; g: forest g; h: harbor h",
  )
  Setup(Frozen.of(job), job.shot_ids(), space: 10, worn_after: none)
}

test "shots are grouped only if the drives can't keep their tapes loaded" {
  expect choose_order(episodes(), drives: 1) is :by_artwork
  expect choose_order(episodes(), drives: each(2, 3)) is :by_tapes
}

test "a rehearsal gives up at a cancel" {
  tasks.limit_waits(1s, () => {
    _ = tasks.sleep(2s)
    expect choose_order(episodes(), drives: 1) is :by_tapes
  })
}
