import ./sketch { job_of }

fn lined_up(job: Job, shot_order: ShotOrder) -> Lineup {
  Lineup(job, Layout(job, job.shot_ids()), shot_order)
}

fn turns(job: Job, take lineup: Lineup) -> Text {
  var names = List<Text>()
  while lineup.first() is some(shot) {
    names.push(job.shots[shot].name)
    lineup.take_turn(job, shot)
  }

  names.join(" ")
}

test "shots that need the same tapes come together, in tape order" {
  job = job_of("A: a1 a2; B: b1 b2", "w: b2; x: a2; y: b1; z: a1")
  expect turns(job, lined_up(job, :by_tapes)) == "z x y w"
}

test "shots that need only active tapes come first" {
  job = job_of("A: a; B: b; C: c", "x: a; y: b c; z: c")
  var lineup = lined_up(job, :by_tapes)
  lineup.set_active(TapeId(1), true)
  lineup.set_active(TapeId(2), true)
  expect turns(job, lineup) == "y z x"

  lineup.set_active(TapeId(1), false)
  expect turns(job, lineup) == "z x y"
}

test "one tape that has everything is preferred to two, until it has to be avoided" {
  job = job_of("A: a; B: b; All: a b", "x: a b")
  var lineup = lined_up(job, :by_tapes)
  expect [0, 1, 2].map(n => lineup.demand(TapeId(n))) == [0, 0, 1]

  lineup.demote(job, TapeId(2), risk.unloadable)
  expect [0, 1, 2].map(n => lineup.demand(TapeId(n))) == [1, 1, 0]
}

test "a file is expected from a worn tape only if its duplicate won't load" {
  job = job_of("A: a; B: a", "x: a")
  (worn, other) = each((TapeId(0), TapeId(1)), (TapeId(1), TapeId(0)))
  var lineup = lined_up(job, :by_tapes)
  lineup.demote(job, worn, risk.worn(each(1, 1000)))
  expect lineup.demand(worn) == 0 and lineup.demand(other) == 1

  lineup.demote(job, other, risk.unloadable)
  expect lineup.demand(worn) == 1 and lineup.demand(other) == 0
}

test "of two worn tapes, a file is expected from the one at the lower level" {
  job = job_of("A: a; B: a", "x: a")
  (worse, better) = each((TapeId(0), TapeId(1)), (TapeId(1), TapeId(0)))
  var lineup = lined_up(job, :by_tapes)
  for tape in [better, worse] { lineup.demote(job, tape, risk.worn(1)) }
  lineup.demote(job, worse, risk.worn(2))
  expect lineup.demand(worse) == 0 and lineup.demand(better) == 1
}

test "shots are lined up by the tapes that aren't away, even once one has to be avoided" {
  job = job_of(
    "All: a1 b1 a2 b2 v; A: a1 a2; B: b1 b2",
    "w: a1; x: b1 v; y: a2; z: b2",
    away: "All",
  )
  var lineup = lined_up(job, :by_tapes)
  expect turns(job, lineup) == "w y x z"

  lineup.demote(job, TapeId(1), risk.unloadable)
  expect lineup.demand(TapeId(0)) == 0
}

test "once grouped, a background's shots come together, whatever small file they all share" {
  job = job_of(
    "Art: p inn sea; A: a1 a2; B: b1 b2",
    "w: p inn a1; x: p sea a2; y: p inn b1; z: p sea b2",
  )
  expect turns(job, lined_up(job, :by_tapes)) == "w x y z"
  expect turns(job, lined_up(job, :by_artwork)) == "w y x z"
}

test "a shot that dissolves to the next background is the last of its scene" {
  job = job_of("Art: inn sea; A: a b c; B: d", "w: inn a; x: inn sea b; y: sea c; z: inn d")
  expect turns(job, lined_up(job, :by_artwork)) == "w z x y"
}

test "the tapes choose the next scene, and not the size of its background" {
  job = job_of("A: a b inn; B: c d forest", "w: inn a; x: inn b; y: forest c; z: forest d")
  var lineup = lined_up(job, :by_artwork)
  lineup.set_active(TapeId(1), true)
  expect turns(job, lineup) == "y z w x"
}

test "a scene stays together when its shots are lined up again" {
  job = job_of("A: inn sea a b c; B: inn c", "x: inn a; y: sea b; z: inn c")
  var lineup = lined_up(job, :by_artwork)
  lineup.take_turn(job, ShotId(0))
  lineup.demote(job, TapeId(0), risk.unloadable)
  expect turns(job, lineup) == "z y"
}
