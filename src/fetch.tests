import random
import ./sketch { job_of, lists_of, random_sketch }

// The plan when all these tapes are away, and these shots wait for all their cataloged files. Each
// line has a tape, its files and its shots.
fn planned(tapes: Str, shots: Str) -> List<Text> {
  job = job_of(tapes, shots, away: lists_of(tapes).map(((label, _)) => "{label}").join(" "))
  fetches = plan(job.catalog, job.shots.map(shot => copy shot.files))
  fetches.map(fetch => "{job.catalog.tapes[fetch.tape]} {fetch.files} {fetch.shots}")
}

// The same, slowly, by the rule in NOTES.md.
fn modeled(tape_sketch: Str, shot_sketch: Str) -> List<Text> {
  (tapes, shots) = (lists_of(tape_sketch), lists_of(shot_sketch))
  listed = Set.of(shots.flat_map(shot => shot.1)).keys()
  awaited = listed.filter(file => tapes.any(tape => tape.1.has(file)))

  var taken = List<(Text, List<Text>)>()
  loop {
    left = awaited.filter(file => not taken.any(tape => tape.1.has(file)))
    if left.is_empty() { break }
    gains = tapes.map(tape => left.count(file => tape.1.has(file)))
    taken.push(tapes[gains.find_where(gain => gain == gains.max()) else panic("there's a tape")])
  }

  for tape in taken.reversed() {
    others = taken.filter(other => other != tape)
    if awaited.all(file => others.any(other => other.1.has(file))) { taken = others }
  }

  taken.map(((label, files)) => {
    needing = shots.count(shot => shot.1.any(file => files.has(file)))
    "{label} {awaited.count(file => files.has(file))} {needing}"
  })
}

test "the plan matches a slow model" (seed: u32) {
  var rng = random.new(seed)
  for _ in 0..10 {
    (tapes, shots) = (random_sketch(edit rng, 9, 5), random_sketch(edit rng, rng.below(9), 5))
    expect planned(tapes, shots) == modeled(tapes, shots)
  }
}

test "a tie goes to the tape that the catalog has first" {
  expect planned("Z: x b; Y: a; A: a b x", "c1: a") == ["Y 1 1"]
  expect planned("Z: b; A: a", "c1: a b") == ["Z 1 1", "A 1 1"]
}

test "a file counts once, however many copies a tape has and however many shots need it" {
  expect planned("V: a a a; W: b c", "c1: a b c; c2: a; c3: a") == ["W 2 1", "V 1 3"]
}

test "if either of two tapes could be dropped, it's the one that was taken later" {
  tapes = "V: s a b c d; W: s e f g; P: a b p; Q: c d q; R: e r; S: f t; T: g u"
  expect planned(tapes, "c1: s a b c d e f g p q r t u")
    == ["V 5 1", "P 3 1", "Q 3 1", "R 2 1", "S 2 1", "T 2 1"]
}
