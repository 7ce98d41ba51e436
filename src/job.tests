fn shots_of(lines: Str) -> List<Text> {
  sum = "00".repeat(32)
  archive = catalog.parse("file,size,sha256,tape,offset\nsky,1,{sum},A,0\ncel,1,{sum},A,1\n")
  job = parse(archive, "shot,file\n{lines}")
  job.shots.map(shot => {
    known = shot.files.map(file => job.catalog.files[file].path)
    "{shot.name}: {known.join(" ")} | {shot.uncataloged.join(" ")}"
  })
}

test "a shot's rows needn't be together, and a repeated one counts once" {
  expect shots_of("c2,cel\nc1,sky\nc2,sky\nc2,cel\n") == ["c2: cel sky | ", "c1: sky | "]
}

test "a file that the catalog lacks is kept for the report" {
  expect shots_of("c1,sky\nc1,sea\n") == ["c1: sky | sea"]
}

test "a shot has to fit in a folder" {
  expect shots_of("c1,sky/1\nc1,sky\n") fails Mistake {
    message: "c1 has sky as both a file and a folder",
  }

  expect shots_of("{each("../c1", ".c1", "")},sky\n") fails Mistake { .. }
}

expect shots_of("").is_empty()
