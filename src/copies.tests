test "the copies are tried from the cheapest on, even two on one tape, before the file is lost" {
  copies: List<Location> = [
    Location { tape: TapeId(0), offset: 7 },
    Location { tape: TapeId(1), offset: 3 },
    Location { tape: TapeId(1), offset: 9 },
  ]
  file = File { path: "sky", size: 1, sha256: [], copies }
  var faults: Faults = Map()
  while choose(file, faults, Set(), _ => risk.sound, at => at.offset) is :try_copy(location) {
    faults[location] = :wrong_checksum
  }

  expect faults.keys().map(location => location.offset) == [3, 7, 9]
}
