// What's to be recalled: the chosen shots, with their files looked up in the catalog.
import csv
import ./catalog { Catalog, FileId, TapeId }
import ./rows { FilePath, Mistake, Name }

pub type ShotId = index of Job.shots

pub data Shot { name: Text, files: List<FileId> = [], uncataloged: List<Text> = [] }

pub data Job { catalog: Catalog, shots: List<Shot> }

// One file of one shot.
data Row { shot: Name, file: FilePath }
Row is csv.Csv

pub fn parse(take catalog: Catalog, shot_list: Str) -> Job {
  var paths_by_shot = Map<Text, Set<Text>>()
  rows.each_row<Row>(shot_list, row => {
    _ = paths_by_shot.get_or_insert(row.shot, Set()).add(row.file)
  })

  shots = paths_by_shot.map((name, paths) => look_up(catalog, name, paths))
  Job { catalog, shots }
}

fn look_up(catalog: Catalog, name: Str, paths: Set<Text>) -> Shot {
  var shot = Shot { name }
  for path in paths {
    for at, byte in path.bytes {
      if byte == '/' and paths.has(path[..at]) {
        fail Mistake { message: "{name} has {path[..at]} as both a file and a folder" }
      }
    }

    if catalog.find(path) is some(file) {
      shot.files.push(file)
    } else {
      shot.uncataloged.push(path)
    }
  }

  shot
}

pub fn Job.shot_ids(self) -> List<ShotId> { List.filled_by(@shots.size, n => ShotId.at(@shots, n)) }

// How many of these shots need each file.
pub fn Job.count_shots_by_file(self, shots: [ShotId]) -> SideTable<FileId, Size> {
  var counts = SideTable<FileId, Size>.filled(@catalog.files, 0)
  for shot in shots {
    for file in @shots[shot].files { counts[file] += 1 }
  }

  counts
}

// The tapes that have a copy of any listed file, in the catalog's order.
pub fn Job.tapes(self) -> List<TapeId> {
  var tapes = Set<TapeId>()
  for shot in @shots {
    for file in shot.files {
      for location in @catalog.files[file].copies { _ = tapes.add(location.tape) }
    }
  }

  tapes.keys().sorted()
}
