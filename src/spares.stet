// The *spare* files, which are staged though no begun shot needs them. Keeping one saves a swap if
// a later shot needs it, so those that the fewest later shots need are the first to go.
import sorted { SortedMap }
import ./catalog { FileId }
import ./job { Job, ShotId }

data Spare { turns_left: Size, file: FileId }
Spare is Ordered

pub type Spares {
  turns_left: SideTable<FileId, Size>,  // how many shots in the lineup need each file, spare or not
  kept: SortedMap<Spare, ()> = SortedMap.new(),
}
  claim @kept.is_valid()
  claim every entry in @kept.entries() { @turns_left.get(entry.key.file) == entry.key.turns_left }

pub spec fn Spares.has(self, file: FileId) -> Bool {
  @turns_left.get(file) is some(turns_left) and @kept.has(Spare { turns_left, file })
}

// These are the shots in the lineup.
pub fn Spares.new(job: Job, shots: [ShotId]) -> Spares {
  claim every file: FileId { not result.has(file) }

  Spares { turns_left: job.count_shots_by_file(shots) }
}

pub fn Spares.add(edit self, file: FileId) {
  claim every other: FileId { @has(other) == (other == file or (old self).has(other)) }

  _ = @kept.put(@key_of(file), ())
}

// Those that aren't spare are ignored.
pub fn Spares.remove(edit self, files: [FileId]) {
  claim every file: FileId { @has(file) == ((old self).has(file) and not files.has(file)) }

  for file in files { _ = @kept.remove(@key_of(file)) }
}

// Notes that a shot with these files has left the lineup.
pub fn Spares.count_turn(edit self, files: [FileId]) {
  claim every file: FileId { @has(file) == (old self).has(file) }

  for file in files {
    was_spare = @kept.remove(@key_of(file)) is not none
    @turns_left[file] -= 1
    if was_spare { _ = @kept.put(@key_of(file), ()) }
  }
}

// A spare file that no later shot needs, if there is one.
pub fn Spares.first_unwanted(self) -> FileId? {
  claim if result is some(file) { @has(file) }

  spare = (try @kept.first()).key
  if spare.turns_left == 0 { spare.file } else { none }
}

// The least wanted spare files that add up to this many bytes, if there are enough without those
// that have to stay.
pub fn Spares.least_wanted(
  self,
  bytes: i128,
  sizes: SideTable<FileId, Size>,
  staying: Set<FileId>,
) -> List<FileId>? {
  claim if result is some(chosen) {
    every file in chosen { @has(file) }
  }

  var shortfall = bytes, chosen = List<FileId>()
  for entry in @kept.iter() {
    file = entry.key.file
    if staying.has(file) { continue }
    chosen.push(file)
    shortfall -= sizes[file]
    if shortfall <= 0 { return chosen }
  }

  none
}

fn Spares.key_of(self, file: FileId) -> Spare { Spare { turns_left: @turns_left[file], file } }
