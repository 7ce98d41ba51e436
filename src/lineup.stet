// The shots that haven't had their turn, in the order that limits tape swaps.
//
// A tape is *active* if it's in a drive or about to be. The next shot is one that adds the fewest
// tapes to the active ones, so the shots that share tapes are on the staging disk together.
import sorted { SortedSet }
import ./catalog { FileId, Location, TapeId }
import ./job { Job, ShotId }

const last_rank = 1 << 56

type Tape {
  rank: Size,  // A file is expected to come from the lowest-ranked tape that has it.
  is_active: Bool = false,
  shots: Set<ShotId> = Set(),  // the shots in the lineup that are expected to need it
}

type Entry { position: Size, tapes: List<TapeId>, inactive_tapes: Size }

pub type Lineup {
  tapes: SideTable<TapeId, Tape>,
  entries: Map<ShotId, Entry> = Map(),
  order: SortedSet<(Size, Size, ShotId)> = SortedSet.new(),
}

fn Entry.key(self, shot: ShotId) -> (Size, Size, ShotId) { (@inactive_tapes, @position, shot) }

pub fn Lineup.new(job: Job, shots: [ShotId]) -> Lineup {
  ranks = rank_tapes(job, shots)
  var lineup = Lineup { tapes: SideTable.filled_by(ranks.items, rank => Tape { rank }) }

  // Ties are settled by this order, which keeps together the shots that need the same tapes, and
  // runs along those tapes.
  by_place = shots.map(shot => (lineup.place_of(job, shot), shot)).sorted()
  for position, (_, shot) in by_place { lineup.add(job, shot, position) }
  lineup
}

pub fn Lineup.first(self) -> ShotId? { (try @order.first()).2 }

pub fn Lineup.rank(self, tape: TapeId) -> Size { @tapes[tape].rank }

// How many shots in the lineup are expected to need this tape.
pub fn Lineup.demand(self, tape: TapeId) -> Size { @tapes[tape].shots.size }

pub fn Lineup.remove(edit self, shot: ShotId) {
  entry = @entries.swap_remove(shot) else panic("a shot has only one turn")
  _ = @order.remove(entry.key(shot))
  for tape in entry.tapes { _ = @tapes[tape].shots.swap_remove(shot) }
}

pub fn Lineup.set_active(edit self, tape: TapeId, is_active: Bool) {
  if @tapes[tape].is_active == is_active { return }
  @tapes[tape].is_active = is_active
  for shot in @tapes[tape].shots {
    edit entry = @entries[shot]
    _ = @order.remove(entry.key(shot))
    entry.inactive_tapes += if is_active { -1 } else { 1 }
    _ = @order.add(entry.key(shot))
  }
}

// Expects a worn tape's files from their copies at lower levels of wear from now on.
pub fn Lineup.set_aside(edit self, job: Job, tape: TapeId, level: Size) {
  @demote(job, tape, @tapes.items.size + level)
}

// The same for a tape that won't load, to which even a worn one is preferred.
pub fn Lineup.avoid(edit self, job: Job, tape: TapeId) { @demote(job, tape, last_rank) }

fn Lineup.demote(edit self, job: Job, tape: TapeId, rank: Size) {
  @tapes[tape].rank = rank
  for shot in @tapes[tape].shots.keys() {
    position = @entries[shot].position
    @remove(shot)
    @add(job, shot, position)
  }
}

fn Lineup.add(edit self, job: Job, shot: ShotId, position: Size) {
  (tapes, _) = @place_of(job, shot)
  for tape in tapes { _ = @tapes[tape].shots.add(shot) }
  entry = Entry { position, inactive_tapes: tapes.count(tape => not @tapes[tape].is_active), tapes }
  _ = @order.add(entry.key(shot))
  @entries[shot] = entry
}

// The tapes that a shot is expected to need, and the median offset of its files. A mean would be
// pulled away from the shot's own drawings by shared artwork that's stored elsewhere.
fn Lineup.place_of(self, job: Job, shot: ShotId) -> (List<TapeId>, Size) {
  locations = job.shots[shot].files.filter_map(file => @expected_copy(job, file))
  if locations.is_empty() { return ([], 0) }
  offsets = locations.map(location => location.offset).sorted()
  (Set.of(locations.map(location => location.tape)).keys().sorted(), offsets[offsets.size / 2])
}

// Returns none if all the file's copies are away.
fn Lineup.expected_copy(self, job: Job, file: FileId) -> Location? {
  job.catalog.copies_on_site(file).min_by(location => @rank(location.tape))
}

// Ranks the tapes so that few of them supply all the files, by greedy set cover: each next tape has
// the most files that no earlier one has. The tapes that aren't needed follow, fullest first.
fn rank_tapes(job: Job, shots: [ShotId]) -> SideTable<TapeId, Size> {
  var uncovered = Set<FileId>()
  for shot in shots { uncovered.extend(job.shots[shot].files) }

  var files_on = SideTable<TapeId, List<FileId>>.filled(job.catalog.tapes, [])
  for file in uncovered {
    for location in job.catalog.copies_on_site(file) { files_on[location.tape].push(file) }
  }

  var gains = SideTable<TapeId, Int>.filled_by(files_on.items, files => files.size)
  var ranks = SideTable<TapeId, Size>.filled(job.catalog.tapes, 0)
  var unranked = List.filled_by(job.catalog.tapes.size, n => TapeId.at(job.catalog.tapes, n))
  while unranked.find_min_by(tape => (-gains[tape], -files_on[tape].size)) is some(best) {
    ranks[unranked[best]] = job.catalog.tapes.size - unranked.size
    for file in files_on[unranked.remove(best)] {
      if not uncovered.swap_remove(file) { continue }
      for location in job.catalog.copies_on_site(file) { gains[location.tape] -= 1 }
    }
  }

  ranks
}
