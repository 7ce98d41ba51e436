// The shots that haven't had their turn, in the order that limits tape swaps.
//
// A tape is *active* if it's in a drive or about to be: from when a read is queued for it, until
// it's swapped out or fails to load. The next shot is one that adds the fewest tapes to the active
// ones, so the shots that share tapes are on the staging disk together.
//
// The lineup may be grouped by artwork too. Then a shared file is *started* once one of its shots
// has had its turn, and the shots with the most bytes of started files come before all others. So a
// background's shots share its space, and the tapes only settle ties.
import sorted { SortedSet }
import ./catalog { FileId, Location, TapeId }
import ./job { Job, ShotId }
import ./risk { Risk }

type Tape {
  risk: Risk = risk.sound,
  rank: Size,  // from `rank_tapes`
  is_active: Bool = false,
  shots: Set<ShotId> = Set(),  // the shots in the lineup that are expected to need it
}

// The bytes of a shot's shared files. Both are 0 unless the lineup is grouped.
type Artwork { started: i128 = 0, unstarted: i128 = 0 }

type Entry { position: Size, tapes: List<TapeId>, inactive_tapes: Size, artwork: Artwork }

data SortKey { artwork: (i128, i128), inactive_tapes: Size, position: Size, shot: ShotId }
SortKey is Ordered

pub type Lineup {
  tapes: SideTable<TapeId, Tape>,
  entries: Map<ShotId, Entry> = Map(),
  order: SortedSet<SortKey> = SortedSet.new(),
  unstarted: Map<FileId, List<ShotId>> = Map(),  // the shots that share each such file
}

fn Entry.key(self, shot: ShotId) -> SortKey {
  // A shot that would start another background, as a dissolve does, is the last of its scene. That
  // counts for no more than what's started, or the smallest background would choose the next scene.
  artwork = (-@artwork.started, min(@artwork.unstarted, @artwork.started))
  SortKey { artwork, inactive_tapes: @inactive_tapes, position: @position, shot }
}

pub fn Lineup.new(job: Job, shots: [ShotId]) -> Lineup {
  ranks = rank_tapes(job, shots)
  var lineup = Lineup { tapes: SideTable.filled_by(ranks.items, rank => Tape { rank }) }

  // Ties are settled by this order, which keeps together the shots that need the same tapes, and
  // runs along those tapes.
  by_place = shots.map(shot => (lineup.place_of(job, shot), shot)).sorted()
  for position, (_, shot) in by_place { lineup.add(job, shot, position, Artwork {}) }
  lineup
}

// This has to come before any shot's turn.
pub fn Lineup.group_by_artwork(edit self, job: Job) {
  for shot, _ in @entries {
    for file in job.shots[shot].files { @unstarted.get_or_insert(file, []).push(shot) }
  }

  @unstarted.retain((_, shots) => shots.size > 1)
  for file, shots in @unstarted {
    for shot in shots {
      @entries[shot].artwork.unstarted += job.catalog.files[file].size
    }
  }
}

pub fn Lineup.first(self) -> ShotId? { (try @order.first()).shot }

// Of two sound tapes, the lower-ranked one is preferred. Other tapes of equal risk tie.
pub fn Lineup.rank(self, tape: TapeId) -> Size {
  if @tapes[tape].risk == risk.sound { @tapes[tape].rank } else { 0 }
}

pub fn Lineup.is_active(self, tape: TapeId) -> Bool { @tapes[tape].is_active }

// How many shots in the lineup are expected to need this tape.
pub fn Lineup.demand(self, tape: TapeId) -> Size { @tapes[tape].shots.size }

pub fn Lineup.take_turn(edit self, job: Job, shot: ShotId) {
  @remove(shot)
  for file in job.shots[shot].files {
    sharers = @unstarted.swap_remove(file) else continue
    for other in sharers.filter(each => each != shot) {
      edit entry = @entries[other]
      _ = @order.remove(entry.key(other))
      entry.artwork.started += job.catalog.files[file].size
      entry.artwork.unstarted -= job.catalog.files[file].size
      _ = @order.add(entry.key(other))
    }
  }
}

fn Lineup.remove(edit self, shot: ShotId) {
  entry = @entries.swap_remove(shot) else panic("a shot has only one turn")
  _ = @order.remove(entry.key(shot))
  for tape in entry.tapes { _ = @tapes[tape].shots.swap_remove(shot) }
}

pub fn Lineup.set_active(edit self, tape: TapeId, is_active: Bool) {
  if @tapes[tape].is_active == is_active { return }
  @tapes[tape].is_active = is_active
  for shot in @tapes[tape].shots {
    edit entry = @entries[shot]
    _ = @order.remove(entry.key(shot))
    entry.inactive_tapes += if is_active { -1 } else { 1 }
    _ = @order.add(entry.key(shot))
  }
}

// Records that a tape has become riskier, and lines up its shots again by their other copies.
pub fn Lineup.demote(edit self, job: Job, tape: TapeId, to: Risk) {
  @tapes[tape].risk = to
  for shot in @tapes[tape].shots.keys() {
    Entry { position, artwork, .. } = @entries[shot]
    @remove(shot)
    @add(job, shot, position, artwork)
  }
}

fn Lineup.add(edit self, job: Job, shot: ShotId, position: Size, artwork: Artwork) {
  (tapes, _) = @place_of(job, shot)
  for tape in tapes { _ = @tapes[tape].shots.add(shot) }
  inactive_tapes = tapes.count(tape => not @tapes[tape].is_active)
  entry = Entry { position, tapes, inactive_tapes, artwork }
  _ = @order.add(entry.key(shot))
  @entries[shot] = entry
}

// The tapes that a shot is expected to need, and the median offset of its files. A mean would be
// pulled away from the shot's own drawings by shared artwork that's stored elsewhere.
fn Lineup.place_of(self, job: Job, shot: ShotId) -> (List<TapeId>, Size) {
  locations = job.shots[shot].files.filter_map(file => @expected_copy(job, file))
  if locations.is_empty() { return ([], 0) }
  offsets = locations.map(location => location.offset).sorted()
  (Set.of(locations.map(location => location.tape)).keys().sorted(), offsets[offsets.size / 2])
}

// The copy on the least risky tape, and then the lowest-ranked. It's none if all are away.
fn Lineup.expected_copy(self, job: Job, file: FileId) -> Location? {
  job.catalog.copies_on_site(file).min_by(at => (@tapes[at.tape].risk, @rank(at.tape)))
}

// Ranks the tapes so that few of them supply all the files, by greedy set cover: each next tape has
// the most files that no earlier one has. The tapes that aren't needed follow, fullest first.
fn rank_tapes(job: Job, shots: [ShotId]) -> SideTable<TapeId, Size> {
  var uncovered = Set<FileId>()
  for shot in shots { uncovered.extend(job.shots[shot].files) }

  var files_on = SideTable<TapeId, List<FileId>>.filled(job.catalog.tapes, [])
  for file in uncovered {
    for location in job.catalog.copies_on_site(file) { files_on[location.tape].push(file) }
  }

  var gains = SideTable<TapeId, Int>.filled_by(files_on.items, files => files.size)
  var ranks = SideTable<TapeId, Size>.filled(job.catalog.tapes, 0)
  var unranked = List.filled_by(job.catalog.tapes.size, n => TapeId.at(job.catalog.tapes, n))
  while unranked.find_min_by(tape => (-gains[tape], -files_on[tape].size)) is some(best) {
    ranks[unranked[best]] = job.catalog.tapes.size - unranked.size
    for file in files_on[unranked.remove(best)] {
      if not uncovered.swap_remove(file) { continue }
      for location in job.catalog.copies_on_site(file) { gains[location.tape] -= 1 }
    }
  }

  ranks
}
