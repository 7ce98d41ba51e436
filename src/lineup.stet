// The shots that haven't had their turn, in the order that limits tape swaps.
//
// A tape is *active* if it's in a drive or about to be: from when a read is queued for it, until
// it's swapped out or fails to load. The next shot is one that adds the fewest tapes to the active
// ones, so the shots that share tapes are on the staging disk together.
//
// That's the order *by tapes*. In the order *by artwork*, a shared file is *upcoming* until one of
// its shots has had its turn, and is *introduced* from then on, whether or not that shot was begun.
// The shots with the most bytes of introduced files come before all others. So a background's shots
// share its space, and the tapes only settle ties.
import sorted { SortedSet }
import ./catalog { FileId, Location, TapeId }
import ./job { Job, ShotId }
import ./risk { Risk }

pub type ShotOrder = by_tapes | by_artwork

type Tape {
  risk: Risk = risk.sound,
  rank: Size,  // from `rank_tapes`
  is_active: Bool = false,
  shots: Set<ShotId> = Set(),  // the shots in the lineup that are expected to need it
}

// Of two sound tapes, the lower-ranked one is preferred. Other tapes of equal risk tie.
fn Tape.rank_within_risk(self) -> Size {
  if @risk == risk.sound { @rank } else { 0 }
}

// The bytes of a shot's shared files. Both are 0 in the order by tapes.
type Artwork { introduced: i128 = 0, upcoming: i128 = 0 }

// The tapes that a shot is expected to need, and the median offset of its files. A mean would be
// pulled away from the shot's own drawings by shared artwork that's stored elsewhere.
data Place { tapes: List<TapeId>, offset: Size }
Place is Ordered

type Entry { position: Size, tapes: List<TapeId>, inactive_tapes: Size, artwork: Artwork }

data SortKey { artwork: (i128, i128), inactive_tapes: Size, position: Size, shot: ShotId }
SortKey is Ordered

// The shots that need each file, for just the files that several need.
type Sharers = Map<FileId, List<ShotId>>

// What lineups in either order start from. It's slow to work out, so they share one.
pub type Layout {
  tapes: SideTable<TapeId, Tape>,
  // Ties are settled by this order, which keeps together the shots that need the same tapes, and
  // runs along those tapes.
  by_place: List<(Place, ShotId)>,
  sharers: Sharers,
}

pub type Lineup {
  tapes: SideTable<TapeId, Tape>,
  entries: Map<ShotId, Entry> = Map(),
  order: SortedSet<SortKey> = SortedSet.new(),  // each entry's key, which is replaced if it changes
  upcoming: Sharers,
}

fn Entry.key(self, shot: ShotId) -> SortKey {
  // A shot that would introduce another background, as a dissolve does, is the last of its scene.
  // That counts for no more than what's introduced, or the smallest background would choose the
  // next scene.
  artwork = (-@artwork.introduced, min(@artwork.upcoming, @artwork.introduced))
  SortKey { artwork, inactive_tapes: @inactive_tapes, position: @position, shot }
}

pub fn Layout.new(job: Job, shots: [ShotId]) -> Layout {
  tapes = SideTable<TapeId, Tape>.filled_by(rank_tapes(job, shots).items, rank => Tape { rank })
  by_place = shots.map(shot => (place_of(job, shot, tapes), shot)).sorted()
  Layout { tapes, by_place, sharers: find_sharers(job, shots) }
}

// Without any, the two orders are the same.
pub fn Layout.has_shared_files(self) -> Bool { not @sharers.is_empty() }

pub fn Lineup.new(job: Job, layout: Layout, shot_order: ShotOrder) -> Lineup {
  upcoming: Sharers = match shot_order {
    :by_tapes => Map()
    :by_artwork => layout.sharers
  }

  var artwork = SideTable<ShotId, Artwork>.filled(job.shots, Artwork {})
  for file, shots in upcoming {
    for shot in shots { artwork[shot].upcoming += job.catalog.files[file].size }
  }

  var lineup = Lineup { tapes: layout.tapes, upcoming }
  for position, (place, shot) in layout.by_place {
    lineup.add(shot, place.tapes, position, artwork[shot])
  }

  lineup
}

pub fn Lineup.first(self) -> ShotId? { (try @order.first()).shot }

pub fn Lineup.rank(self, tape: TapeId) -> Size { @tapes[tape].rank_within_risk() }

pub fn Lineup.is_active(self, tape: TapeId) -> Bool { @tapes[tape].is_active }

// How many shots in the lineup are expected to need this tape.
pub fn Lineup.demand(self, tape: TapeId) -> Size { @tapes[tape].shots.size }

pub fn Lineup.take_turn(edit self, job: Job, shot: ShotId) {
  @remove(shot)
  for file in job.shots[shot].files {
    sharers = @upcoming.swap_remove(file) else continue
    for other in sharers.filter(each => each != shot) {
      edit entry = @entries[other]
      _ = @order.remove(entry.key(other))
      entry.artwork.introduced += job.catalog.files[file].size
      entry.artwork.upcoming -= job.catalog.files[file].size
      _ = @order.add(entry.key(other))
    }
  }
}

fn Lineup.remove(edit self, shot: ShotId) {
  entry = @entries.swap_remove(shot) else panic("a shot has only one turn")
  _ = @order.remove(entry.key(shot))
  for tape in entry.tapes { _ = @tapes[tape].shots.swap_remove(shot) }
}

pub fn Lineup.set_active(edit self, tape: TapeId, is_active: Bool) {
  if @tapes[tape].is_active == is_active { return }
  @tapes[tape].is_active = is_active
  for shot in @tapes[tape].shots {
    edit entry = @entries[shot]
    _ = @order.remove(entry.key(shot))
    entry.inactive_tapes += if is_active { -1 } else { 1 }
    _ = @order.add(entry.key(shot))
  }
}

// Records that a tape has become riskier, and lines up its shots again by their other copies.
pub fn Lineup.demote(edit self, job: Job, tape: TapeId, to: Risk) {
  @tapes[tape].risk = to
  for shot in @tapes[tape].shots.keys() {
    Entry { position, artwork, .. } = @entries[shot]
    @remove(shot)
    @add(shot, place_of(job, shot, @tapes).tapes, position, artwork)
  }
}

fn Lineup.add(edit self, shot: ShotId, take tapes: List<TapeId>, position: Size, artwork: Artwork) {
  for tape in tapes { _ = @tapes[tape].shots.add(shot) }
  inactive_tapes = tapes.count(tape => not @tapes[tape].is_active)
  entry = Entry { position, tapes, inactive_tapes, artwork }
  _ = @order.add(entry.key(shot))
  @entries[shot] = entry
}

fn place_of(job: Job, shot: ShotId, tapes: SideTable<TapeId, Tape>) -> Place {
  locations = job.shots[shot].files.filter_map(file => expected_copy(job, file, tapes))
  if locations.is_empty() { return Place { tapes: [], offset: 0 } }
  offsets = locations.map(location => location.offset).sorted()
  Place {
    tapes: Set.of(locations.map(location => location.tape)).keys().sorted(),
    offset: offsets[offsets.size / 2],
  }
}

// The copy on the least risky tape, and then the lowest-ranked. It's none if all are away.
fn expected_copy(job: Job, file: FileId, tapes: SideTable<TapeId, Tape>) -> Location? {
  on_site = job.catalog.copies_on_site(file)
  on_site.min_by(at => (tapes[at.tape].risk, tapes[at.tape].rank_within_risk()))
}

fn find_sharers(job: Job, shots: [ShotId]) -> Sharers {
  counts = job.count_shots_by_file(shots)
  var sharers: Sharers = Map()
  for shot in shots {
    for file in job.shots[shot].files {
      if counts[file] > 1 { sharers.get_or_insert(file, []).push(shot) }
    }
  }

  sharers
}

// Ranks the tapes so that few of them supply all the files, by greedy set cover: each next tape has
// the most files that no earlier one has. The tapes that aren't needed follow, fullest first.
fn rank_tapes(job: Job, shots: [ShotId]) -> SideTable<TapeId, Size> {
  var uncovered = Set<FileId>()
  for shot in shots { uncovered.extend(job.shots[shot].files) }

  var files_on = SideTable<TapeId, List<FileId>>.filled(job.catalog.tapes, [])
  for file in uncovered {
    for location in job.catalog.copies_on_site(file) { files_on[location.tape].push(file) }
  }

  var gains = SideTable<TapeId, Int>.filled_by(files_on.items, files => files.size)
  var ranks = SideTable<TapeId, Size>.filled(job.catalog.tapes, 0)
  var unranked = List.filled_by(job.catalog.tapes.size, n => TapeId.at(job.catalog.tapes, n))
  while unranked.find_min_by(tape => (-gains[tape], -files_on[tape].size)) is some(best) {
    ranks[unranked[best]] = job.catalog.tapes.size - unranked.size
    for file in files_on[unranked.remove(best)] {
      if not uncovered.swap_remove(file) { continue }
      for location in job.catalog.copies_on_site(file) { gains[location.tape] -= 1 }
    }
  }

  ranks
}
