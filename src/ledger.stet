// The staging disk's accounts: which shots are begun, and which files have space reserved.
import ./catalog { FileId }
import ./job { ShotId }

type Reservation { size: Size, needed_by: Set<ShotId> = Set() }
type Reservations = Map<FileId, Reservation>

pub type Ledger {
  pub readonly capacity: Size,
  pub readonly reserved: Size = 0,
  pub readonly sizes: SideTable<FileId, Size>,
  reservations: Reservations = Map(),
  pub readonly begun: Map<ShotId, List<FileId>> = Map(),
}
  // Each reservation is for its file's full size, and together they fit in the disk.
  claim every file, reservation in @reservations { @sizes.get(file) == reservation.size }
  claim @reserved == @reservations.values().sum(reservation => reservation.size)
  claim @reserved <= @capacity
  // Every file of a shot has space reserved, for as long as that shot is begun.
  claim every shot, files in @begun { are_held(@reservations, files, shot) }

spec fn are_held(reservations: Reservations, files: [FileId], shot: ShotId) -> Bool {
  every file in files {
    reservations.get(file) is some(held) and held.needed_by.has(shot)
  }
}

pub spec fn Ledger.has_space_for(self, file: FileId) -> Bool { @reservations.has(file) }

spec fn Ledger.unreserved_bytes(self, files: [FileId]) -> Int {
  files.sum(file => if @reservations.has(file) { 0 } else { @sizes.get(file) else 0 })
}

pub fn Ledger.new(capacity: Size, take sizes: SideTable<FileId, Size>) -> Ledger {
  Ledger { capacity, sizes }
}

pub fn Ledger.has_begun_shots(self) -> Bool { not @begun.is_empty() }

// Whether a begun shot needs this file.
pub fn Ledger.is_needed(self, file: FileId) -> Bool {
  @reservations.get(file) is some(reservation) and not reservation.needed_by.is_empty()
}

// How many bytes have to be released before a shot with these files fits. It fits now if that's
// zero or less.
pub fn Ledger.shortfall(self, files: [FileId]) -> i128 {
  claim result == @reserved + @unreserved_bytes(files) - @capacity

  var bytes = i128(@reserved - @capacity)
  for file in files {
    if not @reservations.has(file) { bytes += @sizes[file] }
  }

  bytes
}

// Begins the shot and reserves space for the files that have none, if all of them fit.
pub fn Ledger.try_begin(edit self, shot: ShotId, files: [FileId]) -> Bool {
  require not @begun.has(shot)
  claim every file: FileId {
    if (old self).has_space_for(file) { @has_space_for(file) }
  }

  claim result == (old @reserved + (old self).unreserved_bytes(files) <= old @capacity)
  claim if result { @begun.get(shot) == files } else { identical(self, old self) }
  claim every file: FileId {
    if @is_needed(file) { files.has(file) or (old self).is_needed(file) }
  }

  claim every other: ShotId {
    other == shot or @begun.get(other) == (old @begun).get(other)
  }

  if @shortfall(files) > 0 { return false }
  for at, file in files {
    invariant @reserved <= old @reserved + (old self).unreserved_bytes(files[..at])
    invariant @reserved == @reservations.values().sum(reservation => reservation.size)
    invariant every id, reservation in @reservations { @sizes.get(id) == reservation.size }
    invariant every id: FileId {
      if (old @reservations).has(id) { @reservations.has(id) }
    }

    invariant every id, reservation in @reservations {
      reservation.needed_by.is_empty() or files.has(id) or (old self).is_needed(id)
    }

    invariant are_held(@reservations, files[..at], shot)
    invariant every other, its_files in @begun { are_held(@reservations, its_files, other) }

    if not @reservations.has(file) {
      @reservations[file] = Reservation { size: @sizes[file] }
      @reserved += @sizes[file]
    }

    _ = @reservations[file].needed_by.add(shot)
  }

  @begun[shot] = files
  true
}

// Ends a shot that's delivered or given up. Its files keep their space until they're released.
pub fn Ledger.end(edit self, shot: ShotId) {
  claim not @begun.has(shot)
  claim every file: FileId { @has_space_for(file) == (old self).has_space_for(file) }
  claim every file: FileId {
    if @is_needed(file) { (old self).is_needed(file) }
  }

  claim every other: ShotId {
    other == shot or @begun.get(other) == (old @begun).get(other)
  }

  files = @begun.swap_remove(shot) else panic("only a begun shot is ended")
  for file in files {
    invariant @reserved == @reservations.values().sum(reservation => reservation.size)
    invariant every id, reservation in @reservations { @sizes.get(id) == reservation.size }
    invariant every other, its_files in @begun { are_held(@reservations, its_files, other) }
    invariant every id, reservation in @reservations {
      reservation.needed_by.is_empty() or (old self).is_needed(id)
    }

    _ = @reservations[file].needed_by.swap_remove(shot)
  }
}

// Gives back the space of a file that's leaving the disk.
pub fn Ledger.release(edit self, file: FileId) {
  // A shared file stays for as long as a begun shot needs it.
  proved require not @is_needed(file)
  claim every other: FileId {
    if @is_needed(other) { (old self).is_needed(other) }
  }

  claim @reserved + (@sizes.get(file) else 0) == old @reserved
  claim identical(@begun, old @begun) and not @reservations.has(file)
  claim every other: FileId {
    other == file or @has_space_for(other) == (old self).has_space_for(other)
  }

  reservation = @reservations.swap_remove(file) else panic("only a reserved file is released")
  @reserved -= reservation.size
}
