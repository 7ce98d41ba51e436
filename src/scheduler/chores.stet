// What the staging disk does next: it hands off whole shots, and makes room for more.
part of scheduler

// Returns none if there's nothing to do until something changes. The caller has to finish each
// chore before it asks again, since that's what frees the chore's space for other shots.
pub fn Scheduler.next_chore(edit self) -> Chore? {
  require if @handing_off is some(shot) { @delivered.has(shot) }
  claim if result is some(:hand_off(shot)) {
    @handing_off == shot and every file in @ledger.begun[shot] { state_of(@files, file) is :staged }
  }

  // No file is removed that a begun shot needs, and their space hasn't gone to another shot yet.
  claim if result is some(:remove(removed)) {
    every _, files in @ledger.begun {
      every file in removed { not files.has(file) }
    }
  }

  claim if result is some(:remove(removed)) {
    @ledger.reserved + removed.sum(file => @ledger.sizes.get(file) else 0) <= @ledger.capacity
  }

  // No file is left on the disk unaccounted for.
  claim every file: FileId {
    if takes_space(state_of(old @files, file)) and not takes_space(state_of(@files, file)) {
      result is some(:remove(removed)) and removed.has(file)
    }
  }

  claim never uses Ledger.end except [Scheduler.end]

  if @handing_off.take() is some(shot) { @end(shot) }
  while @is_disk_busy {
    if @spares.first_unwanted() is some(file) { return @evict([file]) }
    if @lineup.first() is some(shot) and @try_turn(shot) { continue }
    match @settled.pop_front() {
      some(shot) if @is_whole(shot) => {
        @handing_off = shot
        return :hand_off(shot)
      }
      some(shot) => @end(shot)
      none => {
        if @spares_in_the_way() is some(files) { return @evict(files) }
        @is_disk_busy = false
        return :caught_up
      }
    }
  }

  if @is_finished() { :stop } else { none }
}

pub fn Scheduler.handed_off(edit self, shot: ShotId) {
  require @handing_off == shot
  claim every other: ShotId {
    @delivered.has(other) == (other == shot or (old @delivered).has(other))
  }

  _ = @delivered.add(shot)
}

fn Scheduler.is_whole(self, shot: ShotId) -> Bool {
  @job.shots[shot].files.all(file => @files[file].state is :staged)
}

// Ends a shot that's delivered or given up.
fn Scheduler.end(edit self, shot: ShotId) {
  proved require @is_unqueued(shot) and is_ready_to_end(@ledger, @files, shot)

  // A shot is given up only if one of its files is in the vault or lost.
  proved require @delivered.has(shot)
    or any file in @ledger.begun[shot] { state_of(@files, file) is :in_vault | :lost(_) }

  @ledger.end(shot)
  for file in @job.shots[shot].files {
    if @ledger.is_needed(file) { continue }
    if @files[file].state is :staged { @spares.add(file) } else { @ledger.release(file) }
  }
}

// The least wanted spare files whose space would let the next shot begin, if there are enough.
fn Scheduler.spares_in_the_way(self) -> List<FileId>? {
  claim if result is some(chosen) {
    every file in chosen { is_spare(@ledger, @files, file) }
  }

  files = @job.shots[try @lineup.first()].files
  @spares.least_wanted(@ledger.shortfall(files), @ledger.sizes, staying: Set.of(files))
}

fn Scheduler.evict(edit self, files: [FileId]) -> Chore {
  proved require every file in files { is_spare(@ledger, @files, file) }
  claim result is :remove(removed) and removed == files
  claim every file in files { not @ledger.is_needed(file) }
  claim @ledger.reserved + files.sum(file => @ledger.sizes.get(file) else 0) == old @ledger.reserved
  claim every other: FileId {
    files.has(other) or identical(state_of(@files, other), state_of(old @files, other))
  }

  @spares.remove(files)
  for at, file in files {
    invariant @ledger.reserved + files[..at].sum(each => @ledger.sizes.get(each) else 0)
      == old @ledger.reserved
    invariant every each in files {
      state_of(@files, each) is :staged | :on_tape and not @ledger.is_needed(each)
    }

    @ledger.release(file)
    @files[file].state = :on_tape
  }

  :remove(files)
}
