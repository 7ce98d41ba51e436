// Gives each shot its turn, in which it's either begun or found to be held back.
part of scheduler

// Gives a shot its turn, or returns false if it has to wait for space. A shot that's known to be
// blocked, or to need a file in the vault, takes no space.
fn Scheduler.try_turn(edit self, shot: ShotId) -> Bool {
  claim keeps_all_on_disk(@files, old @files)

  // A shot with a file in the vault never holds up the lineup, and reserves nothing.
  claim if any file in @job.shots[shot].files { state_of(old @files, file) is :in_vault } {
    result and identical(@ledger, old @ledger)
  }

  files = copy @job.shots[shot].files
  @find_vault_files(files)
  if not @blockers(shot).is_empty() {
    @verify_unread(files)
  } else if not @try_begin(shot, files) {
    return false
  }

  @lineup.take_turn(@job, shot)
  @spares.count_turn(files)
  true
}

// Records the files that can be told to be in the vault without trying a tape.
fn Scheduler.find_vault_files(edit self, files: [FileId]) {
  claim keeps_all_on_disk(@files, old @files)
  claim keeps_all_in_vault(@files, old @files)

  for file in files {
    if @needs_away_tape(file) { @request(file) }
  }
}

fn Scheduler.needs_away_tape(self, file: FileId) -> Bool {
  locations = @job.catalog.files[file].copies
  locations.any(at => @job.catalog.away.has(at.tape))
    and locations.all(at => @job.catalog.away.has(at.tape) or @unloadable.has(at.tape))
}

// Finds out what else a shot that's held back lacks. A file that has been read isn't tried again.
fn Scheduler.verify_unread(edit self, files: [FileId]) {
  claim keeps_all_on_disk(@files, old @files)

  for file in files {
    if not @files[file].has_been_read { @request(file) }
  }
}

// Begins the shot if there's space for all its files.
fn Scheduler.try_begin(edit self, shot: ShotId, files: [FileId]) -> Bool {
  proved require @job.shots.get(Int(shot)) is some(listed)
    and listed.files == files
    and listed.uncataloged.is_empty()

  claim keeps_all_on_disk(@files, old @files)

  if not @ledger.try_begin(shot, files) { return false }
  @spares.remove(files)
  @gather(shot, files.filter(file => @files[file].state is not :staged))
  true
}

// Has a begun shot wait for the files that aren't staged, and requests them.
fn Scheduler.gather(edit self, shot: ShotId, missing: [FileId]) {
  proved require @is_unqueued(shot)
  proved require @ledger.begun.get(shot) is some(files)
    and every file in files { missing.has(file) or is_settled(state_of(@files, file)) }

  claim keeps_all_on_disk(@files, old @files)

  if missing.is_empty() { return @settled.push_back(shot) }
  @awaiting[shot] = Set.of(missing)
  for file in missing {
    invariant keeps_all_on_disk(@files, old @files)

    @files[file].awaited_by.push(shot)
    @request(file)
  }
}
