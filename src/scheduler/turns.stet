// Gives each shot its turn, in which it's either begun or found to be held back.
part of scheduler

// Gives a shot its turn, or returns false if it has to wait for space. A shot that's known to be
// blocked, or to need a file in the vault, takes no space. Its files are only read to find out what
// else it lacks.
fn Scheduler.try_turn(edit self, shot: ShotId) -> Bool {
  claim keeps_all_on_disk(@files, old @files)

  // A shot with a file in the vault never holds up the lineup, and reserves nothing.
  claim if any file in @job.shots[shot].files { state_of(old @files, file) is :in_vault } {
    result and identical(@ledger, old @ledger)
  }

  files = copy @job.shots[shot].files
  @find_vault_files(files)
  is_blocked = not @blockers(shot).is_empty()
  if not is_blocked and not @ledger.try_begin(shot, files) { return false }

  @lineup.take_turn(@job, shot)
  @spares.count_turn(files)
  if is_blocked {
    for file in files.filter(each => not @files[each].has_been_read) {
      invariant keeps_all_on_disk(@files, old @files)

      @request(file)
    }
  } else {
    @spares.remove(files)
    @gather(shot, files.filter(file => @files[file].state is not :staged))
  }

  true
}

// Records the files that can be told to be in the vault without trying a tape.
fn Scheduler.find_vault_files(edit self, files: [FileId]) {
  claim keeps_all_on_disk(@files, old @files)
  claim keeps_all_in_vault(@files, old @files)

  for file in files {
    if @needs_away_tape(file) { @request(file) }
  }
}

fn Scheduler.needs_away_tape(self, file: FileId) -> Bool {
  locations = @job.catalog.files[file].copies
  locations.any(at => @job.catalog.away.has(at.tape))
    and locations.all(at => @job.catalog.away.has(at.tape) or @unloadable.has(at.tape))
}

fn Scheduler.gather(edit self, shot: ShotId, missing: [FileId]) {
  proved require @is_unqueued(shot)
  proved require @ledger.begun.get(shot) is some(files)
    and every file in files { missing.has(file) or is_settled(state_of(@files, file)) }

  claim keeps_all_on_disk(@files, old @files)

  if missing.is_empty() { return @settled.push_back(shot) }
  @awaiting[shot] = Set.of(missing)
  for file in missing {
    invariant keeps_all_on_disk(@files, old @files)

    @files[file].awaited_by.push(shot)
    @request(file)
  }
}
