// What has become of each shot and tape, and what holds a shot back. This only reads the state.
part of scheduler

pub fn Scheduler.outcome(self, shot: ShotId) -> Outcome {
  claim result.is_delivered() == @delivered.has(shot)

  if @delivered.has(shot) { return :delivered }
  blockers = @blockers(shot)
  if blockers.is_empty() { return :unfinished }
  if blockers.all(blocker => blocker is :in_vault(_)) { return :waiting(@vault_files(shot)) }
  :blocked(blockers)
}

// All that's known to block this shot so far, even if it's not one of those being restored.
pub fn Scheduler.blockers(self, shot: ShotId) -> List<Blocker> {
  claim if result.is_empty() {
    @job.shots[shot].uncataloged.is_empty()
      and every file in @job.shots[shot].files { state_of(@files, file) is not :in_vault }
  }

  var blockers = @job.shots[shot].uncataloged.map(path => Blocker.uncataloged(path))
  var bytes = i128(0)
  for file in @job.shots[shot].files {
    bytes += @job.catalog.files[file].size
    if @files.get(file) is some(progress) and progress.state is :lost(loss) {
      blockers.push(:lost(loss))
    }
  }

  blockers += @vault_files(shot).map(file => Blocker.in_vault(file))
  if bytes > @ledger.capacity { blockers.push(:too_large(bytes)) }
  blockers
}

fn Scheduler.vault_files(self, shot: ShotId) -> List<VaultFile> {
  claim if any file in @job.shots[shot].files { state_of(@files, file) is :in_vault } {
    not result.is_empty()
  }

  @job.shots[shot].files.filter_map(file => {
    progress = try @files.get(file)
    if progress.state is :in_vault { VaultFile { file, faults: progress.faults } } else { none }
  })
}

// In the catalog's order.
pub fn Scheduler.worn_tapes(self) -> List<TapeId> {
  claim result.is_sorted()
  claim every tape: TapeId {
    result.has(tape) == (@wear.limit is some(limit) and @wear.failures_on(tape) >= limit)
  }

  @wear.worn.keys().sorted()
}

pub fn Scheduler.totals(self) -> Totals {
  failed_copies = @files.map((_, progress) => progress.faults.size).sum()
  Totals { tape_loads: @tape_loads, failed_copies }
}
