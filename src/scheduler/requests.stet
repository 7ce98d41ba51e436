// Chooses the copy that each wanted file is read from. A file's request stays open, through one
// copy after another, until one has been read or none is left on site.
part of scheduler

// Has a file read just to learn whether it's lost or in the vault, for a shot that isn't being
// restored.
pub fn Scheduler.verify(edit self, file: FileId) {
  if not @files.has(file) { @files[file] = Progress {} }
  @request(file)
}

fn Scheduler.request(edit self, file: FileId) {
  claim keeps_all_on_disk(@files, old @files)

  if @files[file].state is not :on_tape { return }
  @open_requests += 1
  @try_next_copy(file)
}

// Has each of these files choose a copy again.
fn Scheduler.requeue(edit self, requests: [Request]) {
  proved require every request in requests { @is_withdrawn(request) }
  proved require every i, request in requests { not requests[..i].has(request) }
  claim are_requeued(@files, old @files, requests, @unloadable)

  for at, request in requests {
    invariant are_requeued(@files, old @files, requests, @unloadable)
    invariant every left in requests[at..] { @is_withdrawn(left) }

    @try_next_copy(request.file)
  }
}

fn Scheduler.try_next_copy(edit self, file: FileId) {
  proved require @lacks_a_copy(file)
  claim state_of(@files, file) is :in_vault | :lost(_)
    or (state_of(@files, file) is :queued(next) and not has_failed(old @files, file, next))
  claim every other: FileId {
    other == file or identical(state_of(@files, other), state_of(old @files, other))
  }

  claim every request: Request {
    if @dispatcher.is_queued(request) {
      request.file == file or (old @dispatcher).is_queued(request)
    }
  }

  // A file that's taken off a worn tape's queue is never given up for that.
  claim if state_of(old @files, file) is :queued(at) and not @unloadable.has(at.tape) {
    state_of(@files, file) is :queued(_)
  }

  loop {
    invariant every at: Location {
      if has_failed(old @files, file, at) { has_failed(@files, file, at) }
    }

    listed = @job.catalog.files[file]
    verdict = copies.choose(
      listed,
      @files[file].faults,
      @job.catalog.away,
      at => @risk_of(at.tape),
      at => @cost_of(at.tape),
    )

    match verdict {
      :in_vault => return @close_request(file, :in_vault)
      :lost(loss) => return @close_request(file, :lost(Box.of(loss)))
      :try_copy(location) if @unloadable.get(location.tape) is some(fault) =>
        @files[file].fail_copy(location, fault)
      :try_copy(location) => {
        @files[file].state = :queued(location)
        @dispatcher.add(Request { file, location })
        return @lineup.set_active(location.tape, true)
      }
    }
  }
}

fn Scheduler.risk_of(self, tape: TapeId) -> Risk {
  if @unloadable.has(tape) { risk.unloadable } else { risk.worn(@wear.level_of(tape)) }
}

// What settles the choice between tapes of equal risk, in this order.
data Cost {
  needs_another_swap: Bool,
  rank: Size,
  is_out_of_drives: Bool,  // Worn tapes tie in rank, and then the one in a drive keeps its files.
}

Cost is Ordered

fn Scheduler.cost_of(self, tape: TapeId) -> Cost {
  Cost {
    needs_another_swap: not @lineup.is_active(tape),
    rank: @lineup.rank(tape),
    is_out_of_drives: not @dispatcher.is_in_a_drive(tape),
  }
}

fn Scheduler.close_request(edit self, file: FileId, take state: FileState) {
  proved require @lacks_a_copy(file) and is_settled(state)
  proved require if state is :staged { @ledger.has_space_for(file) }
  proved require if state is :lost(loss) {
    @job.catalog.files.get(Int(file)) == loss.file and @files.get(file)?.faults == loss.faults
  }

  proved require if state is :lost(loss) { not copies.has_away_copy(loss.file, @job.catalog.away) }
  proved require if state is :in_vault {
    @files.get(file) is some(progress) and is_in_vault(@job, file, progress.faults)
  }

  claim identical(state_of(@files, file), old state)
  claim every other: FileId {
    other == file or identical(state_of(@files, other), state_of(old @files, other))
  }

  @files[file].state = state
  @open_requests -= 1
  for shot in replace(edit @files[file].awaited_by, []) {
    _ = @awaiting[shot].swap_remove(file)
    if @awaiting[shot].is_empty() {
      _ = @awaiting.swap_remove(shot)
      @settled.push_back(shot)
      @is_disk_busy = true
    }
  }
}
