// The terms that the scheduler's claims are written in. None of this runs, and it's kept apart from
// the code so that one slip can't change both.
part of scheduler

spec fn state_of(files: Map<FileId, Progress>, file: FileId) -> FileState {
  files.get(file)?.state else :on_tape
}

spec fn has_failed(files: Map<FileId, Progress>, file: FileId, location: Location) -> Bool {
  files.get(file) is some(progress) and progress.faults.has(location)
}

spec fn copy_in_hand(state: FileState) -> Location? {
  match state {
    :queued(location) => location
    :reading(read) => read.location
    else => none
  }
}

spec fn is_untried(job: Job, files: Map<FileId, Progress>, file: FileId, at: Location) -> Bool {
  job.catalog.files.get(Int(file)) is some(listed)
    and listed.copies.has(at)
    and not job.catalog.away.has(at.tape)
    and not has_failed(files, file, at)
}

spec fn has_only_worn_copies_left(
  job: Job,
  files: Map<FileId, Progress>,
  file: FileId,
  worn: Map<TapeId, Size>,
  unloadable: Map<TapeId, Fault>,
) -> Bool {
  every at: Location {
    if is_untried(job, files, file, at) { worn.has(at.tape) or unloadable.has(at.tape) }
  }
}

spec fn is_least_worn(
  job: Job,
  files: Map<FileId, Progress>,
  request: Request,
  wear: Wear,
  unloadable: Map<TapeId, Fault>,
) -> Bool {
  every at: Location {
    if is_untried(job, files, request.file, at) and not unloadable.has(at.tape) {
      wear.level_of(request.location.tape) <= wear.level_of(at.tape)
    }
  }
}

spec fn is_in_vault(job: Job, file: FileId, faults: Faults) -> Bool {
  job.catalog.files.get(Int(file)) is some(listed)
    and copies.is_in_vault(listed, faults, job.catalog.away)
}

spec fn takes_space(state: FileState) -> Bool {
  state is :staged | :reading(Read { is_kept: true, .. })
}

spec fn keeps_all_on_disk(files: Map<FileId, Progress>, earlier: Map<FileId, Progress>) -> Bool {
  every file: FileId {
    if takes_space(state_of(earlier, file)) { takes_space(state_of(files, file)) }
  }
}

spec fn keeps_all_in_vault(files: Map<FileId, Progress>, earlier: Map<FileId, Progress>) -> Bool {
  every file: FileId {
    if state_of(earlier, file) is :in_vault { state_of(files, file) is :in_vault }
  }
}

// Only these requests' files have changed, and each is queued unless its tape won't load.
spec fn are_requeued(
  files: Map<FileId, Progress>,
  earlier: Map<FileId, Progress>,
  requests: [Request],
  unloadable: Map<TapeId, Fault>,
) -> Bool {
  every file: FileId {
    identical(state_of(files, file), state_of(earlier, file))
      or (state_of(earlier, file) is :queued(location)
        and requests.has(Request { file, location })
        and (state_of(files, file) is :queued(_) or unloadable.has(location.tape)))
  }
}

spec fn is_settled(state: FileState) -> Bool { state is :staged | :in_vault | :lost(_) }

spec fn is_ready_to_end(ledger: Ledger, files: Map<FileId, Progress>, shot: ShotId) -> Bool {
  ledger.begun.get(shot) is some(needed)
    and every file in needed { is_settled(state_of(files, file)) }
}

// Whether the shot is in none of the queues that a begun shot goes through.
spec fn Scheduler.is_unqueued(self, shot: ShotId) -> Bool {
  not @awaiting.has(shot) and @handing_off != shot and every other in @settled { other != shot }
}

spec fn is_spare(ledger: Ledger, files: Map<FileId, Progress>, file: FileId) -> Bool {
  state_of(files, file) is :staged and not ledger.is_needed(file)
}

spec fn Scheduler.is_same_or_requeued(self, file: FileId, earlier: FileState) -> Bool {
  state = state_of(@files, file)
  identical(state, earlier)
    or (earlier is :queued(at) and @wear.worn.has(at.tape) and state is :queued(_))
}

// Whether the request has left its tape's queue, and its file hasn't chosen a copy since.
spec fn Scheduler.is_withdrawn(self, request: Request) -> Bool {
  state_of(@files, request.file) is :queued(location)
    and location == request.location
    and not @dispatcher.is_queued(request)
}

// Whether the file isn't settled, and no drive is going to read it.
spec fn Scheduler.lacks_a_copy(self, file: FileId) -> Bool {
  match state_of(@files, file) {
    :on_tape | :reading(_) => true
    :queued(location) => not @dispatcher.is_queued(Request { file, location })
    :staged | :in_vault | :lost(_) => false
  }
}
