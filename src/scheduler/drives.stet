// What each drive does next, and what follows from its reports.
part of scheduler

// Returns none if the drive has to wait for something to change.
pub fn Scheduler.next_order(edit self, drive: DriveId) -> Order? {
  // A drive reads in tape order. It turns back or swaps only when the disk has caught up.
  claim if result is some(:read(Read { location, .. })) {
    head = (old @dispatcher).head_of(drive)
    (old @dispatcher).is_next_on_tape(location, head)
      and (location.offset >= head or not @is_disk_busy)
      and @dispatcher.tape_in(drive) == location.tape
  }

  // A file is read onto the disk only if it has space there.
  claim if result is some(:read(read)) {
    @is_under_way(read) and if read.is_kept { @ledger.has_space_for(read.file) }
  }

  claim if result is some(:swap(swap)) { not @is_disk_busy and not @unloadable.has(swap.load) }

  // An away tape is never loaded.
  claim if result is some(:swap(swap)) { not @job.catalog.away.has(swap.load) }

  // A worn tape is never read while a duplicate on a sound tape could be.
  claim if result is some(:read(read)) and @wear.worn.has(read.location.tape) {
    has_only_worn_copies_left(@job, @files, read.file, @wear.worn, @unloadable)
  }

  // Nor is it read while a tape with at most half its failed reads could be.
  claim if result is some(:read(read)) and @wear.worn.has(read.location.tape) {
    every at: Location {
      if is_untried(@job, @files, read.file, at) and not @unloadable.has(at.tape) {
        2 * @wear.failures_on(at.tape) > @wear.failures_on(read.location.tape)
      }
    }
  }

  if @is_finished() { return :stop }

  // Chores free space for more shots, which may want this very tape. So until they're done, a drive
  // only reads onward.
  if @dispatcher.next_read(drive, may_rewind: not @is_disk_busy)
      is some(Request { file, location }) {
    read = Read { file, location, is_kept: @ledger.is_needed(file) }
    @files[file].state = :reading(read)
    return :read(read)
  }

  if @is_disk_busy { return none }
  swap = try @dispatcher.next_swap(drive, tape => @lineup.demand(tape))
  if swap.unload is some(tape) { @lineup.set_active(tape, false) }
  @tape_loads += 1
  :swap(swap)
}

pub fn Scheduler.unloaded(edit self, drive: DriveId) { @dispatcher.unloaded(drive) }

// A tape that won't load isn't tried again. Each of its copies fails when its turn comes.
pub fn Scheduler.load_failed(edit self, drive: DriveId, tape: TapeId, fault: Fault) {
  claim every other: TapeId {
    @unloadable.has(other) == (other == tape or (old @unloadable).has(other))
  }

  @unloadable[tape] = fault
  @lineup.set_active(tape, false)
  @lineup.demote(@job, tape, risk.unloadable)
  @requeue(@dispatcher.abandon_tape(drive, tape))
}

pub fn Scheduler.read_succeeded(edit self, read: Read) {
  require @is_under_way(read)

  @files[read.file].has_been_read = true
  if read.is_kept {
    @close_request(read.file, :staged)
  } else if @ledger.is_needed(read.file) {
    @try_next_copy(read.file)  // A shot that needs it was begun during the read.
  } else {
    @files[read.file].state = :on_tape
    @open_requests -= 1
  }
}

pub fn Scheduler.read_failed(edit self, read: Read, fault: Fault) {
  require @is_under_way(read)

  // It turns to another copy unless the file is in the vault or lost.
  claim state_of(@files, read.file) is :in_vault | :lost(_)
    or (state_of(@files, read.file) is :queued(next) and next != read.location)

  // Any other file is left as it was, or if it was queued on a worn tape, is queued again.
  claim every other: FileId {
    other == read.file or @is_same_or_requeued(other, state_of(old @files, other))
  }

  claim every file: FileId {
    every at: Location {
      if has_failed(@files, file, at) {
        has_failed(old @files, file, at)
          or @unloadable.has(at.tape)
          or (file == read.file and at == read.location)
      }
    }
  }

  // It counts once, against its own tape, and is a copy that hadn't failed before.
  claim has_failed(@files, read.file, read.location)
    and not has_failed(old @files, read.file, read.location)
  claim every tape: TapeId {
    added = if tape == read.location.tape { 1 } else { 0 }
    @wear.failures_on(tape) == (old @wear).failures_on(tape) + added
  }

  @files[read.file].fail_copy(read.location, fault)

  // If this raises the tape's level of wear, the files that are queued on it choose their copies
  // again.
  tape = read.location.tape
  var withdrawn = List<Request>()
  if @wear.count_failure(tape) {
    @lineup.demote(@job, tape, risk.worn(@wear.level_of(tape)))
    withdrawn = @dispatcher.withdraw(tape)
  }

  @try_next_copy(read.file)
  @requeue(withdrawn)
}

fn Scheduler.is_under_way(self, read: Read) -> Bool {
  @files.get(read.file) is some(progress)
    and progress.state is :reading(ordered)
    and ordered == read
}
