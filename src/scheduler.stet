// All the state of a recall, and every decision about it. The worker's tasks ask it what to do next
// and tell it what happened. It never waits, and touches no tape or disk itself.
//
// A task that's told to wait has changed nothing by asking, so it needn't wake the others.
import sorted { SortedMap }
import ./catalog { FileId, Location, TapeId }
import ./copies { Fault, Faults, Loss }
import ./dispatcher { Dispatcher, DriveId, Request, Swap }
import ./job { Job, ShotId }
import ./ledger { Ledger }
import ./lineup { Lineup }
import ./report { Blocker, Outcome, Totals, VaultFile }
import ./wear { Wear, WornAfter }

// Work for a drive. A file that no begun shot needs has no space, so it's read without being kept,
// just to learn whether it's lost or in the vault.
pub type Order = swap(Swap) | read(Read) | stop
pub data Read { file: FileId, location: Location, is_kept: Bool }

// Work on the staging disk. `caught_up` says that it has just run out, so drives may now swap.
pub type Chore = hand_off(ShotId) | remove(List<FileId>) | caught_up | stop

type FileState = on_tape | queued(Location) | reading(Read) | staged | in_vault | lost(Box<Loss>)

type Progress {
  state: FileState = :on_tape,
  faults: Faults = Map(),
  has_been_read: Bool = false,
  turns_left: Size = 0,           // how many shots in the lineup need it
  awaited_by: List<ShotId> = [],  // the begun shots that are waiting for it
}

fn Progress.spare_key(self, file: FileId) -> (Size, FileId) { (@turns_left, file) }

fn Progress.fail_copy(edit self, location: Location, fault: Fault) {
  @faults[location] = fault
  @state = :on_tape
}

pub type Scheduler {
  job: Frozen<Job>,
  ledger: Ledger,
  lineup: Lineup,
  dispatcher: Dispatcher,
  wear: Wear,
  files: Map<FileId, Progress>,
  open_requests: Size = 0,  // how many files are :queued or :reading
  unloadable: Map<TapeId, Fault> = Map(),
  awaiting: Map<ShotId, Set<FileId>> = Map(),  // the files that each begun shot is waiting for
  settled: Deque<ShotId> = Deque(),            // begun shots that are waiting for no file
  handing_off: ShotId? = none,
  // The staged files that no begun shot needs, by `turns_left`. Keeping them saves swaps.
  spare: SortedMap<(Size, FileId), ()> = SortedMap.new(),
  is_disk_busy: Bool = true,  // whether a chore may be under way or due
  delivered: Set<ShotId> = Set(),
  tape_loads: Size = 0,
}
  // A file has its full size reserved from when it starts to be read onto the disk until it leaves.
  claim every file: FileId {
    if takes_space(state_of(@files, file)) { @ledger.has_space_for(file) }
  }

  claim @ledger.sizes.items == @job.catalog.files.map(file => file.size)

  // A shot is begun with all the files on its list.
  claim every shot, files in @ledger.begun {
    @job.shots.get(Int(shot)) is some(listed)
      and listed.files == files
      and listed.uncataloged.is_empty()
  }

  // It's waiting until each of them is staged, in the vault or lost, and then it's settled, once.
  claim every shot, missing in @awaiting {
    @ledger.begun.get(shot) is some(files)
      and every file in files { missing.has(file) or is_settled(state_of(@files, file)) }
  }

  claim every shot in @settled {
    is_ready_to_end(@ledger, @files, shot) and not @awaiting.has(shot)
  }

  claim every i, shot in @settled {
    every j, other in @settled { i == j or shot != other }
  }

  claim if @handing_off is some(shot) {
    is_ready_to_end(@ledger, @files, shot)
      and not @awaiting.has(shot)
      and every other in @settled { other != shot }
  }

  // A file is queued at one copy at most, and a tape that won't load has no queue.
  claim every request: Request {
    if @dispatcher.is_queued(request) {
      state_of(@files, request.file) is :queued(location) and location == request.location
    }
  }

  claim every tape, _ in @unloadable { not @dispatcher.wants(tape) }

  // A spare file is staged, and no begun shot needs it.
  claim @spare.is_valid()
  claim every entry in @spare.entries() { is_staged_for(@files, entry.key.1, entry.key.0) }
  claim every entry in @spare.entries() { not @ledger.is_needed(entry.key.1) }

  // A file is lost only after every cataloged copy has failed.
  claim every file, progress in @files {
    if progress.state is :lost(loss) {
      @job.catalog.files.get(Int(file)) == loss.file and loss.faults == progress.faults
    }
  }

  // No read is queued for an away tape, and none of its copies fails.
  claim every tape in @job.catalog.away { not @dispatcher.wants(tape) }
  claim every _, progress in @files {
    if progress.state is :reading(read) { not @job.catalog.away.has(read.location.tape) }
  }

  claim every file: FileId {
    every at: Location {
      if has_failed(@files, file, at) { not @job.catalog.away.has(at.tape) }
    }
  }

  // A file with an away copy is never lost, and is in the vault only once its others have failed.
  claim every _, progress in @files {
    if progress.state is :lost(loss) { not copies.has_away_copy(loss.file, @job.catalog.away) }
  }

  claim every file, progress in @files {
    if progress.state is :in_vault { is_in_vault(@job, file, progress.faults) }
  }

  // A copy that's queued or being read is cataloged, on site and hasn't failed, so none fails
  // twice.
  claim every file: FileId {
    if copy_in_hand(state_of(@files, file)) is some(at) { is_untried(@job, @files, file, at) }
  }

  // A read is queued for a worn tape only if no tape that could supply its file is less worn.
  claim every request: Request {
    if @dispatcher.is_queued(request) { is_least_worn(@job, @files, request, @wear, @unloadable) }
  }

  claim every method { keeps_all_faults(@files, old @files) }
  claim every method { identical(@job, old @job) }

  // Only a failed read wears a tape.
  claim every method except [read_failed] { identical(@wear, old @wear) }
  claim every method { @wear.limit == old @wear.limit }

  // A copy fails only when a drive says so, of that copy or of its tape.
  claim every method except [read_failed] {
    every file: FileId {
      every at: Location {
        if has_failed(@files, file, at) {
          has_failed(old @files, file, at) or @unloadable.has(at.tape)
        }
      }
    }
  }

  claim every method except [load_failed] { identical(@unloadable, old @unloadable) }

  // A shot counts as delivered only once it has been handed off.
  claim every method except [handed_off] { identical(@delivered, old @delivered) }

  // The drives can't reserve or free space, so none changes hands while a chore is under way.
  claim every pub method except [next_chore] { identical(@ledger, old @ledger) }
  claim every method { @ledger.capacity == old @ledger.capacity }

  // A file leaves the disk only by a chore, or when its read fails.
  claim every pub method except [next_chore, read_failed] { keeps_all_on_disk(@files, old @files) }

spec fn state_of(files: Map<FileId, Progress>, file: FileId) -> FileState {
  files.get(file)?.state else :on_tape
}

spec fn has_failed(files: Map<FileId, Progress>, file: FileId, location: Location) -> Bool {
  files.get(file) is some(progress) and progress.faults.has(location)
}

spec fn keeps_all_faults(files: Map<FileId, Progress>, earlier: Map<FileId, Progress>) -> Bool {
  every file: FileId {
    every at: Location {
      if has_failed(earlier, file, at) { has_failed(files, file, at) }
    }
  }
}

spec fn copy_in_hand(state: FileState) -> Location? {
  match state {
    :queued(location) => location
    :reading(read) => read.location
    else => none
  }
}

spec fn is_untried(job: Job, files: Map<FileId, Progress>, file: FileId, at: Location) -> Bool {
  job.catalog.files.get(Int(file)) is some(listed)
    and listed.copies.has(at)
    and not job.catalog.away.has(at.tape)
    and not has_failed(files, file, at)
}

spec fn has_only_worn_copies_left(
  job: Job,
  files: Map<FileId, Progress>,
  file: FileId,
  worn: Map<TapeId, Size>,
  unloadable: Map<TapeId, Fault>,
) -> Bool {
  every at: Location {
    if is_untried(job, files, file, at) { worn.has(at.tape) or unloadable.has(at.tape) }
  }
}

spec fn is_least_worn(
  job: Job,
  files: Map<FileId, Progress>,
  request: Request,
  wear: Wear,
  unloadable: Map<TapeId, Fault>,
) -> Bool {
  every at: Location {
    if is_untried(job, files, request.file, at) and not unloadable.has(at.tape) {
      wear.level_of(request.location.tape) <= wear.level_of(at.tape)
    }
  }
}

spec fn is_in_vault(job: Job, file: FileId, faults: Faults) -> Bool {
  job.catalog.files.get(Int(file)) is some(listed)
    and copies.is_in_vault(listed, faults, job.catalog.away)
}

spec fn takes_space(state: FileState) -> Bool {
  state is :staged | :reading(Read { is_kept: true, .. })
}

spec fn keeps_all_on_disk(files: Map<FileId, Progress>, earlier: Map<FileId, Progress>) -> Bool {
  every file: FileId {
    if takes_space(state_of(earlier, file)) { takes_space(state_of(files, file)) }
  }
}

spec fn keeps_all_in_vault(files: Map<FileId, Progress>, earlier: Map<FileId, Progress>) -> Bool {
  every file: FileId {
    if state_of(earlier, file) is :in_vault { state_of(files, file) is :in_vault }
  }
}

// Only these requests' files have changed, and each is queued unless its tape won't load.
spec fn are_requeued(
  files: Map<FileId, Progress>,
  earlier: Map<FileId, Progress>,
  requests: [Request],
  unloadable: Map<TapeId, Fault>,
) -> Bool {
  every file: FileId {
    identical(state_of(files, file), state_of(earlier, file))
      or (state_of(earlier, file) is :queued(location)
        and requests.has(Request { file, location })
        and (state_of(files, file) is :queued(_) or unloadable.has(location.tape)))
  }
}

spec fn is_settled(state: FileState) -> Bool { state is :staged | :in_vault | :lost(_) }

spec fn is_ready_to_end(ledger: Ledger, files: Map<FileId, Progress>, shot: ShotId) -> Bool {
  ledger.begun.get(shot) is some(needed)
    and every file in needed { is_settled(state_of(files, file)) }
}

// Whether the shot is in none of the queues that a begun shot goes through.
spec fn Scheduler.is_unqueued(self, shot: ShotId) -> Bool {
  not @awaiting.has(shot) and @handing_off != shot and every other in @settled { other != shot }
}

spec fn is_staged_for(files: Map<FileId, Progress>, file: FileId, turns: Size) -> Bool {
  files.get(file) is some(progress) and progress.state is :staged and progress.turns_left == turns
}

spec fn Scheduler.is_spare(self, file: FileId) -> Bool {
  state_of(@files, file) is :staged and not @ledger.is_needed(file)
}

spec fn Scheduler.is_same_or_requeued(self, file: FileId, earlier: FileState) -> Bool {
  state = state_of(@files, file)
  identical(state, earlier)
    or (earlier is :queued(at) and @wear.worn.has(at.tape) and state is :queued(_))
}

// Whether the request has left its tape's queue, and its file hasn't chosen a copy since.
spec fn Scheduler.is_withdrawn(self, request: Request) -> Bool {
  state_of(@files, request.file) is :queued(location)
    and location == request.location
    and not @dispatcher.is_queued(request)
}

// Whether the file isn't settled, and no drive is going to read it.
spec fn Scheduler.lacks_a_copy(self, file: FileId) -> Bool {
  match state_of(@files, file) {
    :on_tape | :reading(_) => true
    :queued(location) => not @dispatcher.is_queued(Request { file, location })
    :staged | :in_vault | :lost(_) => false
  }
}

pub fn Scheduler.new(
  take job: Frozen<Job>,
  shots: [ShotId],
  space: Size,
  drives: Size,
  worn_after: WornAfter?,
) -> Scheduler {
  claim result.ledger.capacity == space
  claim result.wear.limit == worn_after
  claim every tape: TapeId { result.wear.failures_on(tape) == 0 }

  var files = Map<FileId, Progress>()
  for shot in shots {
    for file in job.shots[shot].files { files.get_or_insert(file, Progress {}).turns_left += 1 }
  }

  ledger = Ledger(space, SideTable.filled_by(job.catalog.files, file => file.size))
  lineup = Lineup(job, shots)
  Scheduler { ledger, lineup, dispatcher: Dispatcher(drives), wear: Wear(worn_after), files, job }
}

// Whether any file is needed by several of the shots that haven't had their turn.
pub fn Scheduler.has_shared_files(self) -> Bool {
  @files.any((_, progress) => progress.turns_left > 1)
}

// Keeps together the shots that share files. This has to come before the first chore.
pub fn Scheduler.group_by_artwork(edit self) { @lineup.group_by_artwork(@job) }

// Has a file read just to learn whether it's lost or in the vault, for a shot that isn't being
// restored.
pub fn Scheduler.verify(edit self, file: FileId) {
  if not @files.has(file) { @files[file] = Progress {} }
  @request(file)
}

// Returns none if the drive has to wait for something to change.
pub fn Scheduler.next_order(edit self, drive: DriveId) -> Order? {
  // A drive reads in tape order. It turns back or swaps only when the disk has caught up.
  claim if result is some(:read(Read { location, .. })) {
    head = (old @dispatcher).head_of(drive)
    (old @dispatcher).is_next_on_tape(location, head)
      and (location.offset >= head or not @is_disk_busy)
      and @dispatcher.tape_in(drive) == location.tape
  }

  // A file is read onto the disk only if it has space there.
  claim if result is some(:read(read)) {
    @is_under_way(read) and if read.is_kept { @ledger.has_space_for(read.file) }
  }

  claim if result is some(:swap(swap)) { not @is_disk_busy and not @unloadable.has(swap.load) }

  // An away tape is never loaded.
  claim if result is some(:swap(swap)) { not @job.catalog.away.has(swap.load) }

  // A worn tape is never read while a duplicate on a sound tape could be.
  claim if result is some(:read(read)) and @wear.worn.has(read.location.tape) {
    has_only_worn_copies_left(@job, @files, read.file, @wear.worn, @unloadable)
  }

  // Nor is it read while a tape with at most half its failed reads could be.
  claim if result is some(:read(read)) and @wear.worn.has(read.location.tape) {
    every at: Location {
      if is_untried(@job, @files, read.file, at) and not @unloadable.has(at.tape) {
        2 * @wear.failures_on(at.tape) > @wear.failures_on(read.location.tape)
      }
    }
  }

  if @is_finished() { return :stop }

  // Chores free space for more shots, which may want this very tape. So until they're done, a drive
  // only reads onward.
  if @dispatcher.next_read(drive, may_rewind: not @is_disk_busy)
      is some(Request { file, location }) {
    read = Read { file, location, is_kept: @ledger.is_needed(file) }
    @files[file].state = :reading(read)
    return :read(read)
  }

  if @is_disk_busy { return none }
  swap = try @dispatcher.next_swap(drive, tape => @lineup.demand(tape))
  if swap.unload is some(tape) { @lineup.set_active(tape, false) }
  @tape_loads += 1
  :swap(swap)
}

pub fn Scheduler.unloaded(edit self, drive: DriveId) { @dispatcher.unloaded(drive) }

// A tape that won't load isn't tried again. Each of its copies fails when its turn comes.
pub fn Scheduler.load_failed(edit self, drive: DriveId, tape: TapeId, fault: Fault) {
  claim every other: TapeId {
    @unloadable.has(other) == (other == tape or (old @unloadable).has(other))
  }

  @unloadable[tape] = fault
  @lineup.set_active(tape, false)
  @lineup.avoid(@job, tape)
  @requeue(@dispatcher.abandon_tape(drive, tape))
}

pub fn Scheduler.read_succeeded(edit self, read: Read) {
  require @is_under_way(read)

  @files[read.file].has_been_read = true
  if read.is_kept {
    @close_request(read.file, :staged)
  } else if @ledger.is_needed(read.file) {
    @try_next_copy(read.file)  // A shot that needs it was begun during the read.
  } else {
    @files[read.file].state = :on_tape
    @open_requests -= 1
  }
}

pub fn Scheduler.read_failed(edit self, read: Read, fault: Fault) {
  require @is_under_way(read)

  // It turns to another copy unless the file is in the vault or lost.
  claim state_of(@files, read.file) is :in_vault | :lost(_)
    or (state_of(@files, read.file) is :queued(next) and next != read.location)

  // Any other file is left as it was, or if it was queued on a worn tape, is queued again.
  claim every other: FileId {
    other == read.file or @is_same_or_requeued(other, state_of(old @files, other))
  }

  claim every file: FileId {
    every at: Location {
      if has_failed(@files, file, at) {
        has_failed(old @files, file, at)
          or @unloadable.has(at.tape)
          or (file == read.file and at == read.location)
      }
    }
  }

  // It counts once, against its own tape, and is a copy that hadn't failed before.
  claim has_failed(@files, read.file, read.location)
    and not has_failed(old @files, read.file, read.location)
  claim every tape: TapeId {
    added = if tape == read.location.tape { 1 } else { 0 }
    @wear.failures_on(tape) == (old @wear).failures_on(tape) + added
  }

  @files[read.file].fail_copy(read.location, fault)

  // If this raises the tape's level of wear, the files that are queued on it choose their copies
  // again.
  tape = read.location.tape
  var withdrawn = List<Request>()
  if @wear.count_failure(tape) {
    @lineup.set_aside(@job, tape, @wear.level_of(tape))
    withdrawn = @dispatcher.withdraw(tape)
  }

  @try_next_copy(read.file)
  @requeue(withdrawn)
}

// Returns none if there's nothing to do until something changes. The caller has to finish each
// chore before it asks again, since that's what frees the chore's space for other shots.
pub fn Scheduler.next_chore(edit self) -> Chore? {
  require if @handing_off is some(shot) { @delivered.has(shot) }
  claim if result is some(:hand_off(shot)) {
    @handing_off == shot and every file in @ledger.begun[shot] { state_of(@files, file) is :staged }
  }

  // No file is removed that a begun shot needs, and their space hasn't gone to another shot yet.
  claim if result is some(:remove(removed)) {
    every _, files in @ledger.begun {
      every file in removed { not files.has(file) }
    }
  }

  claim if result is some(:remove(removed)) {
    @ledger.reserved + removed.sum(file => @ledger.sizes.get(file) else 0) <= @ledger.capacity
  }

  // No file is left on the disk unaccounted for.
  claim every file: FileId {
    if takes_space(state_of(old @files, file)) and not takes_space(state_of(@files, file)) {
      result is some(:remove(removed)) and removed.has(file)
    }
  }

  claim never uses Ledger.end except [Scheduler.end]

  if @handing_off.take() is some(shot) { @end(shot) }
  while @is_disk_busy {
    if @spare.first()?.key is some((0, file)) { return @evict([file]) }
    if @lineup.first() is some(shot) and @try_turn(shot) { continue }
    match @settled.pop_front() {
      some(shot) if @is_whole(shot) => {
        @handing_off = shot
        return :hand_off(shot)
      }
      some(shot) => @end(shot)
      none => {
        if @spares_in_the_way() is some(files) { return @evict(files) }
        @is_disk_busy = false
        return :caught_up
      }
    }
  }

  if @is_finished() { :stop } else { none }
}

pub fn Scheduler.handed_off(edit self, shot: ShotId) {
  require @handing_off == shot
  claim every other: ShotId {
    @delivered.has(other) == (other == shot or (old @delivered).has(other))
  }

  _ = @delivered.add(shot)
}

pub fn Scheduler.outcome(self, shot: ShotId) -> Outcome {
  claim result.is_delivered() == @delivered.has(shot)

  if @delivered.has(shot) { return :delivered }
  blockers = @blockers(shot)
  if blockers.is_empty() { return :unfinished }
  if blockers.all(blocker => blocker is :in_vault(_)) { return :waiting(@vault_files(shot)) }
  :blocked(blockers)
}

// In the catalog's order.
pub fn Scheduler.worn_tapes(self) -> List<TapeId> {
  claim result.is_sorted()
  claim every tape: TapeId {
    result.has(tape) == (@wear.limit is some(limit) and @wear.failures_on(tape) >= limit)
  }

  @wear.worn.keys().sorted()
}

pub fn Scheduler.totals(self) -> Totals {
  failed_copies = @files.map((_, progress) => progress.faults.size).sum()
  Totals { tape_loads: @tape_loads, failed_copies }
}

// All that's known to block this shot so far, even if it's not one of those being restored.
pub fn Scheduler.blockers(self, shot: ShotId) -> List<Blocker> {
  claim if result.is_empty() {
    @job.shots[shot].uncataloged.is_empty()
      and every file in @job.shots[shot].files { state_of(@files, file) is not :in_vault }
  }

  var blockers = @job.shots[shot].uncataloged.map(path => Blocker.uncataloged(path))
  var bytes = i128(0)
  for file in @job.shots[shot].files {
    bytes += @job.catalog.files[file].size
    if @files.get(file) is some(progress) and progress.state is :lost(loss) {
      blockers.push(:lost(loss))
    }
  }

  blockers += @vault_files(shot).map(file => Blocker.in_vault(file))
  if bytes > @ledger.capacity { blockers.push(:too_large(bytes)) }
  blockers
}

fn Scheduler.vault_files(self, shot: ShotId) -> List<VaultFile> {
  claim if any file in @job.shots[shot].files { state_of(@files, file) is :in_vault } {
    not result.is_empty()
  }

  @job.shots[shot].files.filter_map(file => {
    progress = try @files.get(file)
    if progress.state is :in_vault { VaultFile { file, faults: progress.faults } } else { none }
  })
}

fn Scheduler.is_finished(self) -> Bool {
  not @is_disk_busy
    and @open_requests == 0
    and @lineup.first() is none
    and not @ledger.has_begun_shots()
}

fn Scheduler.is_under_way(self, read: Read) -> Bool {
  @files.get(read.file) is some(progress)
    and progress.state is :reading(ordered)
    and ordered == read
}

fn Scheduler.is_whole(self, shot: ShotId) -> Bool {
  @job.shots[shot].files.all(file => @files[file].state is :staged)
}

// Gives a shot its turn, or returns false if it has to wait for space. A shot that's known to be
// blocked, or to need a file in the vault, takes no space. Its files are only read to find out what
// else it lacks.
fn Scheduler.try_turn(edit self, shot: ShotId) -> Bool {
  claim keeps_all_on_disk(@files, old @files)

  // A shot with a file in the vault never holds up the lineup, and reserves nothing.
  claim if any file in @job.shots[shot].files { state_of(old @files, file) is :in_vault } {
    result and identical(@ledger, old @ledger)
  }

  files = copy @job.shots[shot].files
  @find_vault_files(files)
  spec known = @files
  is_blocked = not @blockers(shot).is_empty()
  if not is_blocked and not @ledger.try_begin(shot, files) { return false }

  @lineup.take_turn(@job, shot)
  for at, file in files {
    invariant @spare.is_valid()
    invariant every entry in @spare.entries() { is_staged_for(@files, entry.key.1, entry.key.0) }
    invariant every entry in @spare.entries() {
      files[at..].has(entry.key.1) or not @ledger.is_needed(entry.key.1)
    }

    invariant every id: FileId { identical(state_of(@files, id), state_of(known, id)) }

    edit progress = @files[file]
    was_spare = @spare.remove(progress.spare_key(file)) is not none
    progress.turns_left -= 1
    if was_spare and not @ledger.is_needed(file) { _ = @spare.put(progress.spare_key(file), ()) }
  }

  if is_blocked {
    for file in files.filter(each => not @files[each].has_been_read) {
      invariant keeps_all_on_disk(@files, old @files)

      @request(file)
    }
  } else {
    @gather(shot, files.filter(file => @files[file].state is not :staged))
  }

  true
}

// Records the files that can be told to be in the vault without trying a tape.
fn Scheduler.find_vault_files(edit self, files: [FileId]) {
  claim keeps_all_on_disk(@files, old @files)
  claim keeps_all_in_vault(@files, old @files)

  for file in files {
    if @needs_away_tape(file) { @request(file) }
  }
}

fn Scheduler.needs_away_tape(self, file: FileId) -> Bool {
  locations = @job.catalog.files[file].copies
  locations.any(at => @job.catalog.away.has(at.tape))
    and locations.all(at => @job.catalog.away.has(at.tape) or @unloadable.has(at.tape))
}

fn Scheduler.gather(edit self, shot: ShotId, missing: [FileId]) {
  proved require @is_unqueued(shot)
  proved require @ledger.begun.get(shot) is some(files)
    and every file in files { missing.has(file) or is_settled(state_of(@files, file)) }

  claim keeps_all_on_disk(@files, old @files)

  if missing.is_empty() { return @settled.push_back(shot) }
  @awaiting[shot] = Set.of(missing)
  for file in missing {
    invariant keeps_all_on_disk(@files, old @files)

    @files[file].awaited_by.push(shot)
    @request(file)
  }
}

fn Scheduler.request(edit self, file: FileId) {
  claim keeps_all_on_disk(@files, old @files)

  if @files[file].state is not :on_tape { return }
  @open_requests += 1
  @try_next_copy(file)
}

// Has each of these files choose a copy again.
fn Scheduler.requeue(edit self, requests: [Request]) {
  proved require every request in requests { @is_withdrawn(request) }
  proved require every i, request in requests { not requests[..i].has(request) }
  claim are_requeued(@files, old @files, requests, @unloadable)

  for at, request in requests {
    invariant are_requeued(@files, old @files, requests, @unloadable)
    invariant every left in requests[at..] { @is_withdrawn(left) }

    @try_next_copy(request.file)
  }
}

fn Scheduler.try_next_copy(edit self, file: FileId) {
  proved require @lacks_a_copy(file)
  claim state_of(@files, file) is :in_vault | :lost(_)
    or (state_of(@files, file) is :queued(next) and not has_failed(old @files, file, next))
  claim every other: FileId {
    other == file or identical(state_of(@files, other), state_of(old @files, other))
  }

  claim every request: Request {
    if @dispatcher.is_queued(request) {
      request.file == file or (old @dispatcher).is_queued(request)
    }
  }

  // A file that's taken off a worn tape's queue is never given up for that.
  claim if state_of(old @files, file) is :queued(at) and not @unloadable.has(at.tape) {
    state_of(@files, file) is :queued(_)
  }

  loop {
    invariant every at: Location {
      if has_failed(old @files, file, at) { has_failed(@files, file, at) }
    }

    listed = @job.catalog.files[file]
    verdict = copies.choose(
      listed,
      @files[file].faults,
      @job.catalog.away,
      at => if @unloadable.has(at.tape) { Int.max_value() } else { @wear.level_of(at.tape) },
      at => @cost_of(at.tape),
    )

    match verdict {
      :in_vault => return @close_request(file, :in_vault)
      :lost(loss) => return @close_request(file, :lost(Box.of(loss)))
      :try_copy(location) if @unloadable.get(location.tape) is some(fault) =>
        @files[file].fail_copy(location, fault)
      :try_copy(location) => {
        @files[file].state = :queued(location)
        @dispatcher.add(Request { file, location })
        return @lineup.set_active(location.tape, true)
      }
    }
  }
}

// Any tape that needs no further swap is cheaper than any that does. Only worn tapes can have the
// same rank, and then the one that's in a drive keeps its files.
fn Scheduler.cost_of(self, tape: TapeId) -> (Bool, Size, Bool) {
  (not @dispatcher.is_active(tape), @lineup.rank(tape), not @dispatcher.is_in_a_drive(tape))
}

fn Scheduler.close_request(edit self, file: FileId, take state: FileState) {
  proved require @lacks_a_copy(file) and is_settled(state)
  proved require if state is :staged { @ledger.has_space_for(file) }
  proved require if state is :lost(loss) {
    @job.catalog.files.get(Int(file)) == loss.file and @files.get(file)?.faults == loss.faults
  }

  proved require if state is :lost(loss) { not copies.has_away_copy(loss.file, @job.catalog.away) }
  proved require if state is :in_vault {
    @files.get(file) is some(progress) and is_in_vault(@job, file, progress.faults)
  }

  claim identical(state_of(@files, file), old state)
  claim every other: FileId {
    other == file or identical(state_of(@files, other), state_of(old @files, other))
  }

  @files[file].state = state
  @open_requests -= 1
  for shot in replace(edit @files[file].awaited_by, []) {
    _ = @awaiting[shot].swap_remove(file)
    if @awaiting[shot].is_empty() {
      _ = @awaiting.swap_remove(shot)
      @settled.push_back(shot)
      @is_disk_busy = true
    }
  }
}

// Ends a shot that's delivered or given up.
fn Scheduler.end(edit self, shot: ShotId) {
  proved require @is_unqueued(shot) and is_ready_to_end(@ledger, @files, shot)

  // A shot is given up only if one of its files is in the vault or lost.
  proved require @delivered.has(shot)
    or any file in @ledger.begun[shot] { state_of(@files, file) is :in_vault | :lost(_) }

  @ledger.end(shot)
  for file in @job.shots[shot].files {
    if @ledger.is_needed(file) { continue }
    if @files[file].state is :staged {
      _ = @spare.put(@files[file].spare_key(file), ())
    } else {
      @ledger.release(file)
    }
  }
}

// The least wanted spare files whose space would let the next shot begin, if there are enough.
fn Scheduler.spares_in_the_way(self) -> List<FileId>? {
  claim if result is some(chosen) {
    every file in chosen { @is_spare(file) }
  }

  files = @job.shots[try @lineup.first()].files
  its_own = Set.of(files)
  var shortfall = @ledger.shortfall(files), chosen = List<FileId>()
  for entry in @spare.iter() {
    (_, file) = entry.key
    if its_own.has(file) { continue }
    chosen.push(file)
    shortfall -= @job.catalog.files[file].size
    if shortfall <= 0 { return chosen }
  }

  none
}

fn Scheduler.evict(edit self, files: [FileId]) -> Chore {
  proved require every file in files { @is_spare(file) }
  claim result is :remove(removed) and removed == files
  claim every file in files { not @ledger.is_needed(file) }
  claim @ledger.reserved + files.sum(file => @ledger.sizes.get(file) else 0) == old @ledger.reserved
  claim every other: FileId {
    files.has(other) or identical(state_of(@files, other), state_of(old @files, other))
  }

  for at, file in files {
    invariant @ledger.reserved + files[..at].sum(each => @ledger.sizes.get(each) else 0)
      == old @ledger.reserved
    invariant every each in files {
      state_of(@files, each) is :staged | :on_tape and not @ledger.is_needed(each)
    }

    @ledger.release(file)
    _ = @spare.remove(@files[file].spare_key(file))
    @files[file].state = :on_tape
  }

  :remove(files)
}
