// All the state of a recall, and every decision about it. The worker's tasks ask it what to do next
// and tell it what happened. It never waits, and touches no tape or disk itself.
//
// A task that's told to wait has changed nothing by asking, so it needn't wake the others.
//
// This file has the state and the rules that it always keeps. The decisions are in scheduler/.
part scheduler/turns, scheduler/requests, scheduler/drives, scheduler/chores, scheduler/outcomes
part scheduler/terms

import ./catalog { FileId, Location, TapeId }
import ./copies { Fault, Faults, Loss }
import ./dispatcher { Dispatcher, DriveId, Request, Swap }
import ./job { Job, ShotId }
import ./ledger { Ledger }
import ./lineup { Lineup, ShotOrder }
import ./report { Blocker, Outcome, Totals, VaultFile }
import ./risk { Risk }
import ./setup { Setup }
import ./spares { Spares }
import ./wear { Wear }

// Work for a drive. A file that no begun shot needs has no space, so it's read without being kept,
// just to learn whether it's lost or in the vault.
pub type Order = swap(Swap) | read(Read) | stop
pub data Read { file: FileId, location: Location, is_kept: Bool }

// Work on the staging disk. `caught_up` says that it has just run out, so drives may now swap.
pub type Chore = hand_off(ShotId) | remove(List<FileId>) | caught_up | stop

type FileState = on_tape | queued(Location) | reading(Read) | staged | in_vault | lost(Box<Loss>)

type Progress {
  state: FileState = :on_tape,
  faults: Faults = Map(),
  has_been_read: Bool = false,
  awaited_by: List<ShotId> = [],  // the begun shots that are waiting for it
}

fn Progress.fail_copy(edit self, location: Location, fault: Fault) {
  @faults[location] = fault
  @state = :on_tape
}

pub type Scheduler {
  job: Frozen<Job>,
  ledger: Ledger,
  lineup: Lineup,
  dispatcher: Dispatcher,
  wear: Wear,
  spares: Spares,
  files: Map<FileId, Progress>,
  open_requests: Size = 0,  // how many files are :queued or :reading
  unloadable: Map<TapeId, Fault> = Map(),
  awaiting: Map<ShotId, Set<FileId>> = Map(),  // the files that each begun shot is waiting for
  settled: Deque<ShotId> = Deque(),            // begun shots that are waiting for no file
  handing_off: ShotId? = none,
  is_disk_busy: Bool = true,  // whether a chore may be under way or due
  delivered: Set<ShotId> = Set(),
  tape_loads: Size = 0,
}
  // A file has its full size reserved from when it starts to be read onto the disk until it leaves.
  claim every file: FileId {
    if takes_space(state_of(@files, file)) { @ledger.has_space_for(file) }
  }

  claim @ledger.sizes.items == @job.catalog.files.map(file => file.size)

  // A shot is begun with all the files on its list.
  claim every shot, files in @ledger.begun {
    @job.shots.get(Int(shot)) is some(listed)
      and listed.files == files
      and listed.uncataloged.is_empty()
  }

  // It's waiting until each of them is staged, in the vault or lost, and then it's settled, once.
  claim every shot, missing in @awaiting {
    @ledger.begun.get(shot) is some(files)
      and every file in files { missing.has(file) or is_settled(state_of(@files, file)) }
  }

  claim every shot in @settled {
    is_ready_to_end(@ledger, @files, shot) and not @awaiting.has(shot)
  }

  claim every i, shot in @settled {
    every j, other in @settled { i == j or shot != other }
  }

  claim if @handing_off is some(shot) {
    is_ready_to_end(@ledger, @files, shot)
      and not @awaiting.has(shot)
      and every other in @settled { other != shot }
  }

  // A file is queued at one copy at most, and a tape that won't load has no queue.
  claim every request: Request {
    if @dispatcher.is_queued(request) {
      state_of(@files, request.file) is :queued(location) and location == request.location
    }
  }

  claim every tape, _ in @unloadable { not @dispatcher.wants(tape) }

  // A spare file is staged, and no begun shot needs it.
  claim every file: FileId {
    if @spares.has(file) { is_spare(@ledger, @files, file) }
  }

  // A file is lost only after every cataloged copy has failed.
  claim every file, progress in @files {
    if progress.state is :lost(loss) {
      @job.catalog.files.get(Int(file)) == loss.file and loss.faults == progress.faults
    }
  }

  // No read is queued for an away tape, and none of its copies fails.
  claim every tape in @job.catalog.away { not @dispatcher.wants(tape) }
  claim every _, progress in @files {
    if progress.state is :reading(read) { not @job.catalog.away.has(read.location.tape) }
  }

  claim every file: FileId {
    every at: Location {
      if has_failed(@files, file, at) { not @job.catalog.away.has(at.tape) }
    }
  }

  // A file with an away copy is never lost, and is in the vault only once its others have failed.
  claim every _, progress in @files {
    if progress.state is :lost(loss) { not copies.has_away_copy(loss.file, @job.catalog.away) }
  }

  claim every file, progress in @files {
    if progress.state is :in_vault { is_in_vault(@job, file, progress.faults) }
  }

  // A copy that's queued or being read is cataloged, on site and hasn't failed, so none fails
  // twice.
  claim every file: FileId {
    if copy_in_hand(state_of(@files, file)) is some(at) { is_untried(@job, @files, file, at) }
  }

  // A read is queued for a worn tape only if no tape that could supply its file is less worn.
  claim every request: Request {
    if @dispatcher.is_queued(request) { is_least_worn(@job, @files, request, @wear, @unloadable) }
  }

  // A copy that has failed stays failed.
  claim every method {
    every file: FileId {
      every at: Location {
        if has_failed(old @files, file, at) { has_failed(@files, file, at) }
      }
    }
  }

  claim every method { identical(@job, old @job) }

  // Only a failed read wears a tape.
  claim every method except [read_failed] { identical(@wear, old @wear) }
  claim every method { @wear.limit == old @wear.limit }

  // A copy fails only when a drive says so, of that copy or of its tape.
  claim every method except [read_failed] {
    every file: FileId {
      every at: Location {
        if has_failed(@files, file, at) {
          has_failed(old @files, file, at) or @unloadable.has(at.tape)
        }
      }
    }
  }

  claim every method except [load_failed] { identical(@unloadable, old @unloadable) }

  // A shot counts as delivered only once it has been handed off.
  claim every method except [handed_off] { identical(@delivered, old @delivered) }

  // The drives can't reserve or free space, so none changes hands while a chore is under way.
  claim every pub method except [next_chore] { identical(@ledger, old @ledger) }
  claim every method { @ledger.capacity == old @ledger.capacity }

  // A file leaves the disk only by a chore, or when its read fails.
  claim every pub method except [next_chore, read_failed] { keeps_all_on_disk(@files, old @files) }

pub fn Scheduler.new(setup: Setup, drives: Size, shot_order: ShotOrder) -> Scheduler {
  claim result.ledger.capacity == setup.space
  claim result.wear.limit == setup.worn_after
  claim every tape: TapeId { result.wear.failures_on(tape) == 0 }

  job = setup.job
  var files = Map<FileId, Progress>()
  for shot in setup.shots {
    for file in job.shots[shot].files { files[file] = Progress {} }
  }

  Scheduler {
    job,
    ledger: Ledger(setup.space, SideTable.filled_by(job.catalog.files, file => file.size)),
    lineup: Lineup(job, setup.layout, shot_order),
    dispatcher: Dispatcher(drives),
    wear: Wear(setup.worn_after),
    spares: Spares(job, setup.shots),
    files,
  }
}

fn Scheduler.is_finished(self) -> Bool {
  not @is_disk_busy
    and @open_requests == 0
    and @lineup.first() is none
    and not @ledger.has_begun_shots()
}
