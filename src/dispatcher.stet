// Keeps the reads that are wanted from each tape, and decides what each drive reads and loads.
import sorted { SortedSet }
import ./catalog { FileId, Location, TapeId }

pub type DriveId = index of Dispatcher.drives

pub data Request { file: FileId, location: Location }

// A drive has to put back the tape that it has, if any, and load another.
pub data Swap { unload: TapeId?, load: TapeId }

type Drive {
  tape: TapeId? = none,      // the tape that it has, or is fetching
  outgoing: TapeId? = none,  // its last tape, until that's back on the shelf
  head: Size = 0,            // where its latest read began
}

fn Drive.holds(self, tape: TapeId) -> Bool { @tape == tape or @outgoing == tape }

pub type Dispatcher {
  drives: List<Drive>,
  requests: Map<TapeId, SortedSet<(Size, FileId)>> = Map(),  // by offset, with no empty sets
}
  // No two drives are given the same tape.
  claim every i, drive in @drives {
    every j, other in @drives {
      every tape: TapeId { i == j or not (drive.holds(tape) and other.holds(tape)) }
    }
  }

pub fn Dispatcher.new(drives: Size) -> Dispatcher {
  Dispatcher { drives: List.filled(drives, Drive {}) }
}

// Whether this tape is in a drive, or will be once a drive is free.
pub fn Dispatcher.is_active(self, tape: TapeId) -> Bool {
  @requests.has(tape) or @drives.any(drive => drive.tape == tape)
}

pub fn Dispatcher.add(edit self, request: Request) {
  edit queue = @requests.get_or_insert(request.location.tape, SortedSet.new())
  _ = queue.add((request.location.offset, request.file))
}

// Takes the nearest request ahead of this drive's head. If there's none and `may_rewind` is set,
// it starts another pass from the first request on the tape.
pub fn Dispatcher.next_read(edit self, drive: DriveId, may_rewind: Bool) -> Request? {
  tape = try @drives[drive].tape
  edit queue = @requests.get(tape) else return none
  ahead = queue.iter().at_least((@drives[drive].head, FileId(0))).first()
  if ahead is none and not may_rewind { return none }
  (offset, file) = ahead else queue.first() else panic("an empty queue is removed")

  _ = queue.remove((offset, file))
  if queue.is_empty() { _ = @requests.swap_remove(tape) }
  @drives[drive].head = offset
  Request { file, location: Location { tape, offset } }
}

// Gives this drive the shelved tape with the most requests, unless it should keep the one that it
// has. `demand` says how many shots that are still to come will need a tape.
pub fn Dispatcher.next_swap(edit self, drive: DriveId, demand: fn(TapeId) -> Size) -> Swap? {
  // A drive keeps its tape while a file is still wanted from it.
  claim if result is some(swap) and swap.unload is some(tape) { not (old @requests).has(tape) }

  if @has_work(@drives[drive]) or @should_leave_swap_to_another(drive, demand) { return none }
  shelved = @requests.keys().filter(tape => not @drives.any(other => other.holds(tape)))
  load = try shelved.max_by(tape => @requests[tape].size())
  unload = @drives[drive].tape
  @drives[drive] = Drive { tape: load, outgoing: unload }
  Swap { unload, load }
}

// Records that the drive's last tape is back on the shelf.
pub fn Dispatcher.unloaded(edit self, drive: DriveId) { @drives[drive].outgoing = none }

// Empties a drive whose tape won't load, and returns the files that were wanted from that tape.
pub fn Dispatcher.abandon_tape(edit self, drive: DriveId) -> List<FileId> {
  tape = @drives[drive].tape.take() else panic("the drive was loading a tape")
  queue = @requests.swap_remove(tape) else panic("a tape is loaded for its requests")
  queue.keys().map(((_, file)) => file)
}

fn Dispatcher.has_work(self, drive: Drive) -> Bool {
  drive.tape is some(tape) and @requests.has(tape)
}

// A tape that's given up while shots still need it has to be loaded again. So the swap is left to
// an idle drive whose tape is in less demand, or even to a busy one whose tape is in none.
fn Dispatcher.should_leave_swap_to_another(
  self,
  drive: DriveId,
  demand: fn(TapeId) -> Size,
) -> Bool {
  mine = demand(@drives[drive].tape else return false)
  @drives.any(other => {
    theirs = demand(other.tape else return true)
    theirs < mine and (theirs == 0 or not @has_work(other))
  })
}
