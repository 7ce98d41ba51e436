// Keeps the reads that are wanted from each tape, and decides what each drive reads and loads.
import sorted { SortedMap }
import ./catalog { FileId, Location, TapeId }

pub type DriveId = index of Dispatcher.drives

pub data Request { file: FileId, location: Location }

// A drive has to put back the tape that it has, if any, and load another.
pub data Swap { unload: TapeId?, load: TapeId }

type Drive {
  tape: TapeId? = none,      // the tape that it has, or is fetching
  outgoing: TapeId? = none,  // its last tape, until that's back on the shelf
  head: Size = 0,            // where its latest read began
}

fn Drive.holds(self, tape: TapeId) -> Bool { @tape == tape or @outgoing == tape }

pub type Dispatcher {
  drives: List<Drive>,
  requests: Map<TapeId, SortedMap<(Size, FileId), ()>> = Map(),  // by offset
}
  claim every _, queue in @requests { queue.is_valid() and queue.size > 0 }
  // No two drives are given the same tape.
  claim every i, drive in @drives {
    every j, other in @drives { i == j or not share_a_tape(drive, other) }
  }

// This is kept apart from `Drive.holds`, so that a slip there can't change the claim too.
spec fn share_a_tape(a: Drive, b: Drive) -> Bool {
  (a.tape is not none and (a.tape == b.tape or a.tape == b.outgoing))
    or (a.outgoing is not none and (a.outgoing == b.tape or a.outgoing == b.outgoing))
}

pub spec fn Dispatcher.is_queued(self, request: Request) -> Bool {
  @requests.get(request.location.tape) is some(queue)
    and queue.has((request.location.offset, request.file))
}

// Whether any file is wanted from this tape.
pub spec fn Dispatcher.wants(self, tape: TapeId) -> Bool { @requests.has(tape) }

pub spec fn Dispatcher.tape_in(self, drive: DriveId) -> TapeId? {
  (try @drives.get(Int(drive))).tape
}

pub spec fn Dispatcher.head_of(self, drive: DriveId) -> Size {
  @drives.get(Int(drive))?.head else 0
}

// Whether this is the read that a drive with its head at `head` comes to first. It passes over no
// request, and one that's behind the head is read only when none is left ahead.
pub spec fn Dispatcher.is_next_on_tape(self, next: Location, head: Size) -> Bool {
  every other: Request {
    if @is_queued(other) and other.location.tape == next.tape {
      offset = other.location.offset
      if next.offset >= head {
        offset < head or offset >= next.offset
      } else {
        next.offset <= offset < head
      }
    }
  }
}

pub fn Dispatcher.new(drives: Size) -> Dispatcher {
  claim every tape: TapeId { not result.wants(tape) }

  Dispatcher { drives: List.filled(drives, Drive {}) }
}

pub fn Dispatcher.is_in_a_drive(self, tape: TapeId) -> Bool {
  @drives.any(drive => drive.tape == tape)
}

pub fn Dispatcher.add(edit self, request: Request) {
  claim every other: Request {
    @is_queued(other) == (other == request or (old self).is_queued(other))
  }

  edit queue = @requests.get_or_insert(request.location.tape, SortedMap.new())
  _ = queue.put((request.location.offset, request.file), ())
}

// Takes the nearest request ahead of this drive's head. If there's none and `may_rewind` is set,
// it starts another pass from the first request on the tape.
pub fn Dispatcher.next_read(edit self, drive: DriveId, may_rewind: Bool) -> Request? {
  claim if result is some(Request { location, .. }) {
    head = (old self).head_of(drive)
    (old self).is_next_on_tape(location, head)
      and (may_rewind or location.offset >= head)
      and @tape_in(drive) == location.tape
      and @head_of(drive) == location.offset
  }

  claim if result is some(request) { (old self).is_queued(request) }
  claim every other: Request {
    @is_queued(other) == (result != other and (old self).is_queued(other))
  }

  claim if result is none and may_rewind and @tape_in(drive) is some(tape) { not @wants(tape) }

  tape = try @drives[drive].tape
  edit queue = @requests.get(tape) else return none
  ahead = queue.iter().at_least((@drives[drive].head, FileId(0))).first()
  if ahead is none and not may_rewind { return none }
  (offset, file) = (ahead else queue.first() else panic("an empty queue is removed")).key

  _ = queue.remove((offset, file))
  if queue.is_empty() { _ = @requests.swap_remove(tape) }
  @drives[drive].head = offset
  Request { file, location: Location { tape, offset } }
}

// Gives this drive the shelved tape with the most requests, unless it should keep the one that it
// has. `demand` says how many shots that are still to come will need a tape.
pub fn Dispatcher.next_swap(edit self, drive: DriveId, demand: fn(TapeId) -> Size) -> Swap? {
  // A drive keeps its tape while a file is still wanted from it.
  claim if result is some(swap) and swap.unload is some(tape) { not (old @requests).has(tape) }
  claim if result is some(swap) {
    @wants(swap.load) and @tape_in(drive) == swap.load and swap.unload == (old self).tape_in(drive)
  }

  // The tape that it gives up is still its own, so no other drive can be given that yet.
  claim if result is some(swap) {
    @drives[drive].outgoing == swap.unload and @head_of(drive) == 0
  }

  claim identical(@requests, old @requests)

  if @has_work(@drives[drive]) or @should_leave_swap_to_another(drive, demand) { return none }
  shelved = @requests.keys().filter(tape => not @drives.any(other => other.holds(tape)))
  load = try shelved.max_by(tape => @requests[tape].size)
  unload = @drives[drive].tape
  @drives[drive] = Drive { tape: load, outgoing: unload }
  Swap { unload, load }
}

// Records that the drive's last tape is back on the shelf.
pub fn Dispatcher.unloaded(edit self, drive: DriveId) { @drives[drive].outgoing = none }

// Empties a drive whose tape won't load, and returns the requests that were queued for that tape.
pub fn Dispatcher.abandon_tape(edit self, drive: DriveId, tape: TapeId) -> List<Request> {
  require @drives[drive].tape == tape and @requests.has(tape)
  claim every other: Request {
    @is_queued(other) == (other.location.tape != tape and (old self).is_queued(other))
  }

  claim every other: TapeId { @wants(other) == (other != tape and (old self).wants(other)) }
  claim every request in result {
    request.location.tape == tape and (old self).is_queued(request)
  }

  claim every i, request in result { not result[..i].has(request) }

  @drives[drive].tape = none
  @withdraw(tape)
}

// Takes back the requests that are queued for this tape, in tape order.
pub fn Dispatcher.withdraw(edit self, tape: TapeId) -> List<Request> {
  claim every other: Request {
    @is_queued(other) == (other.location.tape != tape and (old self).is_queued(other))
  }

  claim every other: TapeId { @wants(other) == (other != tape and (old self).wants(other)) }
  claim every request in result {
    request.location.tape == tape and (old self).is_queued(request)
  }

  claim every i, request in result { not result[..i].has(request) }

  queue = @requests.swap_remove(tape) else return []
  queue.keys().map(((offset, file)) => Request { file, location: Location { tape, offset } })
}

fn Dispatcher.has_work(self, drive: Drive) -> Bool {
  drive.tape is some(tape) and @requests.has(tape)
}

// A tape that's given up while shots still need it has to be loaded again. So the swap is left to
// an idle drive whose tape is in less demand, or even to a busy one whose tape is in none.
fn Dispatcher.should_leave_swap_to_another(
  self,
  drive: DriveId,
  demand: fn(TapeId) -> Size,
) -> Bool {
  mine = demand(@drives[drive].tape else return false)
  @drives.any(other => {
    theirs = demand(other.tape else return true)
    theirs < mine and (theirs == 0 or not @has_work(other))
  })
}
