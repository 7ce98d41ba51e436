const left = DriveId(0)
const right = DriveId(1)
const a = TapeId(0)
const b = TapeId(1)
const c = TapeId(2)

fn Dispatcher.want(edit self, tape: TapeId, offsets: [Int]) {
  for offset in offsets {
    @add(Request { file: FileId(offset), location: Location { tape, offset } })
  }
}

fn Dispatcher.read_all(edit self, drive: DriveId, may_rewind: Bool) -> List<Int> {
  var offsets = List<Int>()
  while @next_read(drive, may_rewind) is some(request) { offsets.push(request.location.offset) }
  offsets
}

test "a drive reads onward, and leaves what's behind its head for another pass" {
  var dispatcher = Dispatcher(1)
  dispatcher.want(a, [70, 30])
  expect dispatcher.next_swap(left, _ => 0) == Swap { unload: none, load: a }
  expect dispatcher.next_read(left, true)?.file == FileId(30)

  dispatcher.want(a, [20, 50, 10])
  expect dispatcher.read_all(left, false) == [50, 70]
  expect dispatcher.read_all(left, true) == [10, 20]
}

test "the tape with the most requests is loaded first, and is kept until they're read" {
  var dispatcher = Dispatcher(1)
  dispatcher.want(a, [1])
  dispatcher.want(b, [2, 3])
  expect dispatcher.next_swap(left, _ => 0) == Swap { unload: none, load: b }
  expect dispatcher.next_swap(left, _ => 0) is none
  expect dispatcher.read_all(left, true) == [2, 3]
  expect dispatcher.next_swap(left, _ => 0) == Swap { unload: b, load: a }
}

// The left drive has finished with tape a, the right one is busy with b, and c is wanted.
fn one_idle_and_one_busy() -> Dispatcher {
  var dispatcher = Dispatcher(2)
  for (drive, tape) in [(left, a), (right, b)] {
    dispatcher.want(tape, [1])
    _ = dispatcher.next_swap(drive, _ => 0)
  }

  _ = dispatcher.read_all(left, true)
  dispatcher.want(c, [1])
  dispatcher
}

test "a tape that later shots need stays in, if a busy drive will have no more use for its own" {
  var dispatcher = one_idle_and_one_busy()
  expect dispatcher.next_swap(left, tape => if tape == a { 5 } else { 0 }) is none
  expect dispatcher.next_swap(left, tape => if tape == a { 5 } else { 1 }) is not none
}

test "of two idle drives, the one whose tape is in less demand swaps" {
  var dispatcher = one_idle_and_one_busy()
  _ = dispatcher.read_all(right, true)
  expect dispatcher.next_swap(left, tape => if tape == a { 5 } else { 1 }) is none
  expect dispatcher.next_swap(right, tape => if tape == a { 5 } else { 1 }) is not none
}

test "a tape can't go to another drive until it's back on the shelf" {
  var dispatcher = one_idle_and_one_busy()
  expect dispatcher.next_swap(left, _ => 0) == Swap { unload: a, load: c }
  _ = dispatcher.read_all(right, true)
  dispatcher.want(a, [1])
  expect dispatcher.next_swap(right, _ => 0) is none

  dispatcher.unloaded(left)
  expect dispatcher.next_swap(right, _ => 0) == Swap { unload: b, load: a }
}
