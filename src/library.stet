// The simulated tape library. A tape is an image file, and each motion takes time, as on LTO
// drives.
import io
import semaphore
import sha256 { Sha256 }
import tasks
import ./catalog { File }
import ./copies { Fault }

const arm_trip = 10s  // to carry one tape between the shelf and a drive
const threading = 15s
const wound_bytes_per_us = 10_000  // 10 GB/s
const read_bytes_per_us = 300      // 300 MB/s
const block_bytes = 1 << 20

// The one loading arm, which the drives queue for.
pub shared port Arm = semaphore.Semaphore

pub fn new_arm() -> semaphore.Semaphore { semaphore.Semaphore.new(1) }

// The task was canceled. That says nothing about the tape, so it's never a Fault.
pub data Interrupted {}

pub data Library {
  shelf: Path,  // the folder of tape images
  speedup: Speedup,
  // The tapes whose images were no use when the run began. Any other that won't load has gone away.
  bad_from_start: Frozen<Set<Text>>,
}

// Notes which of these tapes are missing or can't be opened, without loading any.
pub fn Library.new(take shelf: Path, speedup: Speedup, labels: [Text]) -> Library {
  library = Library { shelf, speedup, bad_from_start: Frozen.of(Set<Text>()) }
  bad = labels.filter(label => is_bad_image(library.image_of(label)))
  Library { ..library, bad_from_start: Frozen.of(Set.of(bad)) }
}

// A link at this path is followed only if it stays on the shelf. Any other is denied.
pub fn Library.image_of(self, label: Str) -> Path { "{@shelf}/{label}" }

// How many times faster than real hardware the library runs.
pub type Speedup = Int where it >= 1

pub type Drive {
  library: Library,
  image: io.File? = none,
  position: Size = 0,
  owed: Duration = 0s,  // simulated time that was too short to sleep for
}

pub fn Drive.new(take library: Library) -> Drive { Drive { library } }

pub fn Drive.load(edit self, label: Str) fails Fault | Interrupted | io.Error {
  require @image is none

  // Only the arm brings a tape, and it takes back one that won't load.
  claim before io.open(_) { Drive.use_arm returned _ }
  claim if succeeds { @image is not none } else { @image is none }
  claim if fails Fault { Drive.use_arm.calls.size == 2 }

  // A tape that's denied or busy is never taken for a faulty one.
  claim if fails Fault(_) {
    every io.open failed e { e.reason is not :denied | :busy }
  }

  // Nor is one that has gone away since the run began.
  claim if fails Fault { @library.bad_from_start.has(label) }

  claim never uses files except [io.open, io.File.stat]

  @use_arm()
  @spend(threading)
  path = @library.image_of(label)
  was_there = not @library.bad_from_start.has(label)
  @image = (if was_there { open_image(path) } else { io.open(path) }) catch e {
    @use_arm()  // The tape goes back.
    if was_there { fail e }
    fail Fault.unloadable(blame_tape(e))
  }
}

pub fn Drive.unload(edit self) fails Interrupted {
  require @image is not none

  // A tape stays in its drive until the arm has taken it.
  claim (@image is none) == succeeds
  claim if succeeds { Drive.use_arm returned _ }

  @wind_to(0)
  @use_arm()
  @image = none
}

// Reads the copy of `file` at this offset, and passes it to `keep` a block at a time. The blocks
// can't be trusted until it returns.
pub fn Drive.read(edit self, file: File, offset: Size, keep: fn([u8]) fails io.Error)
    fails Fault | Interrupted | io.Error {
  // A tape that's denied or busy is never taken for a faulty one.
  claim if fails Fault(_) {
    every io.File.size failed e { e.reason is not :denied | :busy }
  } except [keep]

  claim if fails Fault(_) {
    every io.File.read_exact failed e { e.reason is not :denied | :busy }
  }

  claim never uses files except [io.File.size, io.File.read_exact, keep]

  length = @tape().size() catch e { fail Fault.read_error(blame_tape(e)) }
  if offset > length - file.size { fail Fault.cut_short }

  @wind_to(offset)
  var checksum = Sha256.new()
  for done in 0..file.size by block_bytes {
    block = @read_block(min(block_bytes, file.size - done))
    checksum.add(block)
    keep(block)
  }

  if checksum.digest() != file.sha256 { fail Fault.wrong_checksum }
}

fn Drive.tape(self) -> read io.File { @image else panic("a drive is loaded before it reads") }

fn Drive.read_block(edit self, size: Size) -> List<u8> {
  found = @tape().read_exact(@position, size) catch e { fail Fault.read_error(blame_tape(e)) }
  @position += size
  @spend(size / read_bytes_per_us * 1us)
  found else fail Fault.cut_short
}

fn Drive.wind_to(edit self, offset: Size) {
  @spend((offset - @position).abs() / wound_bytes_per_us * 1us)
  @position = offset
}

fn Drive.use_arm(edit self) fails Interrupted {
  claim if succeeds { semaphore.with_permit returned _ }

  semaphore.with_permit(Arm, () => @spend(arm_trip)) catch tasks.CancelReason(_) {
    fail Interrupted {}
  }
}

// Lets this much simulated time pass, while the other tasks run.
fn Drive.spend(edit self, time: Duration) fails Interrupted {
  @owed += time
  if @owed / @library.speedup >= 1ms { _ = tasks.sleep(replace(edit @owed, 0s) / @library.speedup) }

  if not tasks.yield_now() { fail Interrupted {} }
}

// A folder would open too, and only fail once it's read.
fn open_image(path: Path) -> io.File {
  image = io.open(path)
  if image.stat().kind is :folder { fail image.error(:is_folder) }
  image
}

fn is_bad_image(path: Path) -> Bool {
  _ = open_image(path) catch e {
    _ = blame_tape(e) catch _ { return false }
    return true
  }

  false
}

// Says what's wrong with a tape, or fails if the error says nothing about what's on it.
fn blame_tape(e: io.Error) -> Text fails Interrupted | io.Error {
  match e.reason {
    :canceled => fail Interrupted {}
    :denied | :busy | :too_many => fail e
    else => "{e.reason}"
  }
}
