// The simulated tape library. A tape is an image file, and each motion takes time, as on LTO
// drives.
import io
import semaphore
import sha256 { Sha256 }
import tasks
import ./catalog { File }
import ./copies { Fault }
import ./shelf { Shelf }

const arm_trip = 10s  // to carry one tape between the shelf and a drive
const threading = 15s
const wound_bytes_per_us = 10_000  // 10 GB/s
const read_bytes_per_us = 300      // 300 MB/s
const block_bytes = 1 << 20

// The one loading arm, which the drives queue for.
pub shared port Arm = semaphore.Semaphore

pub fn new_arm() -> semaphore.Semaphore { semaphore.Semaphore.new(1) }

// The task was canceled. That says nothing about the tape, so it's never a Fault.
pub data Interrupted {}

pub data Library { shelf: Frozen<Shelf>, speedup: Speedup }

// How many times faster than real hardware the library runs.
pub type Speedup = Int where it >= 1

pub type Drive {
  library: Library,
  image: io.File? = none,
  position: Size = 0,
  owed: Duration = 0s,  // simulated time that was too short to sleep for
}

pub fn Drive.new(take library: Library) -> Drive { Drive { library } }

pub fn Drive.load(edit self, label: Str) fails Fault | Interrupted | io.Error {
  require @image is none

  // Only the arm brings a tape, and it takes back one that won't load.
  claim before io.open(_) { Drive.use_arm returned _ }
  claim if succeeds { @image is not none } else { @image is none }
  claim if fails Fault { Drive.use_arm.calls.size == 2 }

  // A tape that's denied or busy is never taken for a faulty one.
  claim if fails Fault(_) {
    every io.open failed e { e.reason is not :denied | :busy }
  }

  // Nor is one that has gone away since the run began.
  claim if fails Fault { @library.shelf.bad_from_start.has(label) }

  claim never uses files except [io.open, io.File.stat]

  @use_arm()
  @spend(threading)
  @image = @library.open_tape(label) catch e {
    @use_arm()  // The tape goes back.
    fail e
  }
}

pub fn Drive.unload(edit self) fails Interrupted {
  require @image is not none

  // A tape stays in its drive until the arm has taken it.
  claim (@image is none) == succeeds
  claim if succeeds { Drive.use_arm returned _ }

  @wind_to(0)
  @use_arm()
  @image = none
}

// Reads the copy of `file` at this offset, and passes it to `keep` a block at a time. The blocks
// can't be trusted until it returns.
pub fn Drive.read(edit self, file: File, offset: Size, keep: fn([u8]) fails io.Error)
    fails Fault | Interrupted | io.Error {
  // A tape that's denied or busy is never taken for a faulty one.
  claim if fails Fault(_) {
    every io.File.size failed e { e.reason is not :denied | :busy }
  } except [keep]

  claim if fails Fault(_) {
    every io.File.read_exact failed e { e.reason is not :denied | :busy }
  }

  claim never uses files except [io.File.size, io.File.read_exact, keep]

  length = @tape().size() catch e { fail Fault.read_error(blame_tape(e)) }
  if offset > length - file.size { fail Fault.cut_short }

  @wind_to(offset)
  var checksum = Sha256.new()
  for done in 0..file.size by block_bytes {
    block = @read_block(min(block_bytes, file.size - done))
    checksum.add(block)
    keep(block)
  }

  if checksum.digest() != file.sha256 { fail Fault.wrong_checksum }
}

fn Drive.tape(self) -> read io.File { @image else panic("a drive is loaded before it reads") }

fn Drive.read_block(edit self, size: Size) -> List<u8> {
  found = @tape().read_exact(@position, size) catch e { fail Fault.read_error(blame_tape(e)) }
  @position += size
  @spend(size / read_bytes_per_us * 1us)
  found else fail Fault.cut_short
}

fn Drive.wind_to(edit self, offset: Size) {
  @spend((offset - @position).abs() / wound_bytes_per_us * 1us)
  @position = offset
}

fn Drive.use_arm(edit self) fails Interrupted {
  claim if succeeds { semaphore.with_permit returned _ }

  semaphore.with_permit(Arm, () => @spend(arm_trip)) catch tasks.CancelReason(_) {
    fail Interrupted {}
  }
}

// Lets this much simulated time pass, while the other tasks run.
fn Drive.spend(edit self, time: Duration) fails Interrupted {
  @owed += time
  if @owed / @library.speedup >= 1ms { _ = tasks.sleep(replace(edit @owed, 0s) / @library.speedup) }

  if not tasks.yield_now() { fail Interrupted {} }
}

fn Library.open_tape(self, label: Str) -> io.File fails Fault | Interrupted | io.Error {
  // An image that was there at the start and is no use now has gone away, which is no Fault.
  if not @shelf.bad_from_start.has(label) { return @shelf.open_image(label) }

  // One that was no use then gets its chance, since it may have turned up. Even a folder loads, so
  // its copies fail one at a time as read errors, and those count toward wear.
  io.open(@shelf.image_of(label)) catch e { fail Fault.unloadable(blame_tape(e)) }
}

// Says what's wrong with a tape, or fails if the error says nothing about what's on it.
fn blame_tape(e: io.Error) -> Text fails Interrupted | io.Error {
  match shelf.cause_of(e) {
    :bad_tape => "{e.reason}"
    :denied | :busy => fail e
    :canceled => fail Interrupted {}
  }
}
