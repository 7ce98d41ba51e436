// Runs a recall. Each drive has a task, and one more looks after the staging disk. They share only
// the scheduler and the arm.
import io
import system
import tasks
import ./copies { Fault }
import ./dispatcher { DriveId, Swap }
import ./job { Job, ShotId }
import ./library { Arm, Drive, Interrupted, Library }
import ./outbox { Found, Outbox }
import ./rehearsal
import ./report { Blocker, Outcome, Summary }
import ./scheduler { Chore, Read, Scheduler }
import ./setup { Setup }
import ./staging { Staging }
import ./wear { WornAfter }

shared port Schedule = Scheduler {
  verify,
  next_order,
  unloaded,
  load_failed,
  read_succeeded,
  read_failed,
  next_chore,
  handed_off,
  outcome,
  blockers,
  worn_tapes,
  totals,
}

// Woken whenever a task has changed the schedule.
const changed = tasks.Notify.new()

pub data Worker {
  job: Frozen<Job>,
  found: SideTable<ShotId, Found>,  // what the outbox had under each shot's name
  library: Library,
  staging: Staging,
  outbox: Outbox,
}

// Works until every shot is delivered, waiting or blocked, or until a disk fails, a tape is denied,
// busy or gone, or the task is canceled.
pub fn Worker.run(self, space: Size, drives: Int, worn_after: WornAfter? = none) -> Summary {
  claim before Scheduler.new(given, _, _) {
    given.space == space and given.worn_after == worn_after
  }

  claim any Scheduler.worn_tapes(_) returned worn { result.worn == worn }

  wanted = @job.shot_ids().filter(shot => @found[shot] is :nothing)
  busy_drives = min(drives, @job.catalog.tapes.size)  // Any others would stay empty.
  setup = Setup(@job, wanted, space, worn_after)
  scheduler = Scheduler(setup, busy_drives, rehearsal.choose_order(setup, busy_drives))

  with Schedule = take scheduler, Arm = library.new_arm() {
    for found in @found.items {
      :something_else(missing) = found else continue
      for file in missing { Schedule.verify(file) }
    }

    var trouble: Text? = none
    @run_tasks(busy_drives) catch e {
      @clean_up()
      trouble = match e {
        io.Error(error) if error.reason is not :canceled => error.unquoted()
        io.Error(_) | Interrupted(_) => "interrupted"
      }
    }

    outcomes = @job.shot_ids().map(shot => @outcome(shot, has_stopped_early: trouble is not none))
    Summary { outcomes, worn: Schedule.worn_tapes(), totals: Schedule.totals(), trouble }
  }
}

fn Worker.outcome(self, shot: ShotId, has_stopped_early: Bool) -> Outcome {
  // A shot counts as delivered only if it was found whole, or the schedule says so.
  claim if result.is_delivered() {
    @found[shot] is :the_shot
      or any Schedule.outcome(asked) returned answer { asked == shot and answer.is_delivered() }
  }

  // After an early stop, a shot may need more from the vault than is known.
  claim if has_stopped_early { result is not :waiting(_) }

  match @found[shot] {
    :nothing => {
      outcome = Schedule.outcome(shot)
      if has_stopped_early and outcome is :waiting(_) { :unfinished } else { outcome }
    }
    :the_shot => :delivered_earlier
    :something_else(_) => :blocked([Blocker.name_taken] + Schedule.blockers(shot))
  }
}

// Removes what a run that stopped early has left on the disks. That can take longer than the 5 s
// that `as_cleanup` allows.
fn Worker.clean_up(self) {
  tasks.uncanceled(forever, () => {
    @staging.clear()
    @outbox.discard_partial()
  }) catch e {
    Log.line("left for the next run to clean up: {e}")
  }
}

// The first failure stops all the tasks.
fn Worker.run_tasks(self, drives: Size) {
  // The staging disk is changed only as the schedule says.
  claim never uses Staging.store except [Worker.read_copy]
  claim never uses Staging.remove except [Worker.do_chore, Staging.store]
  claim never uses Staging.clear
  claim never uses Worker.read_copy except [Worker.operate]
  claim never uses Worker.do_chore except [Worker.do_chores]
  claim never uses Schedule.next_chore except [Worker.do_chores]

  // There's no way around the claims on handing off, moving tapes and reporting to the schedule.
  claim never uses Outbox.deliver except [Worker.do_chore]
  claim never uses Schedule.handed_off except [Worker.do_chore]
  claim never uses Worker.swap_tape except [Worker.operate]
  claim never uses Drive.load except [Worker.swap_tape]
  claim never uses Schedule.unloaded except [Worker.swap_tape]
  claim never uses Schedule.load_failed except [Worker.swap_tape]
  claim never uses Schedule.read_succeeded except [Worker.read_copy]
  claim never uses Schedule.read_failed except [Worker.read_copy]

  _ = tasks.all(() => @do_chores(), () => tasks.each_index(drives, n => @operate(DriveId(n))))
  @staging.sync()
}

fn Worker.do_chores(self) {
  claim before Worker.do_chore(_, chore) {
    last Schedule.next_chore returned some(given) and given == chore
  }

  loop {
    :ok(chore) = changed.wait_for_item(() => Schedule.next_chore()) else fail Interrupted {}
    changed.wake_all()
    if chore is :stop { return }
    @do_chore(chore)
  }
}

fn Worker.do_chore(self, chore: Chore) {
  claim before Staging.remove(_, file) { chore is :remove(files) and files.has(file) }
  claim before Outbox.deliver(_, shot, _, _) { chore is :hand_off(id) and shot == @job.shots[id] }
  claim if succeeds {
    match chore {
      :hand_off(shot) => Outbox.deliver(shot: @job.shots[shot]) returned _
      :remove(files) => every file in files { Staging.remove(file: file) returned _ }
      :caught_up | :stop => true
    }
  }

  // The schedule hears of a hand-off once it has finished, even if the run is stopping.
  claim before Schedule.handed_off(shot) { Outbox.deliver(shot: @job.shots[shot]) returned _ }
  claim after Outbox.deliver returned _ { Schedule.handed_off called }

  match chore {
    :hand_off(shot) => {
      @outbox.deliver(@job.shots[shot], @job.catalog, @staging)
      Schedule.handed_off(shot)
      Log.line("handed off {@job.shots[shot].name}")
    }
    :remove(files) => for file in files { @staging.remove(file) }
    :caught_up | :stop => {}
  }
}

fn Worker.operate(self, id: DriveId) {
  // A drive does only what it was last told to.
  claim before Schedule.next_order(asker) { asker == id }
  claim before Worker.read_copy(_, _, _, read) {
    last Schedule.next_order returned some(:read(order)) and order == read
  }

  claim before Worker.swap_tape(_, _, by, swap) {
    by == id and last Schedule.next_order returned some(:swap(order)) and order == swap
  }

  var drive = Drive(@library)
  loop {
    :ok(order) = changed.wait_for_item(() => Schedule.next_order(id)) else fail Interrupted {}
    changed.wake_all()
    match order {
      :swap(swap) => @swap_tape(edit drive, id, swap)
      :read(read) => @read_copy(edit drive, id, read)
      :stop => return
    }

    changed.wake_all()
  }
}

fn Worker.swap_tape(self, edit drive: Drive, id: DriveId, swap: Swap) {
  // A tape is given up only if this drive has just failed to load it.
  claim before Schedule.load_failed(by, tape, _) {
    by == id and tape == swap.load and Drive.load failed Fault
  }

  // No other drive is offered this one's last tape until it's back on the shelf.
  claim before Schedule.unloaded(by) { by == id and Drive.unload returned _ }
  claim before Drive.load(_, label) {
    label == @job.catalog.tapes[swap.load] and (swap.unload is none or Schedule.unloaded called)
  }

  // The drive ends up with the tape that the schedule thinks it has, or good copies would fail.
  claim if succeeds { Drive.load returned _ or Schedule.load_failed called }

  if swap.unload is not none {
    drive.unload()
    Schedule.unloaded(id)
    changed.wake_all()
  }

  label = @job.catalog.tapes[swap.load]
  drive.load(label) catch Fault(fault) {
    Log.line("drive {Int(id) + 1}: {label}: {system.unquoted_line("{fault}")}")
    return Schedule.load_failed(id, swap.load, fault)
  }

  Log.line("drive {Int(id) + 1}: loaded {label}")
}

fn Worker.read_copy(self, edit drive: Drive, id: DriveId, read: Read) {
  // A copy fails only if the drive found a fault in it, and never for a full disk or a Ctrl-C.
  claim before Schedule.read_failed(reported, _) { reported == read and Drive.read failed Fault }
  claim before Schedule.read_succeeded(reported) {
    reported == read and Drive.read returned _ and (not read.is_kept or Staging.store returned _)
  }

  claim before Drive.read(_, wanted, at, _) {
    wanted == @job.catalog.files[read.file] and at == read.location.offset
  }

  // A file goes onto the disk only if it has space there, which it keeps until the read is
  // reported.
  claim before Staging.store(_, stored, _) {
    read.is_kept
      and stored == read.file
      and not (Schedule.read_succeeded called or Schedule.read_failed called)
  }

  file = @job.catalog.files[read.file]
  offset = read.location.offset
  {
    if read.is_kept {
      @staging.store(read.file, target => drive.read(file, offset, block => target.add(block)))
    } else {
      drive.read(file, offset, _ => {})
    }
  } catch Fault(fault) {
    label = @job.catalog.tapes[read.location.tape]
    Log.line("drive {Int(id) + 1}: {file.path} on {label}: {system.unquoted_line("{fault}")}")
    return Schedule.read_failed(read, fault)
  }

  Schedule.read_succeeded(read)
}
