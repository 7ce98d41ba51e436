// Chooses between the lineup's two orders, by playing the job through in each as if nothing failed.
//
// Neither is always better. Grouping by artwork saves loads if a shot needs more tapes than there
// are drives. If they can all stay loaded, it's cheaper to read a background again.
import tasks
import ./dispatcher { DriveId }
import ./scheduler { Scheduler }

type Rehearsal { scheduler: Scheduler, drives: Size, loads: Size = 0 }

// Whether grouping takes fewer loads, even if it has only one drive. With several, a rehearsal can
// be lucky in which tapes stay loaded, and a little damage then costs far more than was saved.
//
// It's given two schedulers for the job that haven't begun, and touches no tape or disk.
pub fn favors_grouping(scheduler: Scheduler, drives: Size, take on_one_drive: Scheduler) -> Bool {
  var plain = Rehearsal { scheduler, drives }
  var grouped = Rehearsal { scheduler: on_one_drive, drives: 1 }
  grouped.scheduler.group_by_artwork()

  // The one with fewer loads so far plays next, so the worse one needn't be played to its end.
  while tasks.yield_now() {
    if grouped.loads < plain.loads {
      if grouped.play_round() is :ended { return true }
    } else if plain.play_round() is :ended {
      return false
    }
  }

  false  // The run is stopping.
}

type Progress = ended | under_way

// The disk does all its chores, and then each drive reads until it has to wait or swap.
fn Rehearsal.play_round(edit self) -> Progress {
  while @scheduler.next_chore() is some(chore) {
    match chore {
      :hand_off(shot) => @scheduler.handed_off(shot)
      :remove(_) | :caught_up => {}
      :stop => return :ended
    }
  }

  for n in 0..@drives { @operate(DriveId(n)) }
  :under_way
}

fn Rehearsal.operate(edit self, drive: DriveId) {
  loop {
    match @scheduler.next_order(drive) {
      some(:read(read)) => @scheduler.read_succeeded(read)
      some(:swap(_)) => {
        @loads += 1
        return @scheduler.unloaded(drive)
      }
      some(:stop) | none => return
    }
  }
}
