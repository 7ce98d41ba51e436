// Chooses between the lineup's two orders, by playing the job through in each as if nothing failed.
// It touches no tape or disk.
//
// Neither is always better. Grouping by artwork saves loads if a shot needs more tapes than there
// are drives. If they can all stay loaded, it's cheaper to read a background again.
import tasks
import ./dispatcher { DriveId }
import ./lineup { ShotOrder }
import ./scheduler { Scheduler }
import ./setup { Setup }

type Rehearsal { scheduler: Scheduler, drives: Size, loads: Size = 0 }

fn Rehearsal.new(setup: Setup, drives: Size, shot_order: ShotOrder) -> Rehearsal {
  Rehearsal { scheduler: Scheduler(setup, drives, shot_order), drives }
}

// Goes by artwork only if that takes fewer loads even on one drive. With several, a rehearsal can
// be lucky in which tapes stay loaded, and a little damage then costs far more than was saved.
pub fn choose_order(setup: Setup, drives: Size) -> ShotOrder {
  if not setup.layout.has_shared_files() { return :by_tapes }
  var by_tapes = Rehearsal(setup, drives, :by_tapes)
  var by_artwork = Rehearsal(setup, 1, :by_artwork)

  // The one with fewer loads so far plays next, so the worse one needn't be played to its end.
  while tasks.yield_now() {
    if by_artwork.loads < by_tapes.loads {
      if by_artwork.play_round() is :last { return :by_artwork }
    } else if by_tapes.play_round() is :last {
      return :by_tapes
    }
  }

  :by_tapes  // The run is stopping.
}

type Round = last | not_last

// The disk does all its chores, and then each drive reads until it has to wait or swap.
fn Rehearsal.play_round(edit self) -> Round {
  while @scheduler.next_chore() is some(chore) {
    match chore {
      :hand_off(shot) => @scheduler.handed_off(shot)
      :remove(_) | :caught_up => {}
      :stop => return :last
    }
  }

  for n in 0..@drives { @operate(DriveId(n)) }
  :not_last
}

fn Rehearsal.operate(edit self, drive: DriveId) {
  loop {
    match @scheduler.next_order(drive) {
      some(:read(read)) => @scheduler.read_succeeded(read)
      some(:swap(_)) => {
        @loads += 1
        return @scheduler.unloaded(drive)
      }
      some(:stop) | none => return
    }
  }
}
