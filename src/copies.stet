// Decides which copy of a file to try next, and when the file is lost.
import ./catalog { File, Location }

// Why a copy couldn't be read.
pub type Fault = unloadable(Text) | read_error(Text) | cut_short | wrong_checksum

pub Fault is Shown {
  fn text(self) -> Text {
    match self {
      :unloadable(reason) => "the tape won't load ({reason})"
      :read_error(reason) => "read error ({reason})"
      :cut_short => "the tape ends too soon"
      :wrong_checksum => "wrong checksum"
    }
  }
}

// The copies of one file that have failed.
pub type Faults = Map<Location, Fault>

// A lost file. Only this module can make one.
pub type Loss { pub readonly file: File, pub readonly faults: Faults }
  // A file is called lost only after every cataloged copy has failed.
  claim every location in @file.copies { @faults.has(location) }

pub type Verdict = try_copy(Location) | lost(Loss)

// Picks the cheapest copy that hasn't failed.
pub fn choose(file: File, faults: Faults, cost: fn(Location) -> Int) -> Verdict {
  claim match result {
    :try_copy(location) => file.copies.has(location) and not faults.has(location)
    :lost(loss) => loss.file == file and loss.faults == faults
  }

  untried = file.copies.filter(location => not faults.has(location))
  if untried.min_by(cost) is some(best) { :try_copy(best) } else { :lost(Loss { file, faults }) }
}
