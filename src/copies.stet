// Decides which copy of a file to try next, and when the file is lost or in the vault.
import ./catalog { File, Location, TapeId }
import ./risk { Risk }

// Why a copy couldn't be read.
pub type Fault = unloadable(Text) | read_error(Text) | cut_short | wrong_checksum

pub Fault is Shown {
  fn text(self) -> Text {
    match self {
      :unloadable(reason) => "the tape won't load ({reason})"
      :read_error(reason) => "read error ({reason})"
      :cut_short => "the tape ends too soon"
      :wrong_checksum => "wrong checksum"
    }
  }
}

// The copies of one file that have failed.
pub type Faults = Map<Location, Fault>

// A lost file. Only this module can make one.
pub type Loss { pub readonly file: File, pub readonly faults: Faults }
  // A file is called lost only after every cataloged copy has failed.
  claim every location in @file.copies { @faults.has(location) }

pub spec fn has_away_copy(file: File, away: Set<TapeId>) -> Bool {
  any location in file.copies { away.has(location.tape) }
}

// The file has a copy on an away tape, and all its copies on other tapes have failed.
pub spec fn is_in_vault(file: File, faults: Faults, away: Set<TapeId>) -> Bool {
  has_away_copy(file, away)
    and every location in file.copies { away.has(location.tape) or faults.has(location) }
}

pub type Verdict = try_copy(Location) | in_vault | lost(Loss)

// Of the copies that aren't away and haven't failed, picks the cheapest of the least risky.
pub fn choose<Cost: Ordered + Plain>(
  file: File,
  faults: Faults,
  away: Set<TapeId>,
  risk_of: fn(Location) -> Risk,
  cost_of: fn(Location) -> Cost,
) -> Verdict {
  claim match result {
    :try_copy(location) =>
      file.copies.has(location) and not faults.has(location) and not away.has(location.tape)
    :in_vault => is_in_vault(file, faults, away)
    :lost(loss) => loss.file == file and loss.faults == faults
  }

  claim if result is :lost(_) { not has_away_copy(file, away) }

  claim if result is :try_copy(chosen) {
    every at in file.copies {
      risk_of(chosen) <= risk_of(at) or away.has(at.tape) or faults.has(at)
    }
  }

  untried = file.copies.filter(location => not faults.has(location) and not away.has(location.tape))
  if untried.min_by(at => (risk_of(at), cost_of(at))) is some(best) { return :try_copy(best) }
  if file.copies.any(location => away.has(location.tape)) { return :in_vault }
  :lost(Loss { file, faults })
}
