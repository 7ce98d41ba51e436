// Counts each tape's failed reads, and says which tapes are worn.
import ./catalog { TapeId }

// How many of a tape's copies have to fail in reading for it to be worn.
pub type WornAfter = Int where it >= 1

pub type Wear {
  pub readonly limit: WornAfter?,
  failures: Map<TapeId, Int> = Map(),
  pub readonly worn: Set<TapeId> = Set(),
}

pub fn Wear.new(limit: WornAfter?) -> Wear { Wear { limit } }

// Counts a copy that has failed in reading. Returns true if it's the one that makes its tape worn.
pub fn Wear.count_failure(edit self, tape: TapeId) -> Bool {
  @failures.increment(tape)
  @limit is some(limit) and @failures[tape] >= limit and @worn.add(tape)
}
