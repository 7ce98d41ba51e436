// Counts each tape's failed reads, and says which tapes are worn.
import ./catalog { TapeId }

// How many of a tape's copies have to fail in reading for it to be worn.
pub type WornAfter = Int where it >= 1

pub type Wear {
  pub readonly limit: WornAfter?,
  failures: Map<TapeId, Size> = Map(),
  pub readonly worn: Set<TapeId> = Set(),
}
  // A tape is worn just when its failures have reached the limit. With no limit, none is.
  claim every tape: TapeId {
    @worn.has(tape) == (@limit is some(limit) and (@failures.get(tape) else 0) >= limit)
  }

pub spec fn Wear.failures_on(self, tape: TapeId) -> Int { @failures.get(tape) else 0 }

pub fn Wear.new(limit: WornAfter?) -> Wear { Wear { limit } }

// Counts a copy that has failed in reading. Returns true if it's the one that makes its tape worn.
pub fn Wear.count_failure(edit self, tape: TapeId) -> Bool {
  claim every other: TapeId {
    @failures_on(other) == (old self).failures_on(other) + if other == tape { 1 } else { 0 }
  }

  claim every other: TapeId {
    @worn.has(other) == ((old @worn).has(other) or (result and other == tape))
  }

  @failures.get_or_insert(tape, 0) += 1
  @limit is some(limit) and @failures[tape] >= limit and @worn.add(tape)
}
