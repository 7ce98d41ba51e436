// Counts each tape's failed reads, and says which tapes are worn, and how badly.
//
// A worn tape's *level* is its count of failures when it was last set aside. That happens when it
// becomes worn, and again each time that its count doubles. Tapes are compared by their levels and
// not their counts, so that two equally bad ones don't change places at every failure.
import ./catalog { TapeId }

// How many of a tape's copies have to fail in reading for it to be worn.
pub type WornAfter = Int where it >= 1

pub type Wear {
  pub readonly limit: WornAfter?,
  failures: Map<TapeId, Size> = Map(),
  pub readonly worn: Map<TapeId, Size> = Map(),  // with their levels
}
  // A tape is worn just when its failures have reached the limit. With no limit, none is.
  claim every tape: TapeId {
    @worn.has(tape) == (@limit is some(limit) and (@failures.get(tape) else 0) >= limit)
  }

  // So a tape with at least twice another's failures is at a higher level.
  claim every tape, level in @worn { level <= (@failures.get(tape) else 0) < 2 * level }

pub spec fn Wear.failures_on(self, tape: TapeId) -> Int { @failures.get(tape) else 0 }

pub fn Wear.new(limit: WornAfter?) -> Wear { Wear { limit } }

// It's 0 for a tape that isn't worn.
pub fn Wear.level_of(self, tape: TapeId) -> Size { @worn.get(tape) else 0 }

// Counts a copy that has failed in reading. Returns true if that raises its tape's level.
pub fn Wear.count_failure(edit self, tape: TapeId) -> Bool {
  claim every other: TapeId {
    @failures_on(other) == (old self).failures_on(other) + if other == tape { 1 } else { 0 }
  }

  claim every other: TapeId {
    if result and other == tape {
      @level_of(other) > (old self).level_of(other)
    } else {
      @level_of(other) == (old self).level_of(other)
    }
  }

  level = @level_of(tape)
  @failures.get_or_insert(tape, 0) += 1
  limit = @limit else return false
  if @failures[tape] < max(limit, 2 * level) { return false }
  @worn[tape] = @failures[tape]
  true
}
