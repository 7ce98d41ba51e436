// How far a tape is trusted, in the one order that both the scheduler and the lineup go by. A file
// comes from the least risky tape that has it, whatever that costs in swaps:
//
//     sound < worn(1) < worn(2) < … < unloadable

pub type Risk { is_unloadable: Bool, wear_level: Size }
Risk is Ordered

pub const sound = Risk { is_unloadable: false, wear_level: 0 }

// A tape at this level of wear (see wear.stet). Level 0 is sound.
pub fn worn(level: Size) -> Risk { Risk { is_unloadable: false, wear_level: level } }

// A tape that won't load, however worn it was.
pub const unloadable = Risk { is_unloadable: true, wear_level: 0 }

test "a worn tape ranks between a sound one and one that won't load" (level: Size) {
  expect worn(0) == sound and sound <= worn(level) and worn(level) < unloadable
  if level > 0 { expect worn(level - 1) < worn(level) }
}
