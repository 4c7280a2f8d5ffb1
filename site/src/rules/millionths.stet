// A smudged code puts a part of a complaint on each of several days, and only a part of a day's
// cartons has been opened. Both are counted in whole millionths, so that they add up exactly.

pub type Millionths = Int

// One complaint, or one carton.
pub const whole = 1_000_000

pub fn in_wholes(amount: Millionths) -> F64 { F64(amount) / F64(whole) }
