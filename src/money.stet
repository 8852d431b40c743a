// The numbers that a payday is made of. All are whole, and their limits are chosen so that an
// amount on a slip fits in a 32-bit vector lane.

pub const max_hours = 744_00  // Every hour of a 31-day month.
pub const max_rate = 9_999_99
pub const max_multiplier = 5

// Enough for the most hours, at the highest rate and multiplier.
pub const max_cents = 37_200_000_00
pub const max_total = 999_999_999_999_999_99  // Of those that a payday starts from.
pub const million = 1_000_000

pub type Hours = u32 where it <= max_hours  // In hundredths of an hour.
pub type Rate = u32 where it <= max_rate    // In cents an hour.
pub type Cents = u32 where it <= max_cents  // An amount on one slip.
pub type Total = Int where it >= 0          // Cents that add up over many paydays.
pub type Share = u32 where it <= million    // In millionths, so 6.2% is 62,000.

// An amount before it's rounded, in millionths of a cent.
pub type Unrounded = Int where 0 <= it <= max_cents * million

// An amount as it's written in the files, such as 0.50. It's what std's `Decimal.text` gives.
pub spec fn amount_text(hundredths: Int) -> [u8] {
  opaque
  fixed_point_text(hundredths, 2)
}

// The nearest whole number of cents to this many millionths. Half a cent goes up.
pub spec fn nearest_cent(millionths: Int) -> Int { (millionths + 500_000) / 1_000_000 }

// Vector units can't divide 64-bit numbers. So this multiplies by a reciprocal for an estimate
// that's at most three cents low, which leaves a remainder that's small enough to divide in 32
// bits.
pub inline fn round(amount: Unrounded) -> Cents {
  claim result == nearest_cent(amount)

  estimate = u32((Int(u32(amount >> 20)) * ((1 << 51) / million)) >> 31)
  remainder = u32(amount - Int(estimate) * million)
  estimate + (remainder + million / 2) / million
}
