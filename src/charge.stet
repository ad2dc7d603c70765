// Whole units of charge, and how to divide them without losing any.
part proofs/charge

// A number of electrons.
pub type Charge = u64

// A part of a whole, in units of 2^-52. That's about as fine as the floats that it's made from, and
// a unit is less than an electron of any but the very brightest stars.
pub type Fraction = u64 where it <= whole

const fraction_bits = 52
pub const whole = 1 << fraction_bits

// The most charge in one exposure. No pixel or total can be larger, so none of them overflows.
pub const max_charge = 1 << 62

pub type StarCharge = u64 where it <= max_charge

// A part of one electron, in the same units as a Fraction.
pub type Dither = u64 where it < whole

// A charge that's to be divided. The dither is added to each share before that's rounded down. So
// if the dither is picked at random, a share that's 0.3 over a whole number goes up 3 times in 10.
pub data Supply { total: StarCharge, dither: Dither }

// That fraction of the supply, in whole units.
pub spec fn exact_share(supply: Supply, fraction: Int) -> Int {
  opaque
  (supply.total * fraction + supply.dither) / whole
}

// Works out `exact_share`.
//
// To divide a charge among many places, keep a running total of their fractions, and give each
// place the amount by which the share grows there. The roundings then cancel, and the parts add up.
pub inline fn share(supply: Supply, fraction: Fraction) -> Charge {
  claim result == exact_share(supply, fraction)

  Charge((i128(supply.total) * fraction + supply.dither) >> fraction_bits)
}

// The same for a charge that fits in 32 bits, as most do. It multiplies by half of the fraction's
// bits at a time, which vector instructions can do.
pub inline fn small_share(total: u32, dither: Dither, fraction: Fraction) -> Charge {
  claim result == exact_share(Supply { total, dither }, fraction)

  half_bits = fraction_bits / 2
  (high, low) = (u32(fraction >> half_bits), u32(fraction & ((1 << half_bits) - 1)))
  carried = (u64(total) * u64(low) + dither) >> half_bits
  (u64(total) * u64(high) + carried) >> half_bits
}

// The parts start at nothing and end at the whole charge, and none of them is negative.
pub proof fn shares_add_up(supply: Supply, earlier: Fraction, later: Fraction) {
  require earlier <= later
  claim exact_share(supply, 0) == 0 and exact_share(supply, whole) == supply.total
  claim 0 <= exact_share(supply, earlier) <= exact_share(supply, later) <= supply.total
}

// The charge is less than one unit from that fraction of the total, taken with no rounding.
pub spec fn is_rounded_part(charge: Int, total: Int, fraction: Int) -> Bool {
  -whole < charge * whole - total * fraction < whole
}

// Returns the fraction that's nearest to a number from 0 to 1.
pub fn nearest_fraction(part: F64) -> Fraction {
  Fraction((part * F64(whole)).round().to_int(0, whole) else panic("a part is from 0 to 1"))
}

// Turns running totals of light into fractions of the last, which is all of it.
pub fn running_fractions(totals: [F64]) -> List<Fraction> {
  require totals.first() == 0.0
  require totals.last() is some(last) and 0.0 < last and last.is_finite()
  proved require is_rising(totals)
  claim result.size == totals.size and result[0] == 0 and result[result.size - 1] == whole
  claim never_shrinks(result)

  total = totals[totals.size - 1]
  proof ends_are_exact(total)
  fractions = totals.map(before => nearest_fraction(before / total))
  prove every j in 0..totals.size {
    every i in 0..j { fractions[i] <= fractions[j] }
  } by {
    rounding_keeps_order(totals[i], totals[j], total)
  }

  fractions
}

// No total is below an earlier one, and none is NaN.
pub spec fn is_rising(totals: [F64]) -> Bool {
  every j in 0..totals.size {
    every i in 0..j + 1 { totals[i] <= totals[j] }
  }
}

pub spec fn never_shrinks(fractions: [Fraction]) -> Bool {
  every j in 0..fractions.size {
    every i in 0..j { fractions[i] <= fractions[j] }
  }
}
