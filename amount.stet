// Numbers that aren't negative, with a float's 53 bits of precision and no limit to their range.
//
// The package's rules compare products of odds. A product of floats rounds, and can overflow or
// vanish, and any of those could switch an outcome that has to stay. Here they're compared exactly.

// Claims compare with this in place of calling `is_finite`. If they call it and a user's program
// does too, that program's release can't show that the package never panics (test/examples.sh).
pub const largest_float = F64.max_value()

const leading_bit = 1 << 52

// The unit is 2^-spare_bits of the smallest float. That leaves room to normalize that float, and
// then to multiply it by itself, so `times` works whatever its factor is.
const spare_bits = 52 + 1074

// 1.0 is 2 to this power, in units.
const bits_below_one = 1074 + spare_bits

// Stands for mantissa * 2^exponent units.
pub type Amount { mantissa: Int, exponent: Size }
  where mantissa == 0 or leading_bit <= mantissa < 2 * leading_bit

pub const zero = Amount { mantissa: 0, exponent: 0 }

pub spec fn Amount.units(self) -> Int {
  claim result >= 0

  @mantissa * pow2(@exponent)
}

// Whether it's zero, or is no less than the smallest float and within this many doublings of the
// largest. Each float that's added can take a sum one doubling further.
pub spec fn Amount.is_near_floats(self, doublings: Int) -> Bool {
  @mantissa == 0 or spare_bits - 52 <= @exponent <= spare_bits + 2046 + doublings
}

// Whether its exponent can grow by one.
pub spec fn Amount.can_double(self) -> Bool { @mantissa == 0 or @exponent < 1 << 56 }

// The number of units in a finite float, without its sign, as IEEE 754 defines its bits.
pub spec fn exact(x: F64) -> Int {
  claim result >= 0
  claim (result == 0) == (x == 0.0)

  field = Int((x.bits() >> 52) & 0x7ff)
  fraction = Int(x.bits() & 0xf_ffff_ffff_ffff)

  // A user's release proves the claims again, and its search needs this step.
  prove (x == 0.0) == (field == 0 and fraction == 0)

  if field == 0 { return fraction * pow2(spare_bits) }
  (leading_bit + fraction) * pow2(field - 1 + spare_bits)
}

// Whether `rounded` is at most `value`, and short of it by at most `roundings` parts in 2^52.
pub spec fn is_rounded_down(rounded: Int, value: Int, roundings: Int) -> Bool {
  0 <= (value - rounded) * leading_bit <= roundings * rounded
}

// Converts a finite float with no rounding. Its sign is ignored, so -0.0 is zero.
pub fn Amount.of_float(x: F64) -> Amount {
  claim result.units() == exact(x)
  claim result.is_near_floats(0)

  field = Int((x.bits() >> 52) & 0x7ff)
  var mantissa = Int(x.bits() & 0xf_ffff_ffff_ffff), exponent = spare_bits
  if field > 0 {
    return Amount { mantissa: leading_bit + mantissa, exponent: exponent + field - 1 }
  }

  if mantissa == 0 { return zero }

  while mantissa < leading_bit {
    invariant mantissa * pow2(exponent) == exact(x)
    decreases 2 * leading_bit - mantissa

    mantissa *= 2
    exponent -= 1
  }

  Amount { mantissa, exponent }
}

pub fn Amount.is_zero(self) -> Bool {
  claim result == (@units() == 0)

  @mantissa == 0
}

// Adds two amounts, rounding down. Rounding never takes the sum below either of them.
pub fn Amount.plus(self, other: Amount) -> Amount {
  proved require @can_double(), other.can_double()

  claim result.units() >= @units() and result.units() >= other.units()
  claim is_rounded_down(result.units(), @units() + other.units(), 1)

  if @is_zero() { return other }
  if other.is_zero() { return self }
  (high, low) = if @exponent >= other.exponent { (self, other) } else { (other, self) }
  gap = high.exponent - low.exponent
  aligned = if gap > 52 { 0 } else { low.mantissa >> gap }
  proof aligning_rounds_down(low, high, aligned)
  normalized(high.mantissa + aligned, high.exponent)
}

// Adds up finite floats, without their signs, rounding down once for each.
pub fn Amount.sum_of(floats: [F64]) -> Amount {
  claim is_rounded_down(result.units(), floats.sum(x => exact(x)), floats.size)
  claim result.is_near_floats(floats.size)
  claim never panics
  claim terminates

  var total = zero
  for at, x in floats {
    // No earlier total was larger, so each rounding so far lost at most one part in 2^52 of this.
    invariant is_rounded_down(total.units(), floats[..at].sum(x => exact(x)), at)
    invariant total.is_near_floats(at)

    total = total.plus(Amount.of_float(x))
  }

  total
}

// Multiplies by a finite float, rounding down.
pub fn Amount.times(self, factor: F64) -> Amount {
  proved require @is_near_floats(1 << 48)

  claim is_rounded_down(result.units() * pow2(bits_below_one), @units() * exact(factor), 1)
  claim result.can_double()

  other = Amount.of_float(factor)
  if @is_zero() or other.is_zero() { return zero }
  mantissa = Int((i128(@mantissa) * i128(other.mantissa)) >> 52)
  exponent = @exponent + other.exponent + 52 - bits_below_one
  proof {
    product_in_units(self, other)
    shift_rounds_down(@mantissa * other.mantissa, @exponent + other.exponent, 52, mantissa)
    pow2_of_sum(exponent, bits_below_one)
  }

  normalized(mantissa, exponent)
}

// Drops the last bit of a mantissa that has grown one bit too long.
fn normalized(mantissa: Int, exponent: Int) -> Amount {
  require leading_bit <= mantissa < 4 * leading_bit
  proved require 0 <= exponent < 1 << 56

  // The result will do for any value that had been rounded down to this mantissa.
  claim is_rounded_down(result.units(), mantissa * pow2(exponent), 1)
  claim is_rounded_down(result.units(), (mantissa + 1) * pow2(exponent), 1)

  if mantissa < 2 * leading_bit { return Amount { mantissa, exponent } }
  Amount { mantissa: mantissa / 2, exponent: exponent + 1 }
}

// Says whether a * b < c * d, with no rounding.
pub fn is_product_less(a: Amount, b: Amount, c: Amount, d: Amount) -> Bool {
  claim result == (a.units() * b.units() < c.units() * d.units())

  left = i128(a.mantissa) * i128(b.mantissa)
  right = i128(c.mantissa) * i128(d.mantissa)
  proof {
    product_in_units(a, b)
    product_in_units(c, d)
    compare_scaled(left, a.exponent + b.exponent, right, c.exponent + d.exponent)
  }

  if left == 0 or right == 0 { return left < right }

  // Both products are from 2^104 to 2^106, so a gap of two in the exponents settles it.
  gap = (a.exponent + b.exponent) - (c.exponent + d.exponent)
  match gap {
    -1 => left < 2 * right
    0 => left < right
    1 => 2 * left < right
    else => gap < 0
  }
}

spec fn is_mantissa_product(n: Int) -> Bool { n == 0 or 1 << 104 <= n < 1 << 106 }

proof fn product_in_units(a: Amount, b: Amount) {
  claim a.units() * b.units() == (a.mantissa * b.mantissa) * pow2(a.exponent + b.exponent)
  claim is_mantissa_product(a.mantissa * b.mantissa)

  pow2_of_sum(a.exponent, b.exponent)
}

proof fn shift_rounds_down(mantissa: Int, exponent: Int, gap: Int, shifted: Int) {
  require mantissa >= 0, exponent >= 0, gap >= 0, shifted == mantissa / pow2(gap)

  claim shifted * pow2(exponent + gap) <= mantissa * pow2(exponent)
  claim mantissa * pow2(exponent) <= (shifted + 1) * pow2(exponent + gap)
}

proof fn aligning_rounds_down(low: Amount, high: Amount, aligned: Int) {
  spec gap = high.exponent - low.exponent

  require gap >= 0, high.mantissa > 0
  require aligned == if gap > 52 { 0 } else { low.mantissa >> gap }

  claim aligned * pow2(high.exponent) <= low.units() <= (aligned + 1) * pow2(high.exponent)
  claim low.units() <= (high.mantissa + aligned) / 2 * 2 * pow2(high.exponent)

  pow2_is_shift(gap)
  shift_rounds_down(low.mantissa, low.exponent, gap, aligned)
}

proof fn compare_scaled(left: Int, m: Int, right: Int, n: Int) {
  require is_mantissa_product(left), is_mantissa_product(right), m >= 0, n >= 0

  claim (left * pow2(m) < right * pow2(n))
    == if left == 0 or right == 0 {
      left < right
    } else {
      match m - n {
        -1 => left < 2 * right
        0 => left < right
        1 => 2 * left < right
        else => m < n
      }
    }

  // The side whose exponent is higher by two is scaled at least four times as much.
  low = min(m, n)
  if max(m, n) >= low + 2 { pow2_grows(low + 2, max(m, n)) }
}

// A larger float has at least as many units.
pub proof fn exact_keeps_order(a: F64, b: F64) {
  claim if 0.0 <= a <= b <= largest_float { exact(a) <= exact(b) }

  m = max(Int((a.bits() >> 52) & 0x7ff), 1) - 1 + spare_bits
  n = max(Int((b.bits() >> 52) & 0x7ff), 1) - 1 + spare_bits
  if m <= n { pow2_grows(m, n) }
}
