import ./tests/helpers { float_from }

const smallest = F64.from_bits(1)

fn Amount.to_float(self) -> F64 { F64(@mantissa).ldexp(@exponent - bits_below_one) }

fn is_less(a: F64, b: F64, c: F64, d: F64) -> Bool {
  is_product_less(Amount.of_float(a), Amount.of_float(b), Amount.of_float(c), Amount.of_float(d))
}

test "a float is converted with no loss" (bits: u64) {
  x = float_from(bits)
  expect Amount.of_float(x).to_float() == x
}

test "the floats at the ends of the range are converted with no loss" {
  x = each(0.0, -0.0, smallest, 3.0 * smallest, F64.smallest_normal(), 1.0, F64.max_value())
  expect Amount.of_float(x).to_float() == x
  expect Amount.of_float(x).is_zero() == (x == 0.0)
}

test "products of small whole numbers compare as Ints do" {
  for a in 0..9 {
    for b in 0..9 {
      for c in 0..9 {
        for d in 0..9 {
          expect is_less(F64(a), F64(b), F64(c), F64(d)) == (a * b < c * d)
        }
      }
    }
  }
}

test "products are told apart where floats would round, overflow or vanish" {
  above_one = 1.0 + F64.epsilon()
  below_one = 1.0 - F64.epsilon()
  expect above_one * below_one == 1.0 and is_less(above_one, below_one, 1.0, 1.0)
  expect is_less(1e300, 1e300, 1e300, 2e300) and not is_less(1e300, 2e300, 1e300, 1e300)
  expect is_less(0.0, 1.0, smallest, smallest)
  expect is_less(smallest, smallest, smallest, 2.0 * smallest)
}

// Amounts round down and floats round to the nearest, so they can differ in the last place.
fn is_rounded_down_from(x: F64, nearest: F64) -> Bool {
  x == nearest or x == nearest.nextafter(0.0)
}

test "sums and products agree with floats" (a: u32, b: u32, shift: i8) {
  x = F64(a) / 7.0
  y = (F64(b) / 3.0).ldexp(Int(shift) / 2)
  expect is_rounded_down_from(Amount.of_float(x).plus(Amount.of_float(y)).to_float(), x + y)
  expect is_rounded_down_from(Amount.of_float(x).times(y).to_float(), x * y)
}

test "a sum counts every one of its floats" {
  count = each(0, 1, 5, 1000)
  expect Amount.sum_of(List.filled_by(count, at => F64(at + 1))).to_float()
    == F64(count * (count + 1) / 2)
}

test "sums and products go on past both ends of a float's range" {
  largest = Amount.of_float(F64.max_value())
  expect largest.plus(largest).times(0.5) == largest

  least = Amount.of_float(smallest)
  expect least.times(1.0.ldexp(-76)).times(1.0.ldexp(76)) == least
}

test "any float can be multiplied by any other" {
  ends = [smallest, F64.smallest_normal(), 1.0, 1.0.ldexp(1023)]
  a = Amount.of_float(each(ends))
  factor = each(ends)
  (product, one, b) = (a.times(factor), Amount.of_float(1.0), Amount.of_float(factor))
  expect not is_product_less(product, one, a, b) and not is_product_less(a, b, product, one)
}
