// Greatest common divisors. `big` has one too, but it isn't proved, and fractions rely on theirs to
// be in lowest terms.

part proofs/divisibility

import big { Nat }

// Whether `number` is a whole multiple of `factor`.
pub spec fn divides(factor: Int, number: Int) -> Bool {
  opaque
  factor > 0 and number % factor == 0
}

// The greatest common divisor, as Euclid defined it, for use in claims.
pub spec fn euclid(a: Int, b: Int) -> Int {
  decreases max(b, 0)
  claim if a >= 0 and b >= 0 { result >= 0 and (result == 0) == (a == 0 and b == 0) }

  if a < 0 or b <= 0 { a } else { euclid(b, a % b) }
}

// Returns the greatest common divisor, which is 0 only if both numbers are.
pub fn gcd(a: Nat, b: Nat) -> Nat {
  claim result.value() == euclid(a.value(), b.value())
  claim if a.value() > 0 or b.value() > 0 {
    divides(result.value(), a.value()) and divides(result.value(), b.value())
  } by {
    euclid_divides_both(a.value(), b.value())
  }

  claim never panics except ["deep recursion"]
  claim terminates

  if gcd_of_words(a, b) is some(common) { return Nat.from_u64(common) }
  var x = copy a, y = copy b
  loop {
    decreases y.value()
    invariant euclid(x.value(), y.value()) == euclid(a.value(), b.value())

    if gcd_of_words(x, y) is some(common) { return Nat.from_u64(common) }
    if skip_ahead(x, y) is some(next) and next.1.compare(y) < 0 {
      (x, y) = next
    } else {
      division = x.div_rem(y) else return x
      (x, y) = (y, division.remainder)
    }
  }
}

// Returns the least common multiple.
pub fn common_multiple(a: Nat, b: Nat) -> Nat {
  proved require a.value() > 0, b.value() > 0

  claim result.value() > 0
  claim divides(a.value(), result.value()) and divides(b.value(), result.value())

  a.mul(missing_factor(a, b))
}

// Returns the least number that `a` has to be multiplied by for `b` to divide it.
pub fn missing_factor(a: Nat, b: Nat) -> Nat {
  proved require a.value() > 0, b.value() > 0

  claim result.value() > 0 and divides(b.value(), a.value() * result.value())

  divide_exactly(b, gcd(a, b))
}

// Divides a number by one of its factors.
pub fn divide_exactly(number: Nat, factor: Nat) -> Nat {
  proved require divides(factor.value(), number.value())

  claim factor.value() > 0 and result.value() * factor.value() == number.value()

  division = number.div_rem(factor) else panic("a factor isn't 0")
  division.quotient
}

// Returns none if either number is too large for a u64.
fn gcd_of_words(a: Nat, b: Nat) -> u64? {
  claim if result is some(common) { common == euclid(a.value(), b.value()) }

  var x = try a.to_u64(), y = try b.to_u64()
  while y > 0 {
    decreases y

    (x, y) = (y, x % y)
  }

  x
}

// Some of Euclid's steps, which take x and y to the sizes of `a * x - b * y` and `c * x - d * y`.
data Steps { a: u64, b: u64, c: u64, d: u64 }

spec fn Steps.can_be_undone(self) -> Bool { @a * @d - @b * @c == 1 or @a * @d - @b * @c == -1 }

spec fn Steps.is_small(self) -> Bool {
  @a < 1 << 31 and @b < 1 << 31 and @c < 1 << 31 and @d < 1 << 31
}

// Takes many steps at once, by Lehmer's method: it guesses them from the numbers' leading bits, and
// then applies them to the whole numbers. Any steps that can be undone keep the divisor, so a wrong
// guess only costs time. Returns none if one number is much longer than the other.
fn skip_ahead(x: Nat, y: Nat) -> (Nat, Nat)? {
  claim if result is some(next) {
    euclid(next.0.value(), next.1.value()) == euclid(x.value(), y.value())
  }

  shift = max(max(x.bit_length(), y.bit_length()) - 126, 0)
  (x_lead, y_lead) = (x.shr(shift).to_integer(), y.shr(shift).to_integer())
  steps = try two_rounds(try x_lead.to_i128(), try y_lead.to_i128())
  next = (distance(steps.a, x, steps.b, y), distance(steps.c, x, steps.d, y))
  proof steps_keep_the_divisor(steps, x.value(), y.value(), next.0.value(), next.1.value())
  next
}

// Guesses the steps that take about 60 bits off these numbers.
fn two_rounds(x: i128, y: i128) -> Steps? {
  claim never panics
  claim if result is some(steps) { steps.can_be_undone() }

  first = try one_round(x, y)
  (next_x, next_y) = (x *% first.a -% y *% first.b, x *% first.c -% y *% first.d)
  second = one_round(max(next_x, 0 -% next_x), max(next_y, 0 -% next_y)) else return first
  Steps {
    a: second.a * first.a + second.b * first.c,
    b: second.a * first.b + second.b * first.d,
    c: second.c * first.a + second.d * first.c,
    d: second.c * first.b + second.d * first.d,
  }
}

// Takes steps on the numbers' leading 64 bits, until too few are left to go by.
fn one_round(x: i128, y: i128) -> Steps? {
  claim never panics
  claim if result is some(steps) { steps.can_be_undone() and steps.is_small() }

  shift = 64 - u64.wrap(max(x, y) >> 64).leading_zeros()
  (x_word, y_word) = (u64.wrap(x >> shift), u64.wrap(y >> shift))
  if min(x_word, y_word) < 1 << 33 { return none }
  var steps = Steps { a: 1, b: 0, c: 0, d: 1 }, high = x_word, low = y_word
  while low >= 1 << 33 {
    decreases low

    // This is why the steps stay small: `high` has at least 34 bits, and the words only 64.
    invariant steps.d * high + steps.b * low == x_word and steps.c * high + steps.a * low == y_word

    times = high / low
    (high, low) = (low, high % low)
    steps = Steps {
      a: steps.c,
      b: steps.d,
      c: steps.a + times * steps.c,
      d: steps.b + times * steps.d,
    }
  }

  steps
}

// Returns the size of `a * x - b * y`.
fn distance(a: u64, x: Nat, b: u64, y: Nat) -> Nat {
  claim result.value() == max(a * x.value() - b * y.value(), b * y.value() - a * x.value())

  x.mul(Nat.from_u64(a)).to_integer().sub(y.mul(Nat.from_u64(b)).to_integer()).magnitude
}
