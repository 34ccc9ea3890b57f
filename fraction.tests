type Positive = u16 where it > 0

expect Fraction(2, 4) == Fraction(1, 2)
expect Fraction(0, 7) == Fraction(0) and Fraction(0, 7).is_zero()
expect Fraction(1, 10).add(Fraction(2, 10)) == Fraction(3, 10)
expect Fraction(1, 3).checked_sub(Fraction(1, 2)) is none
expect Fraction(1).checked_div(Fraction(0)) is none
expect Fraction.from_big(Nat.from_u64(1), Nat.zero()) is none

test "arithmetic agrees with Ints" (a: u16, b: Positive, c: u16, d: Positive) {
  x = Fraction(a, b)
  y = Fraction(c, d)
  left = Int(a) * d
  right = Int(c) * b
  below = Int(b) * d
  expect x.compare(y) == (left - right).sign()
  expect (x == y) == (left == right)
  expect x.add(y) == Fraction(left + right, below)
  expect x.mul(y) == Fraction(Int(a) * c, below)
  expect x.checked_sub(y) == if left < right { none } else { some(Fraction(left - right, below)) }
  expect x.checked_div(y) == if c == 0 { none } else { some(Fraction(left, right)) }
}

test "numbers outgrow an Int and come back" {
  huge = Fraction(Int.max_value(), 3)
  expect huge.mul(huge).mul(huge).checked_div(huge.mul(huge)) == huge
}
