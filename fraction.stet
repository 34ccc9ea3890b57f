// Exact numbers for masses. They have no limit on their size, and can't be negative.

part fraction_text

import big { Nat }
import system
import type_parts { Nothing }
import ./divisors { divide_exactly, euclid, gcd }
import ./ratio { Ratio }

// A rational number that's 0 or more. It's kept in lowest terms, so `==` compares values.
pub type Fraction { pub readonly numerator: Nat, pub readonly denominator: Nat }
  claim @denominator.value() > 0
  claim euclid(@numerator.value(), @denominator.value()) == 1

Fraction is Equal

// The number's value, for use in claims.
pub spec fn Fraction.value(self) -> Ratio {
  Ratio { top: @numerator.value(), bottom: @denominator.value() }
}

// Two fractions are `==` exactly when their values are equal.
pub proof fn Fraction.equals_by_value(self, other: Fraction) {
  claim (self == other) == @value().equals(other.value())

  (a, b) = (@value(), other.value())
  divisors.lowest_terms_are_unique(a.top, a.bottom, b.top, b.bottom)
  @numerator.equals_by_value(other.numerator)
  @denominator.equals_by_value(other.denominator)
}

// Returns a whole number, as in `Fraction(5)`, or a quotient, as in `Fraction(1, 3)`.
pub fn Fraction.new(numerator: Int, denominator: Int = 1) -> Fraction {
  require numerator >= 0, denominator > 0

  claim never panics except ["deep recursion"]
  claim result.value().equals(Ratio { top: numerator, bottom: denominator })

  in_lowest_terms(Nat.from_u64(u64(numerator)), Nat.from_u64(u64(denominator)))
}

// Returns a quotient of numbers of any size, or none if the denominator is 0.
pub fn Fraction.from_big(numerator: Nat, denominator: Nat) -> Fraction? {
  claim never panics except ["deep recursion"]
  claim (result is none) == (denominator.value() == 0)
  claim if result is some(quotient) {
    quotient.value().equals(Ratio { top: numerator.value(), bottom: denominator.value() })
  }

  if denominator.is_zero() { none } else { in_lowest_terms(numerator, denominator) }
}

pub fn Fraction.is_zero(self) -> Bool {
  claim never panics
  claim result == @value().is_zero()

  @numerator.is_zero()
}

// Returns -1, 0 or 1, as this number is less than, equal to or greater than `other`.
pub fn Fraction.compare(self, other: Fraction) -> Int {
  claim never panics except ["deep recursion"]
  claim -1 <= result <= 1
  claim (result < 0) == @value().is_below(other.value())
  claim (result == 0) == @value().equals(other.value())

  @numerator.mul(other.denominator).compare(other.numerator.mul(@denominator))
}

pub fn Fraction.add(self, other: Fraction) -> Fraction {
  claim never panics except ["deep recursion"]
  claim result.value().equals(@value().plus(other.value()))

  sum = @numerator.mul(other.denominator).add(other.numerator.mul(@denominator))
  in_lowest_terms(sum, @denominator.mul(other.denominator))
}

// Returns this number minus `other`, or none if `other` is larger.
pub fn Fraction.checked_sub(self, other: Fraction) -> Fraction? {
  claim never panics except ["deep recursion"]
  claim (result is none) == @value().is_below(other.value())
  claim if result is some(difference) { difference.value().plus(other.value()).equals(@value()) }

  difference = try @numerator.mul(other.denominator).checked_sub(other.numerator.mul(@denominator))
  in_lowest_terms(difference, @denominator.mul(other.denominator))
}

pub fn Fraction.mul(self, other: Fraction) -> Fraction {
  claim never panics except ["deep recursion"]
  claim result.value().equals(@value().times(other.value()))

  in_lowest_terms(@numerator.mul(other.numerator), @denominator.mul(other.denominator))
}

// Returns this number divided by `other`, or none if `other` is 0.
pub fn Fraction.checked_div(self, other: Fraction) -> Fraction? {
  claim never panics except ["deep recursion"]
  claim (result is none) == other.value().is_zero()
  claim if result is some(quotient) { quotient.value().times(other.value()).equals(@value()) }

  Fraction.from_big(@numerator.mul(other.denominator), @denominator.mul(other.numerator))
}

pub fn in_lowest_terms(numerator: Nat, denominator: Nat) -> Fraction {
  proved require denominator.value() > 0

  claim result.value().equals(Ratio { top: numerator.value(), bottom: denominator.value() })

  common = gcd(numerator, denominator)
  (top, bottom) = (divide_exactly(numerator, common), divide_exactly(denominator, common))
  proof divisors.canceling_leaves_no_divisor(
    numerator.value(),
    denominator.value(),
    top.value(),
    bottom.value(),
  )
  Fraction { numerator: top, denominator: bottom }
}
