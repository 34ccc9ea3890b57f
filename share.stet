// Parts of a whole. They have a type of their own, so that one can't be passed for a mass.

import big { Nat }
import system
import type_parts { Nothing }
import ./fraction { Fraction }
import ./ratio { Ratio }

// An exact number from 0 to 1, such as a concentration or a recovery rate.
pub type Share { pub readonly fraction: Fraction }
  claim @fraction.numerator.value() <= @fraction.denominator.value()

Share is Equal

// The share's value, for use in claims.
pub spec fn Share.value(self) -> Ratio { @fraction.value() }

// Two shares are `==` exactly when their values are equal.
pub proof fn Share.equals_by_value(self, other: Share) {
  claim (self == other) == @value().equals(other.value())

  @fraction.equals_by_value(other.fraction)
}

// Returns `part` out of `whole`, as in `Share(1, 3)`.
pub fn Share.new(part: Int, whole: Int) -> Share {
  require 0 <= part <= whole, whole > 0

  claim never panics except ["deep recursion"]
  claim result.value().equals(Ratio { top: part, bottom: whole })

  Share { fraction: Fraction(part, whole) }
}

// Returns a fraction as a share, or none if it's more than 1.
pub fn Share.from_fraction(take number: Fraction) -> Share? {
  claim never panics
  claim (result is none) == (number.value().top > number.value().bottom)
  claim if result is some(share) { share.fraction == number }

  if number.numerator.compare(number.denominator) > 0 { none } else { Share { fraction: number } }
}

// Returns the share that `part` is of `whole`, for code that knows it to be one.
pub fn of_whole(part: Nat, whole: Nat) -> Share {
  proved require whole.value() > 0, part.value() <= whole.value()

  claim never panics except ["deep recursion"]
  claim result.value().equals(Ratio { top: part.value(), bottom: whole.value() })

  Share.from_fraction(fraction.in_lowest_terms(part, whole))
    else panic("a part is at most the whole")
}

// Returns what's left of the whole, which is 1 minus this share.
pub fn Share.complement(self) -> Share {
  claim never panics except ["deep recursion"]
  claim result.value().plus(@value()).equals(Ratio { top: 1, bottom: 1 })

  rest = @fraction.denominator.checked_sub(@fraction.numerator) else panic("a share is at most 1")
  Share { fraction: fraction.in_lowest_terms(rest, @fraction.denominator) }
}

// Returns -1, 0 or 1, as this share is less than, equal to or greater than `other`.
pub fn Share.compare(self, other: Share) -> Int {
  claim never panics except ["deep recursion"]
  claim -1 <= result <= 1
  claim (result < 0) == @value().is_below(other.value())
  claim (result == 0) == @value().equals(other.value())

  @fraction.compare(other.fraction)
}

// Returns a rounded percentage, such as "33.3%", for showing to people.
pub fn Share.to_percent(self, places: Size, rounding: Round = :half_up) -> Text {
  claim never panics except ["deep recursion"]

  "{@percentage().to_fixed(places, rounding)}%"
}

// A share prints as a percentage, as in "12.5%", if up to 5,000 places give it exactly, and
// otherwise as "1/3". `read` accepts a fraction's text, with or without a % after it, so "0.5" is
// the same as "50%".
pub Share is Shown, FromText {
  misfit =
    "must be a share from 0 to 1, such as 12.5%, 0.125 or 1/8, with at most 5,000 digits in a row"

  fn text(self) -> Text {
    claim never panics except ["deep recursion"]

    if fraction.short_decimal(@percentage()) is some(digits) { "{digits}%" } else { "{@fraction}" }
  }

  fn read(text: Str) -> Share? {
    claim never panics except ["deep recursion"]

    parse(text, big.max_decimal_digits)
  }

  fn read_saved(text: Str) -> Share? {
    claim never panics except ["deep recursion"]

    parse(text, system.no_limit)
  }
}

// Where a Share is expected, a literal such as "12.5%" is one. It's checked when you build.
pub Share is FromLiteral<()> {
  fn plan(pieces: [Str], _known: [Nothing?]) -> Share fails Refused {
    Share.read(pieces.join(""))
      else fail Refused { message: "expected a share from 0 to 1, such as 12.5%, 0.125 or 1/8" }
  }

  fn fill(plan: Share, .._holes: ()) -> Share { plan }
}

fn Share.percentage(self) -> Fraction { @fraction.mul(Fraction(100)) }

fn parse(text: Str, max_digits: Size) -> Share? {
  number = try fraction.parse(text.trim_suffix("%"), max_digits)
  Share.from_fraction(if text.ends_with("%") { number.mul(Fraction(1, 100)) } else { number })
}
