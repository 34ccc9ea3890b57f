// Reading and writing fractions. Only `to_fixed` and `to_float` ever round.

part of fraction

// A fraction prints as a decimal, as in "12.5", if it has one of up to 5,000 places, and otherwise
// as "1/3". `read` accepts both forms, with up to 5,000 digits in each run of digits. Formats such
// as JSON use the same text.
pub Fraction is Shown, FromText {
  misfit = "must be a number such as 12, 0.75 or 1/3, with at most 5,000 digits in a row"

  fn text(self) -> Text {
    claim never panics except ["deep recursion"]

    short_decimal(self) else "{@numerator}/{@denominator}"
  }

  fn read(text: Str) -> Fraction? {
    claim never panics except ["deep recursion"]

    parse(text, big.max_decimal_digits)
  }

  fn read_saved(text: Str) -> Fraction? {
    claim never panics except ["deep recursion"]

    parse(text, system.no_limit)
  }
}

// Where a Fraction is expected, a literal such as "12.5" is one. It's checked when you build.
pub Fraction is FromLiteral<()> {
  fn plan(pieces: [Str], _known: [Nothing?]) -> Fraction fails Refused {
    Fraction.read(pieces.join(""))
      else fail Refused { message: "expected a number such as 12, 0.75 or 1/3" }
  }

  fn fill(plan: Fraction, .._holes: ()) -> Fraction { plan }
}

// Returns the number with this many decimal places, for showing to people.
pub fn Fraction.to_fixed(self, places: Size, rounding: Round = :half_up) -> Text {
  claim never panics except ["deep recursion"]

  shifted = @numerator.mul(power_of_ten(places)).to_integer()
  rounded =
    shifted.div_rounded(@denominator.to_integer(), rounding) else panic("a denominator isn't 0")
  digits = rounded.decimal().pad_start(places + 1, '0')
  point = digits.size - places
  if places == 0 { digits } else { "{digits[..point]}.{digits[point..]}" }
}

// Returns the nearest F64, or none if the number is too large for one.
pub fn Fraction.to_float(self) -> F64? {
  claim never panics except ["deep recursion"]

  @numerator.to_integer().divide_to_float(@denominator.to_integer())
}

// Returns all of the number's decimal digits, or none if they never end.
pub fn Fraction.finite_decimal(self) -> Text? {
  claim never panics except ["deep recursion"]

  // If any power of ten is a multiple of the denominator, then this one is.
  places = @denominator.bit_length()
  division = power_of_ten(places).div_rem(@denominator) else panic("a denominator isn't 0")
  if not division.remainder.is_zero() { return none }

  digits = @to_fixed(places)
  last = digits.bytes.find_last_where(digit => digit != '0') else panic("there's a point")
  Text(digits[..=last].trim_suffix("."))
}

// Returns the number's decimal, unless it has more places than `read` accepts. The quotient may
// still fit then, since 1/2^n has n places but under a third as many digits.
pub fn short_decimal(number: Fraction) -> Text? {
  digits = try number.finite_decimal()
  (_, places) = digits.cut('.')
  if places is some(run) and run.size > big.max_decimal_digits { none } else { digits }
}

pub fn parse(text: Str, max_digits: Size) -> Fraction? {
  if text.cut('/') is (above, some(below)) {
    numerator = try Nat.parse_decimal(above, max_digits)
    return Fraction.from_big(numerator, try Nat.parse_decimal(below, max_digits))
  }

  (before_point, after_point) = text.cut('.')
  whole = try Nat.parse_decimal(before_point, max_digits)
  decimals = after_point else "0"
  rest = try Nat.parse_decimal(decimals, max_digits)
  scale = power_of_ten(decimals.size)
  Fraction.from_big(whole.mul(scale).add(rest), scale)
}

fn power_of_ten(exponent: Size) -> Nat { Nat.from_u64(10).pow(exponent) }
