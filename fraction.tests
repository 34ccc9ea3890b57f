import bytes
import json

type Positive = u16 where it > 0

expect Fraction(2, 4) == Fraction(1, 2)
expect Fraction(0, 7) == Fraction(0) and Fraction(0, 7).is_zero()
expect Fraction(1, 10).add(Fraction(2, 10)) == Fraction(3, 10)
expect Fraction(1, 3).checked_sub(Fraction(1, 2)) is none
expect Fraction(1).checked_div(Fraction(0)) is none
expect Fraction.from_big(Nat.from_u64(1), Nat.zero()) is none

test "arithmetic agrees with Ints" (a: u16, b: Positive, c: u16, d: Positive) {
  x = Fraction(a, b)
  y = Fraction(c, d)
  left = Int(a) * d
  right = Int(c) * b
  below = Int(b) * d
  expect x.compare(y) == (left - right).sign()
  expect (x == y) == (left == right)
  expect x.add(y) == Fraction(left + right, below)
  expect x.mul(y) == Fraction(Int(a) * c, below)
  expect x.checked_sub(y) == if left < right { none } else { some(Fraction(left - right, below)) }
  expect x.checked_div(y) == if c == 0 { none } else { some(Fraction(left, right)) }
}

test "numbers outgrow an Int and come back" {
  huge = Fraction(Int.max_value(), 3)
  expect huge.mul(huge).mul(huge).checked_div(huge.mul(huge)) == huge
}

test "a fraction prints as a decimal if it has one" {
  expect "{Fraction(0)} {Fraction(100)} {Fraction(25, 2)}" == "0 100 12.5"
  expect "{Fraction(1, 1024)} {Fraction(1, 3)} {Fraction(7, 30)}" == "0.0009765625 1/3 7/30"
}

test "a finite decimal has all of its digits, however many" {
  expect Fraction(1, 8).finite_decimal() == "0.125" and Fraction(1, 3).finite_decimal() is none
  tiny = in_lowest_terms(Nat.from_u64(1), power_of_ten(5001))
  expect tiny.finite_decimal() == "0.{"0".repeat(5000)}1"
}

test "decimals and quotients are read exactly" {
  expect Fraction.read("0.1") == Fraction(1, 10)
  expect Fraction.read("007.250") == Fraction(29, 4)
  expect Fraction.read("6/4") == Fraction(3, 2)
}

test "anything else is refused" {
  text =
    each("", ".", "/", "-1", "+1", "1.-5", "1/0", "1/2/3", "1.5/2", "1.2.3", "1e3", " 1", "1,5")
  expect Fraction.read(text) is none
}

test "a point or a slash needs a digit on each side" {
  expect Fraction.read(each("1.", ".5", "1/", "/2")) is none
}

test "each run of digits can have 5,000, and no more" {
  (before, after) = each(("", ""), ("", ".5"), ("0.", ""), ("", "/3"), ("1/", ""))
  expect Fraction.read(before + "7".repeat(5000) + after) is not none
  expect Fraction.read(before + "7".repeat(5001) + after) is none
}

test "a decimal prints with up to 5,000 places, and then a quotient takes its place" {
  longest = in_lowest_terms(Nat.from_u64(1), Nat.from_u64(1).shl(5000))
  expect "{longest}".size == 5002 and "{longest.mul("0.5")}" == "1/{Nat.from_u64(1).shl(5001)}"
}

test "the error for a number that's too long names the limit" {
  expect json.decode<Fraction>(json.encode("7".repeat(5001))) fails json.Error(problem)
    and problem.reason.ends_with("at most 5,000 digits in a row")
}

test "a literal is a fraction" {
  mass: Fraction = "12.5"
  expect mass.add("1/3") == Fraction(77, 6)
}

test "what's written reads back" (numerator: u32, denominator: Positive) {
  number = Fraction(numerator, denominator)
  expect Fraction.read("{number}") == number
  expect json.decode<Fraction>(json.encode(number)) == number
}

test "a number that's too long to take from outside can still be saved as bytes" {
  long = Fraction.from_big(power_of_ten(6000), Nat.from_u64(3)) else panic("3 isn't 0")
  expect Fraction.read("{long}") is none
  expect bytes.try_decode<Fraction>(bytes.encode(long)) == long
}

test "rounding for display" {
  expect Fraction(2, 3).to_fixed(2) == "0.67" and Fraction(2, 3).to_fixed(2, :down) == "0.66"
  expect Fraction(5, 2).to_fixed(0) == "3" and Fraction(5, 2).to_fixed(0, :half_even) == "2"
  expect Fraction(9999, 1000).to_fixed(2) == "10.00" and Fraction(0).to_fixed(1) == "0.0"
  expect Fraction(1, 3).to_float() == 1.0 / 3.0
}

type Places = Int where 1 <= it <= 6

test "rounding agrees with Ints" (top: u16, bottom: Positive, places: Places, rounding: Round) {
  unit = 10.pow(places)
  rounded = Int(top).mul_div(unit, bottom, rounding) else panic("that fits in an Int")
  expect Fraction(top, bottom).to_fixed(places, rounding)
    == "{rounded / unit}.{(rounded % unit).zero_pad(places)}"
}

test "a float is the nearest one, or none if there's none that large" {
  (huge, three) = (power_of_ten(400), Nat.from_u64(3))
  expect in_lowest_terms(huge, three).to_float() is none
  expect in_lowest_terms(huge.add(Nat.from_u64(1)), huge.mul(three)).to_float() == 1.0 / 3.0
}
