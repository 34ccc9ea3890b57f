import bytes
import json

test "a share can be written in three ways" {
  expect Share.read(each("12.5%", "0.125", "1/8", "25/2%")) == Share(1, 8)
}

test "a share runs from nothing to everything" {
  expect Share.read("0%") == Share(0, 1) and Share.read("100%") == Share(1, 1)
  expect Share.read(each("100.0001%", "12.5", "4/3", "-1%", "%", "5%%", "5 %")) is none
}

test "a share prints exactly, unless it's asked to round" {
  third: Share = "1/3"
  expect "{Share(1, 8)} {third} {Share(0, 1)} {Share(1, 1)}" == "12.5% 1/3 0% 100%"
  expect third.to_percent(1) == "33.3%" and third.to_percent(0, :up) == "34%"
}

test "what's written reads back" (part: u16, rest: u16) {
  share = Share(part, Int(part) + rest + 1)
  expect Share.read("{share}") == share
  expect json.decode<Share>(json.encode(share)) == share
}

// These powers have nearly 5,000 digits. A denominator that's made of them has a finite decimal,
// which can be over three times as long.
type Twos = Int where 0 <= it <= 16_600
type Fives = Int where 0 <= it <= 7_100

test "a share or a fraction reads back if its two numbers are short enough" (
  top: u32,
  twos: Twos,
  fives: Fives,
) {
  (one, five) = (Nat.from_u64(1), Nat.from_u64(5))
  bottom = each(one.shl(twos), five.pow(fives), five.pow(fives / 2).shl(twos / 2))
    .mul(Nat.from_u64(each(1, 3)))
  small = fraction.in_lowest_terms(Nat.from_u64(top), bottom)
  number = each(small, Fraction(1).checked_sub(small) else small, small.add(Fraction(1)))
  expect Fraction.read("{number}") == number
  if Share.from_fraction(number) is some(share) { expect Share.read("{share}") == share }
}

expect Share(1, 3).compare(Share(1, 2)) < 0 and Share(2, 4).compare("50%") == 0
expect Share(1, 3).complement() == "2/3" and Share(1, 1).complement() == "0%"

test "a percentage takes a half upward" {
  expect Share(1, 8).to_percent(0) == "13%" and Share(1, 8).to_percent(0, :half_even) == "12%"
}

test "a share that's too long to take from outside can still be saved as bytes" {
  long = of_whole(Nat.from_u64(1), Nat.from_u64(3).pow(11_000))
  expect Share.read("{long}") is none
  expect bytes.try_decode<Share>(bytes.encode(long)) == long
}
