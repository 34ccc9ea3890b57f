// The words that ranges and refusals use for shares.

import big { Nat }
import ./fraction { Fraction }
import ./share { Share }

// Returns "from 5% up to 12%", "from 40% down to, but not including, 0%", or "only 5%".
pub fn range_text(start: Share, end: Share, includes_end: Bool) -> Text {
  if start == end { return "only {readable(start)}" }
  direction = if start.compare(end) < 0 { "up" } else { "down" }
  to = if includes_end { "to" } else { "to, but not including," }
  "from {readable(start)} {direction} {to} {readable(end)}"
}

// A quotient such as 21/22534 is hard to picture, so it gets a rough percentage too. Zero and any
// other share that prints as a percentage need none.
pub fn readable(bound: Share) -> Text {
  exact = "{bound}"
  if bound.fraction.is_zero() or exact.ends_with("%") { return exact }
  "{exact} (about {bound.to_percent(rough_places(bound.fraction))})"
}

// Returns the places that it takes to reach the second significant digit of this number as a
// percentage, or two if that's more. So 1/30000, which is 0.00333…%, takes four.
//
// Trying one place after another would be slow for thousands of them, so this counts how many
// times the number goes into 1%. If that's over 10 and up to 100, the first digit is in the second
// place. If it's over 100 and up to 1,000, as 300 is for 1/30000, it's in the third, and so on. So
// that place is the length of the largest whole number below the count, here 299. For 1% or more,
// that number is 0, whose one digit gives the two places.
fn rough_places(number: Fraction) -> Size {
  proved require not number.value().is_zero()

  // The count is the denominator over 100 times the numerator. Taking 1 off before dividing keeps
  // the quotient below a count that's whole, and changes no other.
  top = number.denominator.checked_sub(Nat.from_u64(1)) else panic("a denominator isn't 0")
  below_count = top.div_rem(number.numerator.mul(Nat.from_u64(100))) else panic("it isn't 0")
  first_digit_place = below_count.quotient.decimal().size
  first_digit_place + 1
}
