// Rounding to a scale's step, which doesn't depend on what the components are.

part proofs/rounding

import ./fraction { Fraction, in_lowest_terms }
import ./ratio { Ratio }

// A whole number of any size.
pub spec data Count { value: Int }

pub spec fn is_whole_steps(mass: Ratio, step: Ratio) -> Bool {
  opaque
  any count: Count {
    mass.equals(step.times(Ratio { top: count.value, bottom: 1 }))
  }
}

pub spec fn is_within_a_step(mass: Ratio, exact: Ratio, step: Ratio) -> Bool {
  opaque
  mass.is_below(exact.plus(step)) and exact.is_below(mass.plus(step))
}

// Whether `mass` is at most half a step above `exact`, and less than half a step below it.
pub spec fn is_nearest(mass: Ratio, exact: Ratio, step: Ratio) -> Bool {
  opaque
  half = step.times(Ratio { top: 1, bottom: 2 })
  mass.is_at_most(exact.plus(half)) and exact.is_below(mass.plus(half))
}

// Returns the whole number of steps that's nearest to `exact`, where a half goes up. If that's more
// than `most`, it returns one step less.
pub fn round_to_step(exact: Fraction, step: Fraction, most: Fraction?) -> Fraction {
  proved require not step.value().is_zero()
  proved require if most is some(limit) { exact.value().is_at_most(limit.value()) }

  claim never panics except ["deep recursion"]
  claim is_whole_steps(result.value(), step.value())
  claim is_within_a_step(result.value(), exact.value(), step.value())
  claim if exact.value().is_zero() { result.value().is_zero() }
  claim if most is some(limit) { result.value().is_at_most(limit.value()) }
  claim is_nearest(result.value(), exact.value(), step.value())
    or (most is some(limit)
      and limit.value().is_below(result.value().plus(step.value()))
      and is_nearest(result.value().plus(step.value()), exact.value(), step.value()))

  below = round_down(exact, step)
  above = below.add(step)
  half_step = step.mul(Fraction(1, 2))
  middle = below.add(half_step)
  spec half = step.value().times(Ratio { top: 1, bottom: 2 })
  prove half_step.value().equals(half)
  proof ratio.equal_terms_have_equal_sums(below.value(), below.value(), half_step.value(), half)
  proof one_more_step(below.value(), step.value(), above.value())
  proof between_two_steps(exact.value(), step.value(), below.value(), middle.value(), above.value())
  if most is some(limit) {
    proof stays_within_the_limit(
      exact.value(),
      step.value(),
      below.value(),
      above.value(),
      limit.value(),
    )
    if limit.compare(above) < 0 { return below }
  }

  if exact.compare(middle) < 0 { below } else { above }
}

// Returns the largest whole multiple of `step` that's no more than `number`.
fn round_down(number: Fraction, step: Fraction) -> Fraction {
  proved require not step.value().is_zero()

  claim is_whole_steps(result.value(), step.value())
  claim result.value().is_at_most(number.value())
    and number.value().is_below(result.value().plus(step.value()))

  division = number.numerator.mul(step.denominator).div_rem(number.denominator.mul(step.numerator))
    else panic("the step isn't 0")
  rounded = in_lowest_terms(division.quotient.mul(step.numerator), step.denominator)
  spec count = Count { value: division.quotient.value() }
  proof rounding_down(number.value(), step.value(), count, rounded.value())
  rounded
}
