// Lemmas about the whole numbers of steps on each side of a mass.

part of steps

// `count` is how many whole steps fit in `number`, and `rounded` is that many steps.
proof fn rounding_down(number: Ratio, step: Ratio, count: Count, rounded: Ratio) {
  require number.top >= 0, step.top > 0
  require count.value == (number.top * step.bottom) / (number.bottom * step.top)
  require rounded.equals(Ratio { top: count.value * step.top, bottom: step.bottom })

  claim is_whole_steps(rounded, step)
  claim rounded.is_at_most(number) and number.is_below(rounded.plus(step))

  exact = step.times(Ratio { top: count.value, bottom: 1 })
  prove rounded.equals(exact)
  prove exact.is_at_most(number) and number.is_below(exact.plus(step))
  ratio.equal_terms_have_equal_sums(rounded, exact, step, step)
}

proof fn one_more_step(below: Ratio, step: Ratio, above: Ratio) {
  require is_whole_steps(below, step), above.equals(below.plus(step))

  claim is_whole_steps(above, step)

  prove every count: Count {
    if below.equals(step.times(Ratio { top: count.value, bottom: 1 })) {
      is_whole_steps(above, step)
    }
  } by {
    next = Count { value: count.value + 1 }
    prove above.equals(step.times(Ratio { top: next.value, bottom: 1 }))
    counts_the_steps(above, step, next)
  }
}

proof fn counts_the_steps(mass: Ratio, step: Ratio, count: Count) {
  require mass.equals(step.times(Ratio { top: count.value, bottom: 1 }))

  claim is_whole_steps(mass, step)
}

// A mass is nearest to the step below it if it's under their middle, and else to the one above.
proof fn between_two_steps(exact: Ratio, step: Ratio, below: Ratio, middle: Ratio, above: Ratio) {
  spec half = step.times(Ratio { top: 1, bottom: 2 })

  require step.top > 0, below.top >= 0, below.is_at_most(exact), exact.is_below(below.plus(step))
  require middle.equals(below.plus(half)), above.equals(below.plus(step))

  claim is_within_a_step(below, exact, step)
  claim if exact.is_zero() { below.is_zero() and exact.is_below(middle) }
  claim if exact.is_below(middle) { is_nearest(below, exact, step) }
  claim if middle.is_at_most(exact) {
    is_nearest(below.plus(step), exact, step)
      and is_nearest(above, exact, step)
      and is_within_a_step(above, exact, step)
  }

  ratio.equal_ratios_compare_alike(middle, below.plus(half), exact)
  if middle.is_at_most(exact) {
    ratio.larger_terms_have_larger_sums(below.plus(half), exact, half, half)
    ratio.equal_ratios_compare_alike(
      below.plus(half).plus(half),
      below.plus(step),
      exact.plus(half),
    )
    ratio.equal_ratios_compare_alike(above, below.plus(step), exact.plus(half))
    ratio.equal_ratios_compare_alike(above, below.plus(step), exact)
    half_a_step_up(exact, step, below.plus(step))

    // `above` is the same number in other terms.
    half_a_step_up(exact, step, above)
  }
}

proof fn half_a_step_up(exact: Ratio, step: Ratio, above: Ratio) {
  require step.top > 0, exact.is_below(above)
  require above.is_at_most(exact.plus(step.times(Ratio { top: 1, bottom: 2 })))

  claim is_nearest(above, exact, step) and is_within_a_step(above, exact, step)
}

proof fn stays_within_the_limit(
  exact: Ratio,
  step: Ratio,
  below: Ratio,
  above: Ratio,
  limit: Ratio,
) {
  require below.is_at_most(exact), exact.is_at_most(limit), above.equals(below.plus(step))

  claim below.is_at_most(limit)
  claim limit.is_below(above) == limit.is_below(below.plus(step))
}
