// A number with a long denominator, like what's left in a bin that plans have been taken from.
fn long(top: u64, bottom: List<u64>) -> Fraction {
  in_lowest_terms(
    Nat.from_u64(top).add(Nat.from_u64(1)),
    Nat.from_limbs(bottom).add(Nat.from_u64(1)),
  )
}

// Returns the longest number that the search multiplies a coordinate by.
fn longest_factor(mass: Fraction, limits: [Fraction]) -> Int {
  sources =
    limits.map(limit => Source { counted: "7/8", price: "1", limit, scoop_top: Nat.from_u64(8) })
  band = Band { rates: limits.map(_ => Fraction(3, 8)), lowest: "1/7", highest: "50%" }
  problem = Problem(mass, sources, [band])
  forms = problem.goals(problem.prices(), :least) + problem.constraints(1).map(rule => rule.form)
  forms.flat_map(form => form.terms.map(term => term.factor.magnitude.bit_length())).max() else 0
}

// A long factor makes each step of the search multiply two long numbers, and reduce their product.
test "the digits of what's on hand, or of what's wanted, don't get into the search's factors" (
  mass: (u64, List<u64>),
  limits: List<(u64, List<u64>)>,
) {
  expect longest_factor(long(mass.0, mass.1), limits.map(((top, bottom)) => long(top, bottom)))
    <= longest_factor("1", limits.map(_ => Fraction(1)))
}
