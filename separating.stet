// Taking a different share of each component, as a sieve, a still or a cream separator does.

part of mixtures

// Removes each component at its own recovery rate, and returns what was recovered. The rest stays
// in this mixture. `others` is the rate of any component that isn't in `rates`.
pub fn Mixture.separate(edit self, rates: Map<C, Share>, others: Share) -> Mixture<C> {
  claim never panics except ["deep recursion"]
  claim (old self).is_sum_of(result, self)
  claim every component: C {
    rate = rates.get(component) else others
    result.mass(component).equals((old self).mass(component).times(rate.value()))
  }

  // Each grain is cut into enough pieces for every rate to take a whole number of them.
  var pieces = Nat.from_u64(1)
  for component, _ in @grains.counts {
    rate = rates.get(component) else others
    pieces = common_multiple(pieces, rate.fraction.denominator)
  }

  (taken, left) = @grains.split(pieces, rates, others)
  scale = @scale.mul(pieces)
  var recovered = Mixture { grains: taken, scale }
  self = Mixture { grains: left, scale }
  proof ratio.cutting_finer_keeps_the_sum(
    (old self).total_mass(),
    pieces.value(),
    recovered.total_mass(),
    @total_mass(),
  )
  prove every component: C {
    rate = rates.get(component) else others
    (old self).mass(component).equals(recovered.mass(component).plus(@mass(component)))
      and recovered.mass(component).equals((old self).mass(component).times(rate.value()))
  } by {
    tally.splitting_keeps_the_mass(
      (old self).mass(component),
      pieces.value(),
      rates.get(component) else others,
      recovered.mass(component),
      @mass(component),
    )
  }

  spec (first, second) = (recovered, self)
  recovered.reduce()
  @reduce()
  proof ratio.equal_terms_have_equal_sums(
    first.total_mass(),
    recovered.total_mass(),
    second.total_mass(),
    @total_mass(),
  )
  prove every component: C {
    (old self).mass(component).equals(recovered.mass(component).plus(@mass(component)))
  } by {
    ratio.equal_terms_have_equal_sums(
      first.mass(component),
      recovered.mass(component),
      second.mass(component),
      @mass(component),
    )
  }

  recovered
}
