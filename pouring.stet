// Putting mixtures together.

part of mixtures

// The sum of a component's masses in some mixtures.
pub spec fn combined_mass<C: Key + Copy + Owned>(mixtures: [Mixture<C>], component: C) -> Ratio {
  last = mixtures.last() else return Ratio { top: 0, bottom: 1 }
  combined_mass(mixtures[..mixtures.size - 1], component).plus(last.mass(component))
}

// Whether each component's mass in this mixture is the sum of its masses in `a` and `b`.
pub spec fn Mixture.is_sum_of(self, a: Mixture<C>, b: Mixture<C>) -> Bool {
  @total_mass().equals(a.total_mass().plus(b.total_mass())) and every component: C {
    @mass(component).equals(a.mass(component).plus(b.mass(component)))
  }
}

// Adds all of `other` to this mixture. Like any argument, `other` itself is left as it was.
pub fn Mixture.pour(edit self, other: Mixture<C>) {
  claim never panics except ["deep recursion"]
  claim @is_sum_of(old self, other)

  @pour_unreduced(other)
  @reduce_after_pouring(other)
}

// Returns what you get by pouring all of these together.
pub fn Mixture.blend(mixtures: [Mixture<C>]) -> Mixture<C> {
  claim never panics except ["deep recursion"]
  claim every component: C {
    result.mass(component).equals(combined_mass(mixtures, component))
  }

  // With the final scale from the start, no lot has to multiply all that was added before it.
  var scale = Nat.from_u64(1)
  for mixture in mixtures { scale = scale.mul(mixture.factor_missing_from(scale).needed) }

  var blend = Mixture { grains: Tally<C>.new(), scale }
  for done, mixture in mixtures {
    // The blend holds what's been poured so far.
    invariant every component: C {
      blend.mass(component).equals(combined_mass(mixtures[..done], component))
    }

    spec before = blend
    blend.pour_unreduced(mixture)
    prove every component: C {
      blend.mass(component).equals(combined_mass(mixtures[..done + 1], component))
    } by {
      (earlier, added) = (combined_mass(mixtures[..done], component), mixture.mass(component))
      ratio.equal_terms_have_equal_sums(before.mass(component), earlier, added, added)
    }
  }

  blend.reduce()
  blend
}
