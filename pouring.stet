// Putting mixtures together.

part of mixtures

// The sum of a component's masses in some mixtures.
pub spec fn combined_mass<C: Key + Copy + Owned>(mixtures: [Mixture<C>], component: C) -> Ratio {
  last = mixtures.last() else return Ratio { top: 0, bottom: 1 }
  combined_mass(mixtures[..mixtures.size - 1], component).plus(last.mass(component))
}

// Whether each component's mass in this mixture is the sum of its masses in `a` and `b`.
pub spec fn Mixture.is_sum_of(self, a: Mixture<C>, b: Mixture<C>) -> Bool {
  @total_mass().equals(a.total_mass().plus(b.total_mass())) and every component: C {
    @mass(component).equals(a.mass(component).plus(b.mass(component)))
  }
}

// Adds all of `other` to this mixture. Like any argument, `other` itself is left as it was.
pub fn Mixture.pour(edit self, other: Mixture<C>) {
  claim never panics except ["deep recursion"]
  claim @is_sum_of(old self, other)

  @add(other)

  // Canceling may visit every component, so it's left out after a pour of just a few. A portion has
  // them all, so pouring one back always undoes the finer scale that taking it needed.
  if 2 * other.grains.counts.size >= @grains.counts.size { @cancel(other.scale) }
}

// Adds all of `other`, and only makes the scale as much finer as its masses need.
fn Mixture.add(edit self, other: Mixture<C>) {
  claim @is_sum_of(old self, other)

  (finer, spare) = other.beyond(@scale)
  scale = @scale.mul(finer)
  other_finer = divide_exactly(scale.mul(spare), other.scale)
  @grains.multiply(finer)
  @grains.add_quotients(other.grains, spare, other_finer)
  @scale = scale
  spec (own_pieces, other_pieces, joined) = (finer.value(), other_finer.value(), spare.value())
  proof ratio.adding_in_common_units(
    (old self).total_mass(),
    own_pieces,
    other.total_mass(),
    other_pieces,
    joined,
    @total_mass(),
  )
  prove every component: C {
    @mass(component).equals((old self).mass(component).plus(other.mass(component)))
  } by {
    ratio.adding_in_common_units(
      (old self).mass(component),
      own_pieces,
      other.mass(component),
      other_pieces,
      joined,
      @mass(component),
    )
  }
}

// Splits the factor that this mixture's scale has, and `scale` lacks, into the part that its masses
// need and the part that's spare. Passed on, the spare parts of many lots would all multiply.
fn Mixture.beyond(self, scale: Nat) -> (Nat, Nat) {
  proved require scale.value() > 0

  claim result.0.value() > 0 and @grains.has_factor(result.1.value())
  claim divides(@scale.value(), scale.value() * result.0.value() * result.1.value())

  lacking = missing_factor(scale, @scale)
  spare = @grains.common_factor(lacking)
  (divide_exactly(lacking, spare), spare)
}

// Returns what you get by pouring all of these together.
pub fn Mixture.blend(mixtures: [Mixture<C>]) -> Mixture<C> {
  claim never panics except ["deep recursion"]
  claim every component: C {
    result.mass(component).equals(combined_mass(mixtures, component))
  }

  // With the final scale from the start, no lot has to multiply all that was added before it.
  var scale = Nat.from_u64(1)
  for mixture in mixtures { scale = scale.mul(mixture.beyond(scale).0) }

  var blend = Mixture { grains: Tally<C>.new(), scale }
  for done, mixture in mixtures {
    // The blend holds what's been poured so far.
    invariant every component: C {
      blend.mass(component).equals(combined_mass(mixtures[..done], component))
    }

    spec before = blend
    blend.add(mixture)
    prove every component: C {
      blend.mass(component).equals(combined_mass(mixtures[..done + 1], component))
    } by {
      (earlier, added) = (combined_mass(mixtures[..done], component), mixture.mass(component))
      ratio.equal_terms_have_equal_sums(before.mass(component), earlier, added, added)
    }
  }

  blend.reduce()
  blend
}
