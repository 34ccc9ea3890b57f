// Taking part of a mixture, with its shares unchanged.

part of mixtures

// More was asked of a mixture than it holds.
pub data NotEnough { wanted: Mass, available: Mass }

pub NotEnough is Shown {
  fn text(self) -> Text {
    claim never panics except ["deep recursion"]

    "can't take {@wanted} from a mixture of {@available}"
  }
}

// Whether each component's mass in this mixture is `factor` times its mass in `original`.
pub spec fn Mixture.is_multiple_of(self, original: Mixture<C>, factor: Ratio) -> Bool {
  @total_mass().equals(original.total_mass().times(factor)) and every component: C {
    @mass(component).equals(original.mass(component).times(factor))
  }
}

// Returns the same recipe in `factor` times the amount, and takes nothing from this mixture.
pub fn Mixture.scaled(self, factor: Fraction) -> Mixture<C> {
  claim never panics except ["deep recursion"]
  claim result.is_multiple_of(self, factor.value())

  // Dividing comes first. In a bin that's been drawn from, the counts share a long factor, which
  // then cancels before anything is multiplied by it.
  var scaled = Mixture { grains: copy @grains, scale: @scale.mul(factor.denominator) }
  scaled.reduce()
  grain = in_lowest_terms(factor.numerator, scaled.scale)
  spec (multiple, reduced, size) = (factor.value(), scaled, grain.value())
  scaled.grains.multiply(grain.numerator)
  scaled.scale = grain.denominator
  proof ratio.dividing_then_multiplying(
    @total_mass(),
    multiple,
    reduced.total_mass(),
    size,
    scaled.total_mass(),
  )
  prove every component: C {
    scaled.mass(component).equals(@mass(component).times(multiple))
  } by {
    ratio.dividing_then_multiplying(
      @mass(component),
      multiple,
      reduced.mass(component),
      size,
      scaled.mass(component),
    )
  }

  scaled
}

// Removes a share of this mixture, and returns it.
pub fn Mixture.take_share(edit self, share: Share) -> Mixture<C> {
  claim never panics except ["deep recursion"]
  claim result.is_multiple_of(old self, share.value())
  claim (old self).is_sum_of(result, self)

  portion = @scaled(share.fraction)
  self = @scaled(share.complement().fraction)
  portion
}

// Removes this much of the mixture, and returns it.
pub fn Mixture.take_mass(edit self, mass: Mass) -> Mixture<C> fails NotEnough {
  claim never panics except ["deep recursion"]
  claim fails == (old self).total_mass().is_below(mass.value())
  claim if fails { identical(self, old self) }
  claim if fails NotEnough(refusal) {
    refusal.wanted == mass and refusal.available.value().equals(@total_mass())
  }

  claim if succeeds {
    result.total_mass().equals(mass.value()) and (old self).is_sum_of(result, self)
  }

  // The portion has the same shares as the mixture did.
  claim if succeeds {
    every component: C {
      result.mass(component)
        .times((old self).total_mass())
        .equals((old self).mass(component).times(mass.value()))
    }
  }

  available = @total()
  if mass.compare(available) > 0 { fail NotEnough { wanted: mass, available } }

  // Only a mass of 0 gets this far with an empty mixture.
  part = mass.checked_div(available) else return Mixture.new()
  spec factor = part.value()
  portion = @take_share(Share.from_fraction(part) else panic("the mass is at most the total"))

  spec whole = (old self).total_mass()
  proof ratio.equal_factors_have_equal_products(factor, factor, whole, available.value())
  prove whole.times(factor) == factor.times(whole)
  prove every component: C {
    portion.mass(component).times(whole).equals((old self).mass(component).times(mass.value()))
  } by {
    ratio.scaling_keeps_proportions(
      (old self).mass(component),
      portion.mass(component),
      whole,
      mass.value(),
      factor,
    )
  }

  portion
}
