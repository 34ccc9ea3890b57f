// How a mixture's scale is kept short. No answer depends on the scale, but every call's time goes
// by its length. The *smallest* scale is the least that makes each count whole, and any factor
// beyond that is *spare*. Finding a spare factor can mean visiting every component.
//
// These calls leave the smallest scale, whatever they're given:
// - `of`, `blend` and `separate` end with `reduce`.
// - `scaled` reduces midway, and then multiplies by a fraction in lowest terms. `take_share`,
//   `take_mass` and `addition_for` go through it.
//
// These may leave a spare factor:
// - `pour`, and so `dilute`, reduces only if what's poured in has at least half as many components
//   as the result. Otherwise each of many small pours would visit a whole tank. A portion has every
//   component, so pouring one back undoes the finer scale that taking it needed. A pour that does
//   reduce keeps the smallest scale if the mixture had it, but may miss an older spare factor.
// - `batch_of`, which makes the batch of a plan or a weighing list, never reduces. Its scale is the
//   least that suits every portion already, and each try would be on a plan's long numbers.
//
// A spare factor does little harm, because it never spreads. Every pour goes through
// `pour_unreduced`, which takes on only the factors that the poured masses need.

part of mixtures

// Changes to the smallest scale.
fn Mixture.reduce(edit self) {
  claim @total_mass().equals((old self).total_mass())
  claim every component: C { @mass(component).equals((old self).mass(component)) }

  @cancel_factors_of(@scale)
}

// Cancels what pouring in `other` has made spare, unless `other` has too few components for that to
// be worth a visit to all of this mixture's.
fn Mixture.reduce_after_pouring(edit self, other: Mixture<C>) {
  claim @total_mass().equals((old self).total_mass())
  claim every component: C { @mass(component).equals((old self).mass(component)) }

  if 2 * other.grains.counts.size >= @grains.counts.size { @cancel_factors_of(other.scale) }
}

// Divides the scale and the counts by the greatest factor that they all share with `number`.
fn Mixture.cancel_factors_of(edit self, number: Nat) {
  claim @total_mass().equals((old self).total_mass())
  claim every component: C { @mass(component).equals((old self).mass(component)) }

  common = @grains.common_factor(gcd(@scale, number))
  if common.to_u64() == 1 { return }
  @grains.divide(common)
  @scale = divide_exactly(@scale, common)
}

// Adds all of `other`. The grains get only as much finer as its masses need, and never coarser.
fn Mixture.pour_unreduced(edit self, other: Mixture<C>) {
  claim @is_sum_of(old self, other)

  MissingFactor { needed, spare } = other.factor_missing_from(@scale)
  scale = @scale.mul(needed)
  other_finer = divide_exactly(scale.mul(spare), other.scale)
  @grains.multiply(needed)
  @grains.add_scaled(other.grains, divisor: spare, factor: other_finer)
  @scale = scale
  spec (own_pieces, other_pieces, joined) = (needed.value(), other_finer.value(), spare.value())
  proof ratio.adding_in_common_units(
    (old self).total_mass(),
    own_pieces,
    other.total_mass(),
    other_pieces,
    joined,
    @total_mass(),
  )
  prove every component: C {
    @mass(component).equals((old self).mass(component).plus(other.mass(component)))
  } by {
    ratio.adding_in_common_units(
      (old self).mass(component),
      own_pieces,
      other.mass(component),
      other_pieces,
      joined,
      @mass(component),
    )
  }
}

// The factor that one mixture's scale has and another scale lacks, in two parts: what the mixture's
// masses need, and what's spare. Passed on, the spare parts of many lots would all multiply.
data MissingFactor { needed: Nat, spare: Nat }

fn Mixture.factor_missing_from(self, scale: Nat) -> MissingFactor {
  proved require scale.value() > 0

  claim result.needed.value() > 0 and @grains.has_factor(result.spare.value())
  claim divides(@scale.value(), scale.value() * result.needed.value() * result.spare.value())

  missing = missing_factor(scale, @scale)
  spare = @grains.common_factor(missing)
  MissingFactor { needed: divide_exactly(missing, spare), spare }
}
