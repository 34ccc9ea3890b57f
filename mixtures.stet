// Amounts of mixed material, such as paint, feed, soil or drinks, with exact arithmetic.

pub module

// The public calls also claim that they never panic. That leaves out "deep recursion", since `big`
// multiplies and divides long numbers by halving them, and nothing bounds that depth for the
// prover.
must only panic explicitly

part scales, pouring, portions, separating, shares, targets, planning, weighing
part proofs/pouring_in, proofs/batches, proofs/weighed_batches

import big { Nat }
import ./divisors { common_multiple, divide_exactly, divides, gcd, missing_factor }
import ./dosing { Concentration, Dosing }
import ./fraction { in_lowest_terms }
import ./ratio
import ./recipes { Band, Problem, Source, recipe_of, values, weighted_sum }
import ./requests { weighted }
import ./share
import ./steps { is_nearest, is_whole_steps, is_within_a_step, round_to_step }
import ./tally { Tally }
import ./wording { readable }

// An exact number that's 0 or more.
pub type Fraction = fraction.Fraction

// An amount of material. The unit is up to you, as long as you keep to one.
pub type Mass = Fraction

// An exact number from 0 to 1, such as a concentration or a recovery rate.
pub type Share = share.Share

// How much of an additive may be used: `:unlimited`, or only what's `:on_hand`.
pub type Supply = dosing.Supply

// The range of shares that an additive can give.
pub type Reach = dosing.Reach

// The stocks can't make up a batch's mass.
pub type NotEnoughStock = recipes.NotEnoughStock

// One of a batch's targets can't be met together with those before it.
pub type UnmetTarget = recipes.UnmetTarget

// The numbers that the claims are written in. Only proofs can use them.
pub type Ratio = ratio.Ratio

// What's asked of a batch, one of its targets, and a mass to take from each stock. Only proofs can
// use these.
pub type Request = requests.Request
pub type Range = requests.Range
pub type Recipe = requests.Recipe

// An amount of material, which has a mass of each component. Two mixtures are `==` if those masses
// are. A component that has no mass is the same as one that was never there.
//
// Masses are counted in grains, and `scale` is the number of grains in a unit of mass. It needn't
// be the smallest that makes each count whole, so equal mixtures may have different fields.
// scales.stet says when it is.
pub type Mixture<C: Key + Copy + Owned> { grains: Tally<C>, scale: Nat }
  claim @scale.value() > 0

Mixture<C> is Equal {
  fn equals(self, other: Self) -> Bool {
    claim never panics except ["deep recursion"]
    claim result == every component: C { @mass(component).equals(other.mass(component)) }

    proof @grains.size_settles_it(other.grains)
    prove if every component: C { @mass(component).equals(other.mass(component)) } {
      @grains.is_within(other.grains) and other.grains.is_within(@grains)
    }

    if @grains.counts.size != other.grains.counts.size { return false }
    for component, count in @grains.counts {
      invariant every each: C {
        if @grains.count(each) > 0 and not _rest.has(each) {
          other.grains.count(each) > 0 and @mass(each).equals(other.mass(each))
        }
      }

      is_same = count.mul(other.scale).compare(other.grains.get(component).mul(@scale)) == 0
      prove is_same == @mass(component).equals(other.mass(component))
      if not is_same { return false }
    }

    true
  }
}

// A component's mass, for use in claims.
pub spec fn Mixture.mass(self, component: C) -> Ratio {
  Ratio { top: @grains.count(component), bottom: @scale.value() }
}

// The sum of the components' masses, for use in claims.
pub spec fn Mixture.total_mass(self) -> Ratio {
  Ratio { top: @grains.total.value(), bottom: @scale.value() }
}

// Each component that has some mass, once, in the mixture's order, for use in claims.
pub spec fn Mixture.components(self) -> [C] {
  claim result.all_distinct(component => component)
  claim every component: C { result.has(component) == not @mass(component).is_zero() }

  @grains.counts.keys()
}

// The sum of the masses that a list gives for a component.
pub spec fn listed_mass<C: Key + Copy + Owned>(masses: [(C, Mass)], component: C) -> Ratio {
  (listed, mass) = masses.last() else return Ratio { top: 0, bottom: 1 }
  before = listed_mass(masses[..masses.size - 1], component)
  if listed == component { before.plus(mass.value()) } else { before }
}

// Returns a mixture with nothing in it.
pub fn Mixture.new() -> Mixture<C> {
  claim never panics
  claim result.total_mass().is_zero()
  claim every component: C { result.mass(component).is_zero() }

  Mixture { grains: Tally.new(), scale: Nat.from_u64(1) }
}

// Returns a mixture with these masses. If a component is listed more than once, its masses are
// added up.
pub fn Mixture.of(masses: [(C, Mass)]) -> Mixture<C> {
  claim never panics except ["deep recursion"]
  claim every component: C {
    result.mass(component).equals(listed_mass(masses, component))
  }

  var scale = Nat.from_u64(1)
  for done, (_, mass) in masses {
    invariant every i in 0..done { divides(masses[i].1.denominator.value(), scale.value()) }

    scale = common_multiple(scale, mass.denominator)
  }

  var mixture = Mixture { grains: Tally<C>.new(), scale }
  for done, (component, mass) in masses {
    invariant every each: C { mixture.mass(each).equals(listed_mass(masses[..done], each)) }

    mixture.grains.add(component, mass.numerator.mul(divide_exactly(scale, mass.denominator)))
  }

  mixture.reduce()
  mixture
}

// Returns a component's mass, which is 0 if the mixture has none of it.
pub fn Mixture.mass_of(self, component: C) -> Mass {
  claim never panics except ["deep recursion"]
  claim result.value().equals(@mass(component))

  in_lowest_terms(@grains.get(component), @scale)
}

// Returns the mass of the whole mixture.
pub fn Mixture.total(self) -> Mass {
  claim never panics except ["deep recursion"]
  claim result.value().equals(@total_mass())

  in_lowest_terms(@grains.total, @scale)
}

pub fn Mixture.is_empty(self) -> Bool {
  claim never panics
  claim result == @total_mass().is_zero()

  @grains.total.is_zero()
}

// Returns each component that's present with its mass, in the order that they were added.
pub fn Mixture.masses(self) -> List<(C, Mass)> {
  claim never panics except ["deep recursion"]
  claim result.map(entry => entry.0) == @components()
  claim every (component, mass) in result { mass.value().equals(@mass(component)) }

  // With `map` and a closure here, the proofs in test/imported.sh didn't pass.
  var masses = List<(C, Mass)>()
  for component, count in @grains.counts {
    masses.push((component, in_lowest_terms(count, @scale)))
  }

  masses
}

// A mixture prints as "water: 85, sugar: 12.5".
pub Mixture<C: Shown> is Shown {
  fn text(self) -> Text {
    claim never panics except ["deep recursion"]

    if @is_empty() { return "nothing" }
    @masses().map(((component, mass)) => "{component}: {mass}").join(", ")
  }
}
