// The arithmetic of planning a batch, which doesn't depend on what the components are. A recipe is
// a mass to take from each source, and all that's asked of it is linear in those masses.
//
// This file chooses between a plan and a refusal, and recipe_rows.stet puts each question that it
// has to the search.

part recipe_refusals, recipe_rows, proofs/recipes_as_points

import big { Nat }
import ./divisors { common_multiple, divide_exactly, divides }
import ./fraction { Fraction, in_lowest_terms }
import ./linear { Form, Point, Vector, dot }
import ./ratio { Ratio }
import ./requests { Range, Recipe, Request, is_within, weighted }
import ./share { Share }
import ./simplex { Constraint, is_no_better, is_solution, leads_up, meets_all, minimize }
import ./wording { range_text }

// A stock, of which the share `counted` goes toward the batch's mass. `limit` is the most that may
// be taken.
pub data Source { counted: Fraction, price: Fraction, limit: Fraction?, scoop_top: Nat }

// Returns the source that keeps the place of a stock that's empty or wholly left out.
//
// None of such a stock counts, but the search needs the batch's mass to grow with every source. So
// its `counted` is made up, as is its scoop. Neither can affect an answer, because its limit is 0,
// and no recipe takes any of it. `Request.has_the_same_answers` proves that.
pub fn Source.unusable(take price: Fraction) -> Source {
  Source { counted: Fraction(1), price, limit: Fraction(0), scoop_top: Nat.from_u64(1) }
}

// A target. `rates` has the share of each source's whole mass that goes toward it.
pub data Band { rates: List<Fraction>, lowest: Share, highest: Share }

// A request in numbers. The search measures each source in scoops, whose mass is its `scoop_top`
// over `scoop_bottom`. recipe_rows.stet says how those two are chosen.
pub data Problem { mass: Fraction, sources: List<Source>, bands: List<Band>, scoop_bottom: Nat }

pub fn Problem.new(
  take mass: Fraction,
  take sources: List<Source>,
  take bands: List<Band>,
) -> Problem {
  claim result.mass == old mass and result.sources == old sources and result.bands == old bands
  claim result.scoop_bottom.value() > 0

  Problem { scoop_bottom: scoop_bottom_for(mass, sources), mass, sources, bands }
}

pub spec fn values(numbers: [Fraction]) -> [Ratio] { numbers.map(number => number.value()) }

pub spec fn recipe_of(masses: [Fraction]) -> Recipe { Recipe { masses: values(masses) } }

pub spec fn Source.most(self) -> Ratio? {
  if @limit is some(limit) { limit.value() } else { none }
}

pub spec fn Band.value(self) -> Range {
  Range { rates: values(@rates), lowest: @lowest.value(), highest: @highest.value() }
}

pub spec fn Problem.value(self) -> Request {
  Request {
    mass: @mass.value(),
    counted: @sources.map(source => source.counted.value()),
    prices: @sources.map(source => source.price.value()),
    limits: @sources.map(source => source.most()),
    ranges: @bands.map(band => band.value()),
  }
}

pub spec fn Problem.is_valid(self) -> Bool {
  @value().is_regular()
    and @scoop_bottom.value() > 0
    and every source in @sources { source.scoop_top.value() > 0 }
}

// Returns the cheapest recipe that takes the most of the first source, then of the second, and so
// on.
pub fn Problem.solve(self) -> List<Fraction> fails NotEnoughStock | UnmetTarget {
  proved require @is_valid()

  claim never panics except ["deep recursion"]
  claim succeeds == @value().can_meet(@bands.size)
  claim (fails NotEnoughStock) == not @value().can_meet(0)
  claim if succeeds { @value().has_plan(recipe_of(result)) }
  claim if fails NotEnoughStock(refusal) {
    refusal.wanted == @mass and @value().has_only(refusal.available.value())
  }

  claim if fails UnmetTarget(refusal) {
    @value().stops_at(refusal.index, refusal.lowest.value(), refusal.highest.value())
  }

  proof @value().fewer_targets_are_easier(0, @bands.size)
  if @available() is some(available) and available.compare(@mass) < 0 {
    proof @value().is_not_met(available.value())
    fail NotEnoughStock { wanted: @mass, available }
  }

  @best(@prices(), :least, @bands.size) else fail @refusal(@first_unmet())
}

fn Problem.prices(self) -> List<Fraction> {
  claim result.size == @sources.size and values(result) == @value().prices

  @sources.map(source => source.price)
}

fn Problem.counted(self) -> List<Fraction> {
  claim result.size == @sources.size and values(result) == @value().counted

  @sources.map(source => source.counted)
}

// Returns the mass of the largest batch that the sources make, or none if there's no limit.
fn Problem.available(self) -> Fraction? {
  proved require @is_valid()

  claim if result is some(available) and available.value().is_below(@mass.value()) {
    @value().has_only(available.value())
  } else {
    @value().can_meet(0)
  }

  var limits = List<Fraction>()
  for i, source in @sources {
    invariant limits.size == i and every j in 0..i { @value().limits[j] == some(limits[j].value()) }

    prove if source.limit is none { @value().can_meet(0) } by { @value().is_met_by_one(i) }
    limits.push(try source.limit)
  }

  prove values(limits) == @value().everything().masses
  available = weighted_sum(limits, @counted())
  prove if @mass.value().is_at_most(available.value()) { @value().can_meet(0) } by {
    @value().is_met_by_all(available.value())
  }

  available
}

// Returns the position of the first band that can't be met together with those before it.
fn Problem.first_unmet(self) -> Size {
  proved require @is_valid(), @value().can_meet(0), not @value().can_meet(@bands.size)

  claim result < @bands.size and @value().can_meet(result) and not @value().can_meet(result + 1)

  var met: Size = 0, unmet: Size = @bands.size
  while unmet - met > 1 {
    decreases unmet - met
    invariant met < unmet <= @bands.size and @value().can_meet(met) and not @value().can_meet(unmet)

    count = (met + unmet) / 2
    if @best(@prices(), :least, count) is none { unmet = count } else { met = count }
  }

  met
}

fn Problem.refusal(self, index: Size) -> UnmetTarget {
  proved require @is_valid(), index < @bands.size
  proved require @value().can_meet(index), not @value().can_meet(index + 1)

  claim result.index == index
    and @value().stops_at(index, result.lowest.value(), result.highest.value())

  UnmetTarget {
    index,
    lowest: @furthest_share(index, :least),
    highest: @furthest_share(index, :most),
  }
}

// Returns the least or the most that a band's share can be, in a recipe that meets those before it.
fn Problem.furthest_share(self, index: Size, aim: Aim) -> Share {
  proved require @is_valid(), index < @bands.size, @value().can_meet(index)

  spec rates = @value().ranges[index].rates
  claim @value().can_give(index, result.value())
  claim every rival: Recipe {
    if @value().allows(rival, index) {
      not aim.prefers(weighted(rival.masses, rates), result.value().times(@mass.value()))
    }
  }

  masses = @best(@bands[index].rates, aim, index) else panic("the earlier bands can be met")
  part = weighted_sum(masses, @bands[index].rates)
  quotient = part.checked_div(@mass) else panic("the batch has some mass")

  spec (exact, furthest) = (weighted(values(masses), rates), quotient.value().times(@mass.value()))
  prove furthest.equals(exact)
  proof @value().part_is_within_the_mass(recipe_of(masses), index, index)
  proof ratio.equal_ratios_compare_alike(furthest, exact, @mass.value())
  proof ratio.a_part_is_a_share(quotient.value(), @mass.value())
  prove every rival: Recipe {
    if @value().allows(rival, index) { not aim.prefers(weighted(rival.masses, rates), furthest) }
  } by {
    ratio.equal_ratios_compare_alike(furthest, exact, weighted(rival.masses, rates))
  }

  Share.from_fraction(quotient) else panic("a part is at most the whole")
}

pub fn weighted_sum(masses: [Fraction], rates: [Fraction]) -> Fraction {
  proved require masses.size == rates.size

  claim result.value().equals(weighted(values(masses), values(rates)))

  var sum = Fraction(0)
  for i, mass in masses {
    invariant sum.value().equals(weighted(values(masses)[..i], values(rates)))

    term = mass.mul(rates[i])
    spec (before, exact) =
      (weighted(values(masses)[..i], values(rates)), mass.value().times(rates[i].value()))
    prove weighted(values(masses)[..i + 1], values(rates)) == before.plus(exact)
    proof ratio.equal_terms_have_equal_sums(sum.value(), before, term.value(), exact)
    sum = sum.add(term)
  }

  sum
}
