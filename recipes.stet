// The arithmetic of planning a batch, which doesn't depend on what the components are. A recipe is
// a mass to take from each source, and all that's asked of it is linear in those masses.

part proofs/recipes_as_points

import big { Nat }
import ./divisors { common_multiple, divide_exactly, divides }
import ./fraction { Fraction, in_lowest_terms }
import ./linear { Form, Point, Vector, dot }
import ./ratio { Ratio }
import ./requests { Range, Recipe, Request, is_within, weighted }
import ./share { Share }
import ./simplex { Constraint, is_no_better, is_solution, leads_up, meets_all, minimize }
import ./wording { range_text }

// The stocks can't make up a batch's mass. Neither figure includes the left-out components.
pub data NotEnoughStock { wanted: Fraction, available: Fraction }

pub NotEnoughStock is Shown {
  fn text(self) -> Text {
    claim never panics except ["deep recursion"]

    "can't make a batch of {@wanted} from stocks that have {@available}"
  }
}

// The target at `index`, counting from 0, can't be met together with those before it. In a batch
// that meets those, its share can be `lowest`, `highest` or anything between.
pub data UnmetTarget { index: Size, lowest: Share, highest: Share }

pub UnmetTarget is Shown {
  fn text(self) -> Text {
    claim never panics except ["deep recursion"]

    earlier = if @index == 0 { "" } else { " together with those before it" }
    range = range_text(@lowest, @highest, includes_end: true)
    "can't meet target number {@index + 1}{earlier}: its share can be {range}"
  }
}

// A stock, of which the share `counted` goes toward the batch's mass. `limit` is the most that may
// be taken. The search measures the stock in lots of `unit`, which only affects its speed.
pub data Source { counted: Fraction, price: Fraction, limit: Fraction?, unit: Nat }

// A target. `rates` has the share of each source's whole mass that goes toward it.
pub data Band { rates: List<Fraction>, lowest: Share, highest: Share }

// The search cuts every lot into this many `pieces`, which also only affects its speed.
pub data Problem { mass: Fraction, sources: List<Source>, bands: List<Band>, pieces: Nat }

// What's left in a bin gets a longer denominator with each plan that's taken from it. With pieces
// that make the mass and the limits whole, the search only ever multiplies those by short numbers.
pub fn Problem.new(
  take mass: Fraction,
  take sources: List<Source>,
  take bands: List<Band>,
) -> Problem {
  claim result.mass == old mass and result.sources == old sources and result.bands == old bands
  claim result.pieces.value() > 0

  var pieces = copy mass.denominator
  for source in sources {
    if source.limit is some(limit) { pieces = common_multiple(pieces, limit.denominator) }
  }

  Problem { mass, sources, bands, pieces }
}

pub spec fn values(numbers: [Fraction]) -> [Ratio] { numbers.map(number => number.value()) }

pub spec fn recipe_of(masses: [Fraction]) -> Recipe { Recipe { masses: values(masses) } }

pub spec fn Source.most(self) -> Ratio? {
  if @limit is some(limit) { limit.value() } else { none }
}

pub spec fn Band.value(self) -> Range {
  Range { rates: values(@rates), lowest: @lowest.value(), highest: @highest.value() }
}

pub spec fn Problem.value(self) -> Request {
  Request {
    mass: @mass.value(),
    counted: @sources.map(source => source.counted.value()),
    prices: @sources.map(source => source.price.value()),
    limits: @sources.map(source => source.most()),
    ranges: @bands.map(band => band.value()),
  }
}

pub spec fn Problem.is_valid(self) -> Bool {
  @value().is_regular()
    and @pieces.value() > 0
    and every source in @sources { source.unit.value() > 0 }
}

// Returns the cheapest recipe that takes the most of the first source, then of the second, and so
// on.
pub fn Problem.solve(self) -> List<Fraction> fails NotEnoughStock | UnmetTarget {
  proved require @is_valid()

  claim never panics except ["deep recursion"]
  claim succeeds == @value().can_meet(@bands.size)
  claim (fails NotEnoughStock) == not @value().can_meet(0)
  claim if succeeds { @value().has_plan(recipe_of(result)) }
  claim if fails NotEnoughStock(refusal) {
    refusal.wanted == @mass and @value().has_only(refusal.available.value())
  }

  claim if fails UnmetTarget(refusal) {
    @value().stops_at(refusal.index, refusal.lowest.value(), refusal.highest.value())
  }

  proof @value().fewer_targets_are_easier(0, @bands.size)
  if @available() is some(available) and available.compare(@mass) < 0 {
    proof @value().is_not_met(available.value())
    fail NotEnoughStock { wanted: @mass, available }
  }

  @best(@prices(), :least, @bands.size) else fail @refusal(@first_unmet())
}

pub fn Problem.cost(self, masses: [Fraction]) -> Fraction {
  proved require masses.size == @sources.size

  claim result.value().equals(weighted(values(masses), @value().prices))

  weighted_sum(masses, @prices())
}

fn Problem.prices(self) -> List<Fraction> {
  claim result.size == @sources.size and values(result) == @value().prices

  @sources.map(source => source.price)
}

fn Problem.counted(self) -> List<Fraction> {
  claim result.size == @sources.size and values(result) == @value().counted

  @sources.map(source => source.counted)
}

// Returns the mass of the largest batch that the sources make, or none if there's no limit.
fn Problem.available(self) -> Fraction? {
  proved require @is_valid()

  claim if result is some(available) and available.value().is_below(@mass.value()) {
    @value().has_only(available.value())
  } else {
    @value().can_meet(0)
  }

  var limits = List<Fraction>()
  for i, source in @sources {
    invariant limits.size == i and every j in 0..i { @value().limits[j] == some(limits[j].value()) }

    prove if source.limit is none { @value().can_meet(0) } by { @value().is_met_by_one(i) }
    limits.push(try source.limit)
  }

  prove values(limits) == @value().everything().masses
  available = weighted_sum(limits, @counted())
  prove if @mass.value().is_at_most(available.value()) { @value().can_meet(0) } by {
    @value().is_met_by_all(available.value())
  }

  available
}

// Returns the position of the first band that can't be met together with those before it.
fn Problem.first_unmet(self) -> Size {
  proved require @is_valid(), @value().can_meet(0), not @value().can_meet(@bands.size)

  claim result < @bands.size and @value().can_meet(result) and not @value().can_meet(result + 1)

  var met: Size = 0, unmet: Size = @bands.size
  while unmet - met > 1 {
    decreases unmet - met
    invariant met < unmet <= @bands.size and @value().can_meet(met) and not @value().can_meet(unmet)

    count = (met + unmet) / 2
    if @best(@prices(), :least, count) is none { unmet = count } else { met = count }
  }

  met
}

fn Problem.refusal(self, index: Size) -> UnmetTarget {
  proved require @is_valid(), index < @bands.size
  proved require @value().can_meet(index), not @value().can_meet(index + 1)

  claim result.index == index
    and @value().stops_at(index, result.lowest.value(), result.highest.value())

  UnmetTarget {
    index,
    lowest: @furthest_share(index, :least),
    highest: @furthest_share(index, :most),
  }
}

// Returns the least or the most that a band's share can be, in a recipe that meets those before it.
fn Problem.furthest_share(self, index: Size, aim: Aim) -> Share {
  proved require @is_valid(), index < @bands.size, @value().can_meet(index)

  spec rates = @value().ranges[index].rates
  claim @value().can_give(index, result.value())
  claim every rival: Recipe {
    if @value().allows(rival, index) {
      not aim.prefers(weighted(rival.masses, rates), result.value().times(@mass.value()))
    }
  }

  masses = @best(@bands[index].rates, aim, index) else panic("the earlier bands can be met")
  part = weighted_sum(masses, @bands[index].rates)
  quotient = part.checked_div(@mass) else panic("the batch has some mass")

  spec (exact, furthest) = (weighted(values(masses), rates), quotient.value().times(@mass.value()))
  prove furthest.equals(exact)
  proof @value().part_is_within_the_mass(recipe_of(masses), index, index)
  proof ratio.equal_ratios_compare_alike(furthest, exact, @mass.value())
  proof ratio.a_part_is_a_share(quotient.value(), @mass.value())
  prove every rival: Recipe {
    if @value().allows(rival, index) { not aim.prefers(weighted(rival.masses, rates), furthest) }
  } by {
    ratio.equal_ratios_compare_alike(furthest, exact, weighted(rival.masses, rates))
  }

  Share.from_fraction(quotient) else panic("a part is at most the whole")
}

type Aim = least | most

// Returns the recipe that meets the first `count` bands and has the least or the most of a weighted
// sum, or none if no recipe meets them.
fn Problem.best(self, rates: [Fraction], aim: Aim, count: Size) -> List<Fraction>? {
  proved require @is_valid(), rates.size == @sources.size, count <= @bands.size

  claim (result is not none) == @value().can_meet(count)
  claim if result is some(masses) {
    masses.size == @sources.size and @value().allows(recipe_of(masses), count)
  }

  claim if result is some(masses) {
    every rival: Recipe {
      if @value().allows(rival, count) { aim.ranks(recipe_of(masses), rival, values(rates)) }
    }
  }

  (goals, constraints) = (@goals(rates, aim), @constraints(count))
  point = minimize(@sources.size, goals, constraints) else {
    prove every rival: Recipe { not @value().allows(rival, count) } by {
      if @value().allows(rival, count) { @locates_a_solution(rival, count, constraints) }
    }

    return none
  }

  proof @solution_is_allowed(point.value(), count, constraints)
  masses = @masses_at(point)
  prove every rival: Recipe {
    if @value().allows(rival, count) { aim.ranks(recipe_of(masses), rival, values(rates)) }
  } by {
    // A rival's point is a solution, so the search found one that's no worse.
    @locates_a_solution(rival, count, constraints)

    // The goals order those points as the aim orders their recipes.
    prove is_no_better(@point_of(rival.masses), point.value(), goals)
    @goals_rank_recipes(
      goals,
      values(rates),
      aim,
      count,
      point.value(),
      recipe_of(masses),
      @point_of(rival.masses),
      rival,
    )
  }

  masses
}

fn Problem.goals(self, rates: [Fraction], aim: Aim) -> List<Form> {
  proved require @is_valid(), rates.size == @sources.size

  claim every goal in result { goal.fits(@sources.size) }
  claim @has_goals(result, values(rates), aim)
  claim every axis: Vector {
    every i in 0..@sources.size {
      if axis.is_axis(i) { leads_up(result.map(goal => goal.value(axis))) }
    }
  }

  // Every recipe has the same mass, so the first goal decides nothing. It's there because the
  // search needs one that grows with each source.
  (mass, sum) = (@row(@counted()), @row(rates))
  spec (mass_row, sum_row) = (mass, sum)
  var goals: List<Form> = [mass.form, if aim is :least { sum.form } else { sum.form.negated() }]
  spec start = goals
  for i, source in @sources {
    invariant goals.size == i + 2 and goals[0] == start[0] and goals[1] == start[1]
    invariant every j in 0..i { @is_tie_break(goals[j + 2], j) }

    goals.push(Form.single(i, source.unit).negated())
  }

  proof @row_makes_a_goal(goals[0], mass_row, @value().counted, :least)
  proof @row_makes_a_goal(goals[1], sum_row, values(rates), aim)
  goals
}

fn Problem.constraints(self, count: Size) -> List<Constraint> {
  proved require @is_valid(), count <= @bands.size

  claim all_fit(result, @sources.size) and @has_constraints(result, count)

  supply = @supply_constraints()
  var constraints = supply + @between(@counted(), @mass, @mass)

  for i in 0..count {
    invariant all_fit(constraints, @sources.size) and @has_constraints(constraints, i)

    band = @bands[i]
    prove @value().ranges[i].rates.size == band.rates.size
    (lowest, highest) = (band.lowest.fraction.mul(@mass), band.highest.fraction.mul(@mass))
    range = @between(band.rates, lowest, highest)
    proof @band_adds_constraints(constraints, i, range, lowest.value(), highest.value())
    constraints.append(range)
  }

  constraints
}

fn Problem.supply_constraints(self) -> List<Constraint> {
  proved require @is_valid()

  claim all_fit(result, @sources.size)
  claim every vector: Vector {
    every recipe: Recipe {
      if @locates(vector, recipe) { meets_all(vector, result) == @value().can_supply(recipe) }
    }
  }

  var constraints = List<Constraint>()
  for i in 0..@sources.size {
    invariant every vector: Vector {
      every recipe: Recipe {
        if @locates(vector, recipe) {
          meets_all(vector, constraints)
            == every j in 0..i { is_within(recipe.masses[j], @sources[j].most()) }
        }
      }
    }

    constraints.append(@sources[i].constraints(i, @pieces))
  }

  constraints
}

fn Source.constraints(self, index: Size, pieces: Nat) -> List<Constraint> {
  proved require pieces.value() > 0

  claim all_fit(result, index + 1)
  claim every vector: Vector {
    every mass: Ratio {
      if @has_mass(vector, index, pieces, mass) {
        meets_all(vector, result) == is_within(mass, @most())
      }
    }
  }

  taken = Form.single(index, @unit)
  floor = Constraint.at_least(taken, Fraction(0))
  prove every vector: Vector {
    every mass: Ratio {
      if @has_mass(vector, index, pieces, mass) {
        (floor.form.value(vector) >= 0) == (mass.top >= 0)
      }
    }
  }

  limit = @limit else return [floor]
  most = in_lowest_terms(limit.numerator.mul(pieces), limit.denominator)
  ceiling = Constraint.at_most(taken, most)
  prove every vector: Vector {
    every mass: Ratio {
      if @has_mass(vector, index, pieces, mass) {
        (ceiling.form.value(vector) >= 0) == mass.is_at_most(limit.value())
      }
    }
  } by {
    if @has_mass(vector, index, pieces, mass) {
      ratio.finer_units_keep_the_order(
        mass,
        limit.value(),
        pieces.value(),
        Ratio { top: @unit.value() * vector.top(index), bottom: vector.bottom },
        most.value(),
      )
    }
  }

  [floor, ceiling]
}

// Returns the constraints that keep a weighted sum from `lowest` to `highest`.
fn Problem.between(
  self,
  rates: [Fraction],
  lowest: Fraction,
  highest: Fraction,
) -> List<Constraint> {
  proved require @is_valid(), rates.size == @sources.size

  claim all_fit(result, @sources.size)
  claim @keeps_between(result, values(rates), lowest.value(), highest.value())

  row = @row(rates)
  scale = in_lowest_terms(row.scale, Nat.from_u64(1))
  (low, high) = (lowest.mul(scale), highest.mul(scale))
  (floor, ceiling) = (Constraint.at_least(row.form, low), Constraint.at_most(row.form, high))
  prove every vector: Vector {
    every recipe: Recipe {
      if @locates(vector, recipe) {
        sum = weighted(recipe.masses, values(rates))
        (floor.form.value(vector) >= 0) == lowest.value().is_at_most(sum)
          and (ceiling.form.value(vector) >= 0) == sum.is_at_most(highest.value())
      }
    }
  } by {
    if @locates(vector, recipe) {
      sum = weighted(recipe.masses, values(rates))
      row.compares_scaled(vector, sum, lowest.value(), scale.value(), low.value())
      row.compares_scaled(vector, sum, highest.value(), scale.value(), high.value())
    }
  }

  [floor, ceiling]
}

fn Problem.masses_at(self, point: Point) -> List<Fraction> {
  proved require point.tops.size == @sources.size, point.bottom.value() > 0, @pieces.value() > 0
  proved require every top in point.value().tops { top >= 0 }

  claim @locates(point.value(), recipe_of(result))

  bottom = @pieces.mul(point.bottom.magnitude)
  var masses = List<Fraction>()
  for i, source in @sources {
    invariant masses.size == i and every j in 0..i {
      @sources[j].has_mass(point.value(), j, @pieces, masses[j].value())
    }

    masses.push(in_lowest_terms(point.tops[i].magnitude.mul(source.unit), bottom))
  }

  masses
}

// A form whose value is `scale` times some weighted sum of a recipe's masses.
data Row { form: Form, scale: Nat }

// Returns the row that adds up each source's mass times its rate.
fn Problem.row(self, rates: [Fraction]) -> Row {
  proved require @is_valid(), rates.size == @sources.size

  claim result.form.fits(@sources.size) and @measures(result, values(rates))
  claim every axis: Vector {
    every i in 0..rates.size {
      if axis.is_axis(i) and values(rates)[i].top > 0 { result.form.value(axis) > 0 }
    }
  }

  var per_lot = List<Fraction>(), scale = Nat.from_u64(1)
  for i, source in @sources {
    invariant per_lot.size == i and scale.value() > 0
    invariant every j in 0..i { divides(per_lot[j].denominator.value(), scale.value()) }
    invariant every j in 0..i {
      @sources[j].has_lot_rate(rates[j].value(), per_lot[j].value())
    }

    rate = in_lowest_terms(rates[i].numerator.mul(source.unit), rates[i].denominator)
    scale = common_multiple(scale, rate.denominator)
    per_lot.push(rate)
  }

  var factors = List<Nat>()
  for i, rate in per_lot {
    invariant factors.size == i and @has_factors(factors, scale.value(), values(rates))

    factor = rate.numerator.mul(divide_exactly(scale, rate.denominator))
    prove rate.value().equals(Ratio { top: factor.value(), bottom: scale.value() })
    prove @sources[i].has_lot_rate(rates[i].value(), Ratio {
      top: factor.value(),
      bottom: scale.value(),
    })

    factors.push(factor)
  }

  row = Row { form: Form.of(factors), scale: scale.mul(@pieces) }
  proof @factors_make_a_row(row, factors, scale.value(), values(rates))
  row
}

pub fn weighted_sum(masses: [Fraction], rates: [Fraction]) -> Fraction {
  proved require masses.size == rates.size

  claim result.value().equals(weighted(values(masses), values(rates)))

  var sum = Fraction(0)
  for i, mass in masses {
    invariant sum.value().equals(weighted(values(masses)[..i], values(rates)))

    term = mass.mul(rates[i])
    spec (before, exact) =
      (weighted(values(masses)[..i], values(rates)), mass.value().times(rates[i].value()))
    prove weighted(values(masses)[..i + 1], values(rates)) == before.plus(exact)
    proof ratio.equal_terms_have_equal_sums(sum.value(), before, term.value(), exact)
    sum = sum.add(term)
  }

  sum
}
