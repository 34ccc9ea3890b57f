// The arithmetic of planning a batch, which doesn't depend on what the components are. A recipe is
// a mass to take from each source, and all that's asked of it is linear in those masses.

import big { Nat }
import ./divisors { common_multiple, divide_exactly }
import ./dosing { Reach }
import ./fraction { Fraction, in_lowest_terms }
import ./linear { Form, Point }
import ./share { Share }
import ./simplex { Constraint, minimize }

// The stocks can't make up a batch's mass. Neither figure includes the left-out components.
pub data NotEnoughStock { wanted: Fraction, available: Fraction }

pub NotEnoughStock is Shown {
  fn text(self) -> Text {
    claim never panics except ["deep recursion"]

    "can't make a batch of {@wanted} from stocks that have {@available}"
  }
}

// The target at `index`, counting from 0, can't be met together with those before it. In a batch
// that meets those, its share can be `lowest`, `highest` or anything between.
pub data UnmetTarget { index: Size, lowest: Share, highest: Share }

pub UnmetTarget is Shown {
  fn text(self) -> Text {
    claim never panics except ["deep recursion"]

    earlier = if @index == 0 { "" } else { " together with those before it" }
    range = Reach { current: @lowest, limit: @highest, includes_limit: true }
    "can't meet target number {@index + 1}{earlier}: its share can be {range}"
  }
}

// A stock, of which the share `counted` goes toward the batch's mass. `limit` is the most that may
// be taken. The search measures the stock in lots of `unit`, which only affects its speed.
pub data Source { counted: Fraction, price: Fraction, limit: Fraction?, unit: Nat }

// A target. `rates` has the share of each source's whole mass that goes toward it.
pub data Band { rates: List<Fraction>, lowest: Share, highest: Share }

pub data Problem { mass: Fraction, sources: List<Source>, bands: List<Band> }

// Returns the cheapest recipe that takes the most of the first source, then of the second, and so
// on.
pub fn Problem.solve(self) -> List<Fraction> fails NotEnoughStock | UnmetTarget {
  if @available() is some(available) and available.compare(@mass) < 0 {
    fail NotEnoughStock { wanted: @mass, available }
  }

  @best(@row(@prices()).form, @bands.size) else fail @refusal(@first_unmet())
}

pub fn Problem.cost(self, masses: [Fraction]) -> Fraction { weighted_sum(masses, @prices()) }

fn Problem.prices(self) -> List<Fraction> { @sources.map(source => source.price) }

fn Problem.counted(self) -> List<Fraction> { @sources.map(source => source.counted) }

// Returns the mass of the largest batch that the sources make, or none if there's no limit.
fn Problem.available(self) -> Fraction? {
  var limits = List<Fraction>()
  for source in @sources { limits.push(try source.limit) }
  weighted_sum(limits, @counted())
}

// Returns the position of the first band that can't be met together with those before it.
fn Problem.first_unmet(self) -> Size {
  goal = @row(@prices()).form
  var met: Size = 0, unmet: Size = @bands.size
  while unmet - met > 1 {
    count = (met + unmet) / 2
    if @best(goal, count) is none { unmet = count } else { met = count }
  }

  met
}

fn Problem.refusal(self, index: Size) -> UnmetTarget {
  goal = @row(@bands[index].rates).form
  least = @best(goal, index) else panic("the earlier bands can be met")
  most = @best(goal.negated(), index) else panic("the earlier bands can be met")
  UnmetTarget { index, lowest: @share_in(least, index), highest: @share_in(most, index) }
}

fn Problem.share_in(self, masses: [Fraction], index: Size) -> Share {
  part = weighted_sum(masses, @bands[index].rates)
  Share.from_fraction(part.checked_div(@mass) else panic("the batch has some mass"))
    else panic("a part is at most the whole")
}

// Returns the recipe that meets the first `count` bands with the least value of `goal`, or none if
// no recipe meets them.
fn Problem.best(self, goal: Form, count: Size) -> List<Fraction>? {
  // Every recipe has the same mass, so this goal decides nothing. It comes first because the search
  // needs one that grows with each source.
  var goals: List<Form> = [@row(@counted()).form, goal]
  for i, source in @sources { goals.push(Form.single(i, source.unit).negated()) }
  @masses_at(try minimize(@sources.size, goals, @constraints(count)))
}

fn Problem.constraints(self, count: Size) -> List<Constraint> {
  var constraints = @row(@counted()).between(@mass, @mass)
  for i, source in @sources {
    taken = Form.single(i, source.unit)
    constraints.push(Constraint.at_least(taken, Fraction(0)))
    if source.limit is some(limit) { constraints.push(Constraint.at_most(taken, limit)) }
  }

  for band in @bands[..count] {
    (lowest, highest) = (band.lowest.fraction.mul(@mass), band.highest.fraction.mul(@mass))
    constraints.append(@row(band.rates).between(lowest, highest))
  }

  constraints
}

fn Problem.masses_at(self, point: Point) -> List<Fraction> {
  var masses = List<Fraction>()
  for i, source in @sources {
    masses.push(in_lowest_terms(point.tops[i].magnitude.mul(source.unit), point.bottom.magnitude))
  }

  masses
}

// A form whose value is `scale` times some weighted sum of a recipe's masses.
data Row { form: Form, scale: Nat }

// Returns the row that adds up each source's mass times its rate.
fn Problem.row(self, rates: [Fraction]) -> Row {
  var per_lot = List<Fraction>(), scale = Nat.from_u64(1)
  for i, source in @sources {
    rate = in_lowest_terms(rates[i].numerator.mul(source.unit), rates[i].denominator)
    scale = common_multiple(scale, rate.denominator)
    per_lot.push(rate)
  }

  factors = per_lot.map(rate => rate.numerator.mul(divide_exactly(scale, rate.denominator)))
  Row { form: Form.of(factors), scale }
}

fn Row.between(self, lowest: Fraction, highest: Fraction) -> List<Constraint> {
  scale = in_lowest_terms(@scale, Nat.from_u64(1))
  [Constraint.at_least(@form, lowest.mul(scale)), Constraint.at_most(@form, highest.mul(scale))]
}

fn weighted_sum(masses: [Fraction], rates: [Fraction]) -> Fraction {
  var sum = Fraction(0)
  for i, mass in masses { sum = sum.add(mass.mul(rates[i])) }
  sum
}
