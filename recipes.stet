// The arithmetic of planning a batch, which doesn't depend on what the components are. A recipe is
// a mass to take from each source, and all that's asked of it is linear in those masses.

import big { Nat }
import ./divisors { common_multiple, divide_exactly }
import ./fraction { Fraction, in_lowest_terms }
import ./linear { Form, Point }
import ./simplex { Constraint, minimize }

// The stocks can't make up a batch's mass. Neither figure includes the left-out components.
pub data NotEnoughStock { wanted: Fraction, available: Fraction }

pub NotEnoughStock is Shown {
  fn text(self) -> Text {
    claim never panics except ["deep recursion"]

    "can't make a batch of {@wanted} from stocks that have {@available}"
  }
}

// A stock, of which the share `counted` goes toward the batch's mass. `limit` is the most that may
// be taken. The search measures the stock in lots of `unit`, which only affects its speed.
pub data Source { counted: Fraction, price: Fraction, limit: Fraction?, unit: Nat }

pub data Problem { mass: Fraction, sources: List<Source> }

// Returns the cheapest recipe that takes the most of the first source, then of the second, and so
// on.
pub fn Problem.solve(self) -> List<Fraction> fails NotEnoughStock {
  if @available() is some(available) and available.compare(@mass) < 0 {
    fail NotEnoughStock { wanted: @mass, available }
  }

  @best(@row(@prices()).form) else panic("the sources can make up the mass")
}

pub fn Problem.cost(self, masses: [Fraction]) -> Fraction { weighted_sum(masses, @prices()) }

fn Problem.prices(self) -> List<Fraction> { @sources.map(source => source.price) }

fn Problem.counted(self) -> List<Fraction> { @sources.map(source => source.counted) }

// Returns the mass of the largest batch that the sources make, or none if there's no limit.
fn Problem.available(self) -> Fraction? {
  var limits = List<Fraction>()
  for source in @sources { limits.push(try source.limit) }
  weighted_sum(limits, @counted())
}

// Returns the recipe with the least value of `goal`, or none if there's no recipe.
fn Problem.best(self, goal: Form) -> List<Fraction>? {
  // Every recipe has the same mass, so this goal decides nothing. It comes first because the search
  // needs one that grows with each source.
  var goals: List<Form> = [@row(@counted()).form, goal]
  for i, source in @sources { goals.push(Form.single(i, source.unit).negated()) }
  @masses_at(try minimize(@sources.size, goals, @constraints()))
}

fn Problem.constraints(self) -> List<Constraint> {
  var constraints = @row(@counted()).between(@mass, @mass)
  for i, source in @sources {
    taken = Form.single(i, source.unit)
    constraints.push(Constraint.at_least(taken, Fraction(0)))
    if source.limit is some(limit) { constraints.push(Constraint.at_most(taken, limit)) }
  }

  constraints
}

fn Problem.masses_at(self, point: Point) -> List<Fraction> {
  var masses = List<Fraction>()
  for i, source in @sources {
    masses.push(in_lowest_terms(point.tops[i].magnitude.mul(source.unit), point.bottom.magnitude))
  }

  masses
}

// A form whose value is `scale` times some weighted sum of a recipe's masses.
data Row { form: Form, scale: Nat }

// Returns the row that adds up each source's mass times its rate.
fn Problem.row(self, rates: [Fraction]) -> Row {
  var per_lot = List<Fraction>(), scale = Nat.from_u64(1)
  for i, source in @sources {
    rate = in_lowest_terms(rates[i].numerator.mul(source.unit), rates[i].denominator)
    scale = common_multiple(scale, rate.denominator)
    per_lot.push(rate)
  }

  factors = per_lot.map(rate => rate.numerator.mul(divide_exactly(scale, rate.denominator)))
  Row { form: Form.of(factors), scale }
}

fn Row.between(self, lowest: Fraction, highest: Fraction) -> List<Constraint> {
  scale = in_lowest_terms(@scale, Nat.from_u64(1))
  [Constraint.at_least(@form, lowest.mul(scale)), Constraint.at_most(@form, highest.mul(scale))]
}

fn weighted_sum(masses: [Fraction], rates: [Fraction]) -> Fraction {
  var sum = Fraction(0)
  for i, mass in masses { sum = sum.add(mass.mul(rates[i])) }
  sum
}
