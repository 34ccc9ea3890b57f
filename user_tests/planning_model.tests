// Compares `plan_batch` with a model that tries every corner of the possible batches. A corner is
// where the batch has its mass, and enough other rules are only just met to fix each stock's mass.
// The model then weighs out the best corner a step at a time, to compare with `plan_weighing`.

import mixtures {
  Fraction, Mixture, NoMass, NotEnoughStock, Share, Stock, Supply, Target, UnmetTarget, plan_batch,
  plan_weighing,
}
import random
import ./numbers { Number, exact, number }

type Part = water | sugar | salt

// With few values, ties and repeats are common.
type Small = Int where 0 <= it <= 4

// Masses are in halves, prices in thirds, and shares in quarters.
data Bin { masses: [Small; 3], price: Small, supply: Supply }
data Aim { parts: List<Part>, lowest: Small, highest: Small }

type Bins = List<Bin> where it.size <= 4
type Aims = List<Aim> where it.size <= 3

data Order { mass: Small, bins: Bins, aims: Aims, leaving_out: List<Part> }

// The rule that a weighted sum of the masses taken is at least `floor`.
data Rule { weights: List<Number>, floor: Number }

fn Rule.reversed(self) -> Rule {
  Rule {
    weights: @weights.map(weight => weight.times(number(-1))),
    floor: @floor.times(number(-1)),
  }
}

fn weighted(weights: [Number], masses: [Number]) -> Number {
  var sum = number(0)
  for i, weight in weights { sum = sum.plus(weight.times(masses[i])) }
  sum
}

fn meets(masses: [Number], rules: [Rule]) -> Bool {
  rules.all(rule => weighted(rule.weights, masses).minus(rule.floor).sign() >= 0)
}

fn Bin.halves(self, parts: [Part], leaving_out: [Part]) -> Int {
  Part.all.sum(part => if parts.has(part) and not leaving_out.has(part) {
    @masses[Int(part)]
  } else {
    0
  })
}

// Returns the share that these parts have of each stock's whole mass.
fn Order.rates(self, parts: [Part], leaving_out: [Part]) -> List<Number> {
  @bins.map(bin => number(bin.halves(parts, leaving_out), max(bin.halves(Part.all, []), 1)))
}

fn Order.mass_rule(self) -> Rule {
  Rule { weights: @rates(Part.all, @leaving_out), floor: number(@mass, 2) }
}

// Returns the rules for the stocks, and for the first `count` targets.
fn Order.rules(self, count: Int) -> List<Rule> {
  var rules = List<Rule>()
  for i, bin in @bins {
    weights = List.filled_by(@bins.size, each => number(if each == i { 1 } else { 0 }))
    rules.push(Rule { weights, floor: number(0) })
    if bin.halves(Part.all, @leaving_out) == 0 {
      rules.push(Rule { weights, floor: number(0) }.reversed())
    } else if bin.supply is :on_hand {
      rules.push(Rule { weights, floor: number(bin.halves(Part.all, []), 2) }.reversed())
    }
  }

  for aim in @aims[..count] {
    weights = @rates(aim.parts, @leaving_out)
    rules.push(Rule { weights, floor: number(aim.lowest * @mass, 8) })
    rules.push(Rule { weights, floor: number(aim.highest * @mass, 8) }.reversed())
  }

  rules
}

// Returns each point where the rules in `tight`, and enough of `others`, are only just met.
fn corners(tight: List<Rule>, others: [Rule]) -> List<List<Number>> {
  if tight.size > tight[0].weights.size { return [] }
  if tight.size == tight[0].weights.size { return [crossing(tight) else return []] }
  var found = List<List<Number>>()
  for i, rule in others { found.append(corners(tight + [rule], others[i + 1..])) }
  found
}

// Solves the rules as equations by Gaussian elimination, if they have just one solution.
fn crossing(rules: [Rule]) -> List<Number>? {
  var rows = rules.map(rule => rule.weights + [rule.floor])
  for i in 0..rows.size {
    rows.swap(i, i + try rows[i..].find_where(row => row[i].sign() != 0))
    unit = rows[i].map(entry => entry.over(rows[i][i]))
    rows = rows.map(row => List.filled_by(row.size, j => row[j].minus(row[i].times(unit[j]))))
    rows[i] = unit
  }

  rows.map(row => row[rows.size])
}

fn is_preferred(masses: [Number], other: [Number], prices: [Number]) -> Bool {
  extra = weighted(prices, masses).minus(weighted(prices, other)).sign()
  if extra != 0 { return extra < 0 }
  for i, mass in masses {
    if mass != other[i] { return mass.minus(other[i]).sign() > 0 }
  }

  false
}

fn Order.stocks(self) -> List<Stock<Part>> {
  @bins.map(
    bin => Stock(
      Mixture<Part>.of(Part.all.map(part => (part, Fraction(bin.masses[Int(part)], 2)))),
      Fraction(bin.price, 3),
      bin.supply,
    )
  )
}

fn Order.targets(self) -> List<Target<Part>> {
  @aims.map(aim => Target.between(aim.parts, Share(aim.lowest, 4), Share(aim.highest, 4)))
}

fn Order.plan(self) -> mixtures.Plan<Part> {
  plan_batch(Fraction(@mass, 2), @stocks(), @targets(), @leaving_out)
}

fn Order.weighing(self, step: Fraction) -> mixtures.WeighingList<Part> {
  plan_weighing(Fraction(@mass, 2), @stocks(), @targets(), step, @leaving_out)
}

// Adds a step for as long as that's no further from the planned mass, and the bin has it.
fn Bin.weigh(self, planned: Number, step: Number) -> Number {
  var mass = number(0)
  loop {
    next = mass.plus(step)
    is_further = next.minus(planned).minus(planned.minus(mass)).sign() > 0
    is_short = @supply is :on_hand and next.minus(number(@halves(Part.all, []), 2)).sign() > 0
    if is_further or is_short { return mass }
    mass = next
  }
}

fn Order.check_weighing(self, planned: [Number], step: Fraction) {
  masses = List.filled_by(@bins.size, i => @bins[i].weigh(planned[i], exact(step)))
  list = @weighing(step)
  expect list.masses.map(mass => exact(mass)) == masses
  expect exact(list.cost) == weighted(@bins.map(bin => number(bin.price, 3)), masses)
  for part in Part.all {
    expect exact(list.batch.mass_of(part)) == weighted(@rates([part], []), masses)
  }

  var missed = List<(Int, Number?)>()
  for index, aim in @aims {
    if masses.all(mass => mass.sign() == 0) {
      missed.push((index, none))
      continue
    }

    share = weighted(@rates(aim.parts, @leaving_out), masses)
      .over(weighted(@rates(Part.all, @leaving_out), masses))
    is_low = share.minus(number(aim.lowest, 4)).sign() < 0
    is_high = share.minus(number(aim.highest, 4)).sign() > 0
    if is_low or is_high { missed.push((index, share)) }
  }

  expect list.missed.map(miss => (Int(miss.index), miss.share.map(share => exact(share.fraction))))
    == missed
}

type Outcome = no_mass | short | unmet | planned

fn Order.check(self) -> Outcome {
  if @mass == 0 {
    expect @plan() fails NoMass(_)
    expect @weighing("1") fails NoMass(_)
    return :no_mass
  }

  var batches =
    corners([@mass_rule()], @rules(@aims.size)).filter(masses => meets(masses, @rules(0)))
  if batches.is_empty() {
    available = number(@bins.sum(bin => bin.halves(Part.all, @leaving_out)), 2)
    expect @plan() fails NotEnoughStock(refusal)
      and (exact(refusal.wanted), exact(refusal.available)) == (number(@mass, 2), available)
    expect @weighing("1") fails NotEnoughStock(same)
      and (exact(same.wanted), exact(same.available)) == (number(@mass, 2), available)
    return :short
  }

  for index, aim in @aims {
    rules = @rules(index + 1)
    left = batches.filter(masses => meets(masses, rules))
    if left.is_empty() {
      rates = @rates(aim.parts, @leaving_out)
      var shares = batches.map(masses => weighted(rates, masses).over(number(@mass, 2)))
      shares.sort_with((a, b) => a.minus(b).sign() < 0)
      expect @plan() fails UnmetTarget(refusal)
        and (refusal.index, exact(refusal.lowest.fraction), exact(refusal.highest.fraction))
          == (index, shares[0], shares[shares.size - 1])
      expect @weighing("1") fails UnmetTarget(same)
        and (same.index, exact(same.lowest.fraction), exact(same.highest.fraction))
          == (index, shares[0], shares[shares.size - 1])
      return :unmet
    }

    batches = left
  }

  prices = @bins.map(bin => number(bin.price, 3))
  batches.sort_with((a, b) => is_preferred(a, b, prices))
  plan = @plan()
  expect plan.masses.map(mass => exact(mass)) == batches[0]
  expect exact(plan.cost) == weighted(prices, batches[0])
  for part in Part.all {
    expect exact(plan.batch.mass_of(part)) == weighted(@rates([part], []), batches[0])
  }

  for sixths in [1, 2, 3, 4, 6, 15] { @check_weighing(batches[0], Fraction(sixths, 6)) }

  :planned
}

test "any small order agrees with the model" (order: Order) { _ = order.check() }

// Generated orders are mostly refused, so these have more stocks and targets that can be met.
test "orders that are likely to be planned agree with the model" {
  var rng = random.new(each(0..8)), outcomes = List<Outcome>()
  for _ in 0..50 {
    var bins = List<Bin>(), aims = List<Aim>()
    for _ in 0..3 + rng.below(2) {
      masses: [Small; 3] = [rng.below(4), rng.below(4), rng.below(4)]
      bins.push(Bin { masses, price: rng.below(3), supply: Supply.all[rng.below(2)] })
    }

    for _ in 0..1 + rng.below(3) {
      lowest = rng.below(3)
      parts: List<Part> = [Part.all[rng.below(3)], Part.all[rng.below(3)]]
      aims.push(Aim { parts, lowest, highest: lowest + rng.below(3) })
    }

    leaving_out: List<Part> = if rng.below(4) == 0 { [:water] } else { [] }
    outcomes.push(Order { mass: 1 + rng.below(4), bins, aims, leaving_out }.check())
  }

  expect outcomes.count(outcome => outcome is :planned) >= 10 and outcomes.has(:unmet)
}
