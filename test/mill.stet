// Plans batches of a mill's size, and larger, and checks the answers and the times.

import mixtures { Fraction, Mass, Mixture, Share, Stock, Supply, Target, plan_batch, plan_weighing }
import random
import ./helpers { confirm, random_figure, refusal_of, timed_within }

// This is what's promised for 40 stocks and 20 targets.
const time_limit = 2s

// The last is the one that's left out, if any is.
const component_count = 25

// `width` is how far a target extends from the share in some batch, in hundredths of a percent.
data Mill { seed: Int, price_count: Int, supply: Supply, width: Int, is_dense: Bool, is_dry: Bool }

fn main() {
  var slowest = 0s
  for seed in 0..72 {
    mill = Mill {
      seed,
      price_count: [1, 2, 10_000][seed % 3],
      width: [0, 1, 100][seed / 3 % 3],
      supply: Supply.all[seed / 9 % 2],
      is_dense: seed / 18 % 2 == 0,
      is_dry: seed >= 36,
    }

    slowest = max(slowest, mill.run())
  }

  Console.print("the slowest mill: {slowest.ms()} ms")
  Console.print("the slowest with many ties: {many_ties().ms()} ms")
  Console.print("1,000 targets: {many_targets().ms()} ms")
  Console.print("300 stocks: {many_stocks(300).ms()} ms")
}

// Plans an order, its weighing list, and the same order with a last target that's refused. Returns
// the longest time.
fn Mill.run(self) -> Duration {
  var rng = random.new(@seed), stocks = List<Stock<Int>>()
  for _ in 0..40 {
    var masses = List<(Int, Mass)>()
    for component in 0..component_count {
      if @is_dense or rng.below(3) == 0 {
        masses.push((component, random_figure(edit rng, least: 0)))
      }
    }

    stocks.push(Stock(Mixture.of(masses), Fraction(rng.below(@price_count), 1000), @supply))
  }

  leaving_out: List<Int> = if @is_dry { [component_count - 1] } else { [] }
  sample = Mixture.blend(stocks.map(stock => stock.mixture))
  mass = Fraction.read(sample.total().mul("0.07").to_fixed(0)) else panic("it's a number")
  var targets = List<Target<Int>>()
  for component in 0..20 {
    share = sample.share_of(component, leaving_out) else panic("the stocks aren't empty")
    middle = share.fraction.mul("10000").to_fixed(0).to_int() else panic("it's a number")
    (lowest, highest) = (Share(max(middle - @width, 0), 10_000), Share(middle + @width, 10_000))
    targets.push(Target.between([component], lowest, highest))
  }

  batch_stocks = stocks.map(stock => Stock(stock.mixture.scaled("0.1"), stock.price, stock.supply))
  (plan, planning) =
    timed_within(time_limit, () => plan_batch(mass, batch_stocks, targets, leaving_out))
  confirm_batch(plan, mass, batch_stocks, targets, leaving_out)

  step = Fraction(1 + rng.below(9999), 10.pow(rng.below(5)))
  (list, weighing) =
    timed_within(time_limit, () => plan_weighing(mass, batch_stocks, targets, step, leaving_out))
  confirm_list(list, plan, step, batch_stocks, targets, leaving_out)

  targets[19] = Target.exactly([19], "99.99%")
  (refusal, refusing) =
    timed_within(time_limit, () => refusal_of(mass, batch_stocks, targets, leaving_out))
  confirm(refusal.index == 19)
  for end in [refusal.lowest, refusal.highest] {
    targets[19] = Target.exactly([19], end)
    confirm_batch(
      plan_batch(mass, batch_stocks, targets, leaving_out),
      mass,
      batch_stocks,
      targets,
      leaving_out,
    )
  }

  max(max(planning, weighing), refusing)
}

// Stocks and targets come in pairs, and have so few different figures that many corners coincide.
fn many_ties() -> Duration {
  var slowest = 0s
  for seed in 0..50 {
    var rng = random.new(seed), stocks = List<Stock<Int>>()
    for _ in 0..20 {
      masses: List<(Int, Mass)> =
        List.filled_by(11, i => (i, Fraction(if i == 10 { 1 } else { rng.below(2) })))
      stock = Stock(Mixture.of(masses), Fraction(rng.below(1 + seed % 2)), :on_hand)
      stocks.extend([stock, stock])
    }

    // Emptying some of the bins meets these exactly.
    sample = Mixture.blend(stocks[seed % 40..].map(stock => stock.mixture))
    targets = List.filled_by(
      20,
      i => Target<Int>.exactly([i / 2], sample.share_of(i / 2) else panic("it isn't empty")),
    )
    (plan, time) = timed_within(time_limit, () => plan_batch(sample.total(), stocks, targets))
    confirm_batch(plan, sample.total(), stocks, targets, [])
    slowest = max(slowest, time)
  }

  slowest
}

fn many_targets() -> Duration {
  stocks = List.filled_by(40, i => Stock(Mixture<Int>.of([(i % 2, "1")])))
  targets = List.filled(1000, Target<Int>.exactly([1], "1/3"))
  (plan, time) = timed_within(time_limit, () => plan_batch("3", stocks, targets))
  confirm(plan.masses[..3] == ["2", "1", "0"])
  time
}

// Each bin that's emptied takes a step of the search.
fn many_stocks(count: Size) -> Duration {
  stocks = List.filled_by(count, i => Stock(Mixture<Int>.of([(i % 2, "1")]), supply: :on_hand))
  targets = [Target<Int>.exactly([1], "50%")]
  (plan, time) = timed_within(time_limit, () => plan_batch(Fraction(count - 2), stocks, targets))
  confirm(plan.masses == List.filled(count - 2, Fraction(1)) + [Fraction(0), Fraction(0)])
  time
}

// Weighs the plan out of the stocks, and checks what that makes.
fn confirm_batch(
  plan: mixtures.Plan<Int>,
  mass: Mass,
  stocks: [Stock<Int>],
  targets: [Target<Int>],
  leaving_out: [Int],
) {
  var batch = weigh_out(plan.masses, stocks)
  confirm(batch == plan.batch)
  _ = batch.separate(Map.of(leaving_out, component => (component, Share(1, 1))), others: "0%")
  confirm(batch.total() == mass)
  for target in targets {
    share = batch.share_of(target.components[0]) else panic("the batch isn't empty")
    confirm(share.compare(target.lowest) >= 0 and share.compare(target.highest) <= 0)
  }
}

// Does the same for a weighing list, and compares its masses with the plan's.
fn confirm_list(
  list: mixtures.WeighingList<Int>,
  plan: mixtures.Plan<Int>,
  step: Mass,
  stocks: [Stock<Int>],
  targets: [Target<Int>],
  leaving_out: [Int],
) {
  for i, mass in list.masses {
    steps = mass.checked_div(step) else panic("the step isn't 0")
    confirm(steps.denominator.to_u64() == 1)
    confirm(
      mass.compare(plan.masses[i].add(step)) < 0 and plan.masses[i].compare(mass.add(step)) < 0
    )
  }

  batch = weigh_out(list.masses, stocks)
  confirm(batch == list.batch)
  var missed = List<mixtures.MissedTarget>()
  for index, target in targets {
    share = batch.share_of(target.components[0], leaving_out)
    is_met =
      share is some(real) and real.compare(target.lowest) >= 0 and real.compare(target.highest) <= 0
    if not is_met { missed.push(mixtures.MissedTarget { index, share }) }
  }

  confirm(missed == list.missed)
}

// Fails if a mass is more than is on hand.
fn weigh_out(masses: [Mass], stocks: [Stock<Int>]) -> Mixture<Int> {
  var batch = Mixture<Int>.new()
  for i, stock in stocks {
    var bin = stock.mixture.scaled(if stock.supply is :on_hand { "1" } else { "1000000" })
    batch.pour(bin.take_mass(masses[i]))
  }

  batch
}
