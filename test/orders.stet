// Plans a mill's orders one after another, taking each from the bins before the next, and checks
// the answers and the times.

import mixtures { Fraction, Mass, Mixture, Stock, Target, plan_batch, plan_weighing }
import ./helpers { confirm, refusal_of, scrambled, take_out, targets_like, timed_within }

// This is what's promised for each order.
const time_limit = 2s

fn main() {
  Console.print("the slowest small order: {small_orders().ms()} ms")
  Console.print("the slowest large order: {large_orders().ms()} ms")
}

// No bin runs out, so each answer is the one that the full bins give.
fn small_orders() -> Duration {
  full = full_bins()
  var bins = copy full, costs = List<Text>(), slowest = 0s
  for order in 1..=30 {
    targets = targets_for(order, full)
    if order == 21 {
      too_rich = targets[..19] + [Target<Int>.exactly([20], "99%")]
      (refusal, time) = timed_within(time_limit, () => refusal_of("1000", bins, too_rich))
      confirm(refusal.index == 19 and refusal == refusal_of("1000", full, too_rich))
      confirm(refusal.lowest.to_percent(2) == "2.78%" and refusal.highest.to_percent(2) == "5.26%")
      slowest = max(slowest, time)
    }

    (plan, time) = timed_within(time_limit, () => plan_batch("1000", bins, targets))
    confirm(plan.masses == plan_batch("1000", full, targets).masses)
    take_out(plan.masses, edit bins)
    costs.push(plan.cost.to_fixed(2))
    slowest = max(slowest, time)
  }

  confirm(costs[0] == "3289.59" and costs[2] == "3292.98")
  confirm(costs[19] == "3372.67" and costs[29] == "3270.33")
  slowest
}

// Bins run out along the way.
fn large_orders() -> Duration {
  full = full_bins()
  var bins = copy full, costs = List<Text>(), empty_counts = List<Int>(), slowest = 0s
  for order in 1..=30 {
    targets = targets_for(order, full)
    (plan, planning) = timed_within(time_limit, () => plan_batch("100000", bins, targets))
    (_, weighing) =
      timed_within(time_limit, () => plan_weighing("100000", bins, targets, step: "0.1"))
    take_out(plan.masses, edit bins)
    costs.push(plan.cost.to_fixed(2))
    empty_counts.push(bins.count(bin => bin.mixture.is_empty()))
    slowest = max(slowest, max(planning, weighing))
  }

  confirm(costs[10] == "337002.92" and empty_counts[9] == 0 and empty_counts[10] > 0)
  confirm(costs[29] == "513232.42" and empty_counts[29] == 10)
  slowest
}

fn full_bins() -> List<Stock<Int>> {
  List.filled_by(40, i => {
    masses: List<(Int, Mass)> = List.filled_by(25, c => (c + 1, Fraction(scrambled(i + 1, c + 1))))
    Stock(Mixture.of(masses), Fraction(scrambled(i + 1, 0), 1000), :on_hand)
  })
}

// An order asks for the shares of all the bins but the one with its number.
fn targets_for(order: Int, full: [Stock<Int>]) -> List<Target<Int>> {
  targets_like(Mixture.blend((full[..order - 1] + full[order..]).map(bin => bin.mixture)))
}
