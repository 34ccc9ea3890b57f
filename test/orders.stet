// Plans a mill's orders one after another, taking each from the bins before the next, and checks
// the answers and the times.

import mixtures {
  Fraction, Mass, Mixture, Share, Stock, Target, UnmetTarget, plan_batch, plan_weighing,
}

// This is what's promised for each order.
const time_limit = 2s

fn main() {
  Console.print("the slowest small order: {small_orders().ms()} ms")
  Console.print("the slowest large order: {large_orders().ms()} ms")
}

// No bin runs out, so each answer is the one that the full bins give.
fn small_orders() -> Duration {
  full = full_bins()
  var bins = copy full, costs = List<Text>(), slowest = 0s
  for order in 1..=30 {
    targets = targets_for(order, full)
    if order == 21 {
      too_rich = targets[..19] + [Target<Int>.exactly([20], "99%")]
      (refusal, time) = timed(() => refusal_of("1000", bins, too_rich))
      confirm(refusal.index == 19 and refusal == refusal_of("1000", full, too_rich))
      confirm(refusal.lowest.to_percent(2) == "2.78%" and refusal.highest.to_percent(2) == "5.26%")
      slowest = max(slowest, time)
    }

    (plan, time) = timed(() => plan_batch("1000", bins, targets))
    confirm(plan.masses == plan_batch("1000", full, targets).masses)
    take_out(plan.masses, edit bins)
    costs.push(plan.cost.to_fixed(2))
    slowest = max(slowest, time)
  }

  confirm(costs[0] == "3289.59" and costs[2] == "3292.98")
  confirm(costs[19] == "3372.67" and costs[29] == "3270.33")
  slowest
}

// Bins run out along the way.
fn large_orders() -> Duration {
  full = full_bins()
  var bins = copy full, costs = List<Text>(), empty_counts = List<Int>(), slowest = 0s
  for order in 1..=30 {
    targets = targets_for(order, full)
    (plan, planning) = timed(() => plan_batch("100000", bins, targets))
    (_, weighing) = timed(() => plan_weighing("100000", bins, targets, step: "0.1"))
    take_out(plan.masses, edit bins)
    costs.push(plan.cost.to_fixed(2))
    empty_counts.push(bins.count(bin => bin.mixture.is_empty()))
    slowest = max(slowest, max(planning, weighing))
  }

  confirm(costs[10] == "337002.92" and empty_counts[9] == 0 and empty_counts[10] > 0)
  confirm(costs[29] == "513232.42" and empty_counts[29] == 10)
  slowest
}

// Returns a number from 1 to 9,973 that looks random.
pub fn figure(bin: Int, component: Int) -> Int {
  var power = 1
  for _ in 0..41 { power = power * (101 * bin + component) % 9973 }
  1 + power
}

fn full_bins() -> List<Stock<Int>> {
  List.filled_by(40, i => {
    masses: List<(Int, Mass)> = List.filled_by(25, c => (c + 1, Fraction(figure(i + 1, c + 1))))
    Stock(Mixture.of(masses), Fraction(figure(i + 1, 0), 1000), :on_hand)
  })
}

// An order asks for the shares of all the bins but the one with its number.
fn targets_for(order: Int, full: [Stock<Int>]) -> List<Target<Int>> {
  targets_like(Mixture.blend((full[..order - 1] + full[order..]).map(bin => bin.mixture)))
}

// Returns a target for each of the first 20 components, at its share to the nearest 0.01%.
pub fn targets_like(sample: Mixture<Int>) -> List<Target<Int>> {
  List.filled_by(20, c => {
    share = sample.share_of(c + 1) else panic("the sample isn't empty")
    Target<Int>.exactly([c + 1], Share.read(share.to_percent(2)) else panic("it's a share"))
  })
}

// Fails if a mass is more than is on hand.
pub fn take_out(masses: [Mass], edit bins: [Stock<Int>]) {
  for i, edit bin in bins { _ = bin.mixture.take_mass(masses[i]) }
}

pub fn refusal_of(mass: Mass, bins: [Stock<Int>], targets: [Target<Int>]) -> UnmetTarget {
  _ = plan_batch(mass, bins, targets) catch UnmetTarget(refusal) { return refusal }
  panic("it wasn't refused")
}

pub fn timed<R: Owned, E>(work: fn() -> R fails E) -> (R, Duration) fails E {
  start = Clock.monotonic()
  answer = work()
  time = Clock.monotonic() - start
  if time > time_limit { panic("too slow: {time}") }
  (answer, time)
}

pub fn confirm(is_right: Bool) {
  if not is_right { panic("wrong answer") }
}
