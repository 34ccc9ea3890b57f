// Does what test/orders.stet does for harder mills. Their figures run from 0.0001 to 9,999, and
// their orders use up much of what there is. Time it with `stet build`, on an idle machine.

import mixtures { Fraction, Mass, Mixture, Share, Stock, Target, plan_batch }
import random
import ../test/helpers { confirm, random_figure, refusal_of, take_out, targets_like, timed_within }

// This is what's promised for each order.
const time_limit = 2s

fn main() {
  for (seed, component_count) in [(38, 21), (132, 25)] {
    time = slowest_order(seed, component_count, "3.2%", empty_count: 10)
    Console.print("the slowest with {component_count} components: {time.ms()} ms")
  }

  wide = slowest_order(12, 1000, "1.6%", empty_count: 1)
  Console.print("the slowest with 1,000 components: {wide.ms()} ms")
}

// Each order is for this share of the full bins. It comes after one that's refused, which is when
// the search has the most to do. At least `empty_count` bins have to run out.
fn slowest_order(seed: Int, component_count: Int, share: Share, empty_count: Int) -> Duration {
  var rng = random.new(seed), bins = List<Stock<Int>>(), slowest = 0s
  for _ in 0..40 {
    masses: List<(Int, Mass)> =
      List.filled_by(component_count, c => (c + 1, random_figure(edit rng, least: 1)))
    bins.push(Stock(Mixture.of(masses), random_figure(edit rng, least: 1), :on_hand))
  }

  total = Mixture.blend(bins.map(bin => bin.mixture)).total()
  mass = Fraction.read(total.mul(share.fraction).to_fixed(0)) else panic("it's a number")
  for _ in 1..=30 {
    sample = Mixture.blend(bins.map(bin => bin.mixture.scaled(Fraction(4 + rng.below(5)))))
    targets = targets_like(sample)
    too_rich = targets[..19] + [Target<Int>.exactly([20], "99%")]
    (refusal, refusing) = timed_within(time_limit, () => refusal_of(mass, bins, too_rich))
    (plan, planning) = timed_within(time_limit, () => plan_batch(mass, bins, targets))
    confirm(refusal.index == 19 and plan.batch.total() == mass)
    take_out(plan.masses, edit bins)
    slowest = max(slowest, max(refusing, planning))
  }

  confirm(bins.count(bin => bin.mixture.is_empty()) >= empty_count)
  slowest
}
