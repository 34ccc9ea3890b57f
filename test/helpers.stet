// What the timed scripts here and in slow/ share. This has no main, so it isn't a script itself.

import mixtures { Fraction, Mass, Mixture, Share, Stock, Target, UnmetTarget, plan_batch }
import random

pub fn confirm(is_right: Bool) {
  if not is_right { panic("wrong answer") }
}

// Returns the work's answer, and how long it took.
pub fn timed<R: Owned, E>(work: fn() -> R fails E) -> (R, Duration) fails E {
  start = Clock.monotonic()
  answer = work()
  (answer, Clock.monotonic() - start)
}

// Does the same, but panics if that was longer than `limit`.
pub fn timed_within<R: Owned, E>(limit: Duration, work: fn() -> R fails E) -> (R, Duration)
    fails E {
  (answer, time) = timed(work)
  if time > limit { panic("too slow: {time}") }
  (answer, time)
}

// Returns four digits, from `least` to 9999, with the point anywhere among them.
pub fn random_figure(edit rng: random.Rng, least: Int) -> Fraction {
  Fraction(least + rng.below(10_000 - least), 10.pow(rng.below(5)))
}

// Returns a number from 1 to 9,973 that looks random.
pub fn scrambled(bin: Int, component: Int) -> Int {
  var power = 1
  for _ in 0..41 { power = power * (101 * bin + component) % 9973 }
  1 + power
}

// Returns a target for each of the components 1 to 20, at its share to the nearest 0.01%.
pub fn targets_like(sample: Mixture<Int>) -> List<Target<Int>> {
  List.filled_by(20, c => {
    share = sample.share_of(c + 1) else panic("the sample isn't empty")
    Target<Int>.exactly([c + 1], Share.read(share.to_percent(2)) else panic("it's a share"))
  })
}

// Fails if a mass is more than is on hand.
pub fn take_out(masses: [Mass], edit bins: [Stock<Int>]) {
  for i, edit bin in bins { _ = bin.mixture.take_mass(masses[i]) }
}

pub fn refusal_of(
  mass: Mass,
  stocks: [Stock<Int>],
  targets: [Target<Int>],
  leaving_out: [Int] = [],
) -> UnmetTarget {
  _ = plan_batch(mass, stocks, targets, leaving_out) catch UnmetTarget(refusal) { return refusal }
  panic("it wasn't refused")
}
