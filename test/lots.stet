// Blends 100,000 lots before and after each has had a sample taken and poured back, and checks the
// answers and the times.

import mixtures { Fraction, Mass, Mixture }
import ./helpers { confirm, timed }

fn main() {
  delivered = List.filled_by(100_000, i => lot(i + 1))
  var sampled = copy delivered
  for edit each_lot in sampled { each_lot.pour(each_lot.take_mass("1")) }
  confirm(sampled == delivered)

  compare("blended at once", delivered, sampled, lots => Mixture.blend(lots))
  compare("poured one by one", delivered, sampled, lots => {
    var silo = Mixture<Int>.new()
    for each_lot in lots { silo.pour(each_lot) }
    silo
  })
}

fn lot(number: Int) -> Mixture<Int> {
  masses: List<(Int, Mass)> =
    List.filled_by(25, c => (c + 1, Fraction(1000 + number * number * (c + 1) % 999_983, 1000)))
  Mixture.of(masses)
}

// The two take turns, and each one's best time counts, since other scripts run beside this one.
fn compare(
  name: Str,
  delivered: [Mixture<Int>],
  sampled: [Mixture<Int>],
  combine: fn([Mixture<Int>]) -> Mixture<Int>,
) {
  var before = 1h, after = 1h
  for _ in 0..5 {
    before = min(before, time_to_fill(() => combine(delivered)))
    after = min(after, time_to_fill(() => combine(sampled)))
    if after <= before * 2 {
      Console.print("{name}: {before.ms()} ms as delivered, and {after.ms()} ms once sampled")
      return
    }
  }

  panic("too slow: {after} against {before}")
}

fn time_to_fill(combine: fn() -> Mixture<Int>) -> Duration {
  (silo, time) = timed(combine)
  confirm(silo.total() == "1249497151.782" and silo.mass_of(1) == "49878351.757")
  time
}
