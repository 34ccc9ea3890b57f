// Checks the answer and the time of a refusal from stocks whose 100 masses are all quotients.

import mixtures { Fraction, Mass, Mixture, Stock, Target }
import ./helpers { confirm, refusal_of, scrambled, targets_like, timed_within }

// This is what README.md gives for such a request.
const time_limit = 60s

fn main() {
  bins = List.filled_by(40, i => bin(i + 1))
  targets = targets_like(Mixture.blend(bins.map(stock => stock.mixture)))
  too_rich = targets[..19] + [Target<Int>.exactly([20], "99%")]
  (refusal, time) = timed_within(time_limit, () => refusal_of("1000", bins, too_rich))
  Console.print("the refusal: {time.ms()} ms")
  confirm(refusal.index == 19)
  confirm(refusal.lowest.to_percent(2) == "0.30%" and refusal.highest.to_percent(2) == "1.21%")
}

fn bin(number: Int) -> Stock<Int> {
  masses: List<(Int, Mass)> = List.filled_by(
    100,
    c => (c + 1, Fraction(scrambled(number, c + 1), scrambled(number + 40, c + 1))),
  )
  Stock(Mixture.of(masses), Fraction(scrambled(number, 0), 1000), :on_hand)
}
