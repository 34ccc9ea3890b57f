// Checks the answer and the time of a refusal from stocks whose 100 masses are all quotients.

import mixtures { Fraction, Mass, Mixture, Stock, Target }
import ./orders { confirm, figure, refusal_of, targets_like }

// This is what README.md gives for such a request.
const time_limit = 60s

fn main() {
  bins = List.filled_by(40, i => bin(i + 1))
  targets = targets_like(Mixture.blend(bins.map(stock => stock.mixture)))
  start = Clock.monotonic()
  refusal = refusal_of("1000", bins, targets[..19] + [Target<Int>.exactly([20], "99%")])
  time = Clock.monotonic() - start
  Console.print("the refusal: {time.ms()} ms")
  if time > time_limit { panic("too slow: {time}") }
  confirm(refusal.index == 19)
  confirm(refusal.lowest.to_percent(2) == "0.30%" and refusal.highest.to_percent(2) == "1.21%")
}

fn bin(number: Int) -> Stock<Int> {
  masses: List<(Int, Mass)> =
    List.filled_by(100, c => (c + 1, Fraction(figure(number, c + 1), figure(number + 40, c + 1))))
  Stock(Mixture.of(masses), Fraction(figure(number, 0), 1000), :on_hand)
}
