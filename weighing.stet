// A plan in masses that a scale can weigh.

part of mixtures

// `masses` has the whole mass to weigh from each stock, in the order that they were given. Pouring
// those together makes `batch`, and they cost `cost` in all.
pub data WeighingList<C: Key + Copy + Owned> {
  masses: List<Mass>,
  batch: Mixture<C>,
  cost: Fraction,
}

// A scale's step was 0.
pub data NoStep {}

pub NoStep is Shown {
  fn text(self) -> Text {
    claim never panics

    "can't weigh in steps of 0"
  }
}

// Returns the plan from `plan_batch`, with each stock's mass rounded to the nearest whole number of
// steps. A half goes up, but a mass goes down if going up would take more than is on hand.
//
// Each stock is rounded by itself, so the batch may be off the mass and the targets.
pub fn plan_weighing<C: Key + Copy + Owned>(
  mass: Mass,
  stocks: [Stock<C>],
  targets: [Target<C>],
  step: Mass,
  leaving_out: [C] = [],
) -> WeighingList<C> fails NoStep | NoMass | NotEnoughStock | UnmetTarget {
  if step.is_zero() { fail NoStep {} }
  plan = plan_batch(mass, stocks, targets, leaving_out)
  masses = List.filled_by(stocks.size, i => stocks[i].weighable(plan.masses[i], step))
  batch = batch_of(stocks, masses)
  cost = weighted_sum(masses, stocks.map(stock => stock.price))
  WeighingList { masses, batch, cost }
}

// Returns the mass to weigh from this stock in place of the planned one.
fn Stock.weighable(self, planned: Mass, step: Mass) -> Mass {
  nearest = round_down(planned.add(step.mul(Fraction(1, 2))), step)
  is_too_much = @supply is :on_hand and nearest.compare(@mixture.total()) > 0
  if is_too_much { round_down(planned, step) } else { nearest }
}
