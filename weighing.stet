// A plan in masses that a scale can weigh.

part of mixtures

// `masses` has the whole mass to weigh from each stock, in the order that they were given. Pouring
// those together makes `batch`, and they cost `cost` in all. `missed` has the targets that this
// batch misses, in order.
pub data WeighingList<C: Key + Copy + Owned> {
  masses: List<Mass>,
  batch: Mixture<C>,
  cost: Fraction,
  missed: List<MissedTarget>,
}

// A weighed batch misses the target at `index`, counting from 0. `share` is what the target's
// components really have of it, or none if the batch is empty.
pub data MissedTarget { index: Size, share: Share? }

// A scale's step was 0.
pub data NoStep {}

pub NoStep is Shown {
  fn text(self) -> Text {
    claim never panics

    "can't weigh in steps of 0"
  }
}

// Returns the plan from `plan_batch`, with each stock's mass rounded to the nearest whole number of
// steps. A half goes up, but a mass goes down if going up would take more than is on hand.
//
// Each stock is rounded by itself, so the batch may be off the mass and the targets.
pub fn plan_weighing<C: Key + Copy + Owned>(
  mass: Mass,
  stocks: [Stock<C>],
  targets: [Target<C>],
  step: Mass,
  leaving_out: [C] = [],
) -> WeighingList<C> fails NoStep | NoMass | NotEnoughStock | UnmetTarget {
  if step.is_zero() { fail NoStep {} }
  plan = plan_batch(mass, stocks, targets, leaving_out)
  masses = List.filled_by(stocks.size, i => stocks[i].weighable(plan.masses[i], step))
  batch = batch_of(stocks, masses)
  cost = weighted_sum(masses, stocks.map(stock => stock.price))
  WeighingList { missed: batch.missed_targets(targets, leaving_out), masses, batch, cost }
}

// Returns the mass to weigh from this stock in place of the planned one.
fn Stock.weighable(self, planned: Mass, step: Mass) -> Mass {
  nearest = round_down(planned.add(step.mul(Fraction(1, 2))), step)
  is_too_much = @supply is :on_hand and nearest.compare(@mixture.total()) > 0
  if is_too_much { round_down(planned, step) } else { nearest }
}

fn Mixture.missed_targets(self, targets: [Target<C>], leaving_out: [C]) -> List<MissedTarget> {
  var missed = List<MissedTarget>()
  for index, target in targets {
    found = @share_among(target.components, leaving_out)
    if found is some(real) and target.allows(real) { continue }
    missed.push(MissedTarget { index, share: found })
  }

  missed
}

// Returns the share that some components have between them, or none if nothing is in view.
fn Mixture.share_among(self, components: [C], leaving_out: [C]) -> Share? {
  whole = @grains.total_without(leaving_out)
  if whole.is_zero() { return none }
  share.of_whole(@grains.total_among(components, leaving_out), whole)
}

fn Target.allows(self, found: Share) -> Bool {
  found.compare(@lowest) >= 0 and found.compare(@highest) <= 0
}
