// A plan in masses that a scale can weigh.

part of mixtures

// `masses` has the whole mass to weigh from each stock, in the order that they were given. Pouring
// those together makes `batch`, and they cost `cost` in all. `missed` has the targets that this
// batch misses, in order.
pub data WeighingList<C: Key + Copy + Owned> {
  masses: List<Mass>,
  batch: Mixture<C>,
  cost: Fraction,
  missed: List<MissedTarget>,
}

// A weighed batch misses the target at `index`, counting from 0. `share` is what the target's
// components really have of it, or none if the batch is empty.
pub data MissedTarget { index: Size, share: Share? }

// A scale's step was 0.
pub data NoStep {}

pub NoStep is Shown {
  fn text(self) -> Text {
    claim never panics

    "can't weigh in steps of 0"
  }
}

// Whether `mass` is the whole number of steps that's nearest to `planned`, or is one step less and
// the stock doesn't have the nearest. With `can_spare`, that leaves just one mass.
pub spec fn Stock.rounds_to(self, planned: Ratio, step: Ratio, mass: Ratio) -> Bool {
  more = mass.plus(step)
  is_short = @supply is :on_hand and @mixture.total_mass().is_below(more)
  is_whole_steps(mass, step)
    and (is_nearest(mass, planned, step) or (is_short and is_nearest(more, planned, step)))
}

// Whether each of these masses is a recipe's mass for that stock, rounded to the step.
pub spec fn is_rounded<C: Key + Copy + Owned>(
  masses: [Ratio],
  exact: Recipe,
  step: Ratio,
  stocks: [Stock<C>],
) -> Bool {
  masses.size == stocks.size and exact.masses.size == stocks.size and every i in 0..stocks.size {
    stocks[i].rounds_to(exact.masses[i], step, masses[i])
      and is_within_a_step(masses[i], exact.masses[i], step)
  }
}

// Whether a mixture has nothing in view, or gives a target a share that it doesn't allow.
pub spec fn Mixture.misses(self, target: Target<C>, leaving_out: [C]) -> Bool {
  @total_in_view(leaving_out).is_zero() or not @meets(target, leaving_out)
}

// Whether `found` is the share that these components have between them, or none if nothing is in
// view.
pub spec fn Mixture.has_share_among(
  self,
  components: [C],
  found: Share?,
  leaving_out: [C],
) -> Bool {
  whole = @total_in_view(leaving_out)
  real = found else return whole.is_zero()
  whole.top > 0 and @mass_among(components, leaving_out).equals(whole.times(real.value()))
}

// Whether `missed` has just the targets that this mixture misses, in order, with their shares.
pub spec fn Mixture.misses_just(
  self,
  missed: [MissedTarget],
  targets: [Target<C>],
  leaving_out: [C],
) -> Bool {
  missed.map(miss => Int(miss.index))
      == range_list(0, targets.size).filter(i => @misses(targets[i], leaving_out))
    and every miss in missed {
      miss.index < targets.size
        and @has_share_among(targets[miss.index].components, miss.share, leaving_out)
    }
}

pub spec fn are_all_zero(masses: [Ratio]) -> Bool {
  opaque
  every i in 0..masses.size { masses[i].is_zero() }
}

// Returns the plan from `plan_batch`, with each stock's mass rounded to the nearest whole number of
// steps. A half goes up, but a mass goes down if going up would take more than is on hand.
//
// Each stock is rounded by itself, so the batch may be off the mass and the targets.
pub fn plan_weighing<C: Key + Copy + Owned>(
  mass: Mass,
  stocks: [Stock<C>],
  targets: [Target<C>],
  step: Mass,
  leaving_out: [C] = [],
) -> WeighingList<C> fails NoStep | NoMass | NotEnoughStock | UnmetTarget {
  spec request = request_for(mass, stocks, targets, leaving_out)
  spec has_step = not step.value().is_zero()
  spec has_mass = not mass.value().is_zero()

  claim never panics except ["deep recursion"]
  claim (fails NoStep) == not has_step

  // With a step, the refusals are those that `plan_batch` claims.
  claim succeeds == (has_step and has_mass and request.can_meet(targets.size))
  claim (fails NoMass) == (has_step and not has_mass)
  claim (fails NotEnoughStock) == (has_step and has_mass and not request.can_meet(0))
  claim if fails NotEnoughStock(refusal) {
    refusal.wanted == mass and request.has_only(refusal.available.value())
  }

  claim if fails UnmetTarget(refusal) {
    request.stops_at(refusal.index, refusal.lowest.value(), refusal.highest.value())
  }

  claim if succeeds {
    result.masses.size == stocks.size
      and every i in 0..stocks.size { stocks[i].can_spare(result.masses[i].value(), leaving_out) }
  }

  claim if succeeds {
    any exact: Recipe {
      request.has_plan(exact) and is_rounded(values(result.masses), exact, step.value(), stocks)
    }
  }

  claim if succeeds { result.batch.is_made_of(values(result.masses), stocks) }
  claim if succeeds {
    result.cost.value().equals(weighted(values(result.masses), request.prices))
  }

  claim if succeeds {
    result.batch.misses_just(result.missed, targets, leaving_out)
  }

  // So a missed target has no share just when there's nothing to weigh.
  claim if succeeds {
    result.batch.total_in_view(leaving_out).is_zero() == are_all_zero(values(result.masses))
      and result.batch.total_mass().is_zero() == are_all_zero(values(result.masses))
  }

  if step.is_zero() { fail NoStep {} }
  plan = plan_batch(mass, stocks, targets, leaving_out)
  var masses = List<Mass>()
  for i, stock in stocks {
    invariant masses.size == i and every j in 0..i {
      stocks[j].rounds_to(plan.masses[j].value(), step.value(), masses[j].value())
        and is_within_a_step(masses[j].value(), plan.masses[j].value(), step.value())
        and stocks[j].can_spare(masses[j].value(), leaving_out)
    }

    masses.push(stock.weighable(plan.masses[i], step))
  }

  prove is_rounded(values(masses), recipe_of(plan.masses), step.value(), stocks)
  batch = batch_of(stocks, masses)
  proof batch.is_empty_just_if_nothing_is_taken(values(masses), stocks, leaving_out)
  cost = cost_of(stocks, masses)
  WeighingList { missed: batch.missed_targets(targets, leaving_out), masses, batch, cost }
}

// Returns the mass to weigh from this stock in place of the planned one.
fn Stock.weighable(self, planned: Mass, step: Mass) -> Mass {
  proved require not step.value().is_zero()
  proved require @supply is :unlimited or planned.value().is_at_most(@mixture.total_mass())

  claim @rounds_to(planned.value(), step.value(), result.value())
  claim is_within_a_step(result.value(), planned.value(), step.value())
  claim @supply is :unlimited or result.value().is_at_most(@mixture.total_mass())
  claim if planned.value().is_zero() { result.value().is_zero() }

  round_to_step(planned, step, most: @on_hand())
}

fn Mixture.missed_targets(self, targets: [Target<C>], leaving_out: [C]) -> List<MissedTarget> {
  claim @misses_just(result, targets, leaving_out)

  var missed = List<MissedTarget>()
  for index, target in targets {
    invariant missed.map(miss => Int(miss.index))
      == range_list(0, index).filter(i => @misses(targets[i], leaving_out))
    invariant every miss in missed {
      miss.index < index
        and @has_share_among(targets[miss.index].components, miss.share, leaving_out)
    }

    found = @share_among(target.components, leaving_out)
    proof @share_settles_it(target, found, leaving_out)
    if found is some(real) and target.allows(real) { continue }
    missed.push(MissedTarget { index, share: found })
  }

  missed
}

// Returns the share that some components have between them, or none if nothing is in view.
fn Mixture.share_among(self, components: [C], leaving_out: [C]) -> Share? {
  claim @has_share_among(components, result, leaving_out)

  whole = @grains.total_without(leaving_out)
  if whole.is_zero() { return none }
  share.of_whole(@grains.total_among(components, leaving_out), whole)
}

fn Target.allows(self, found: Share) -> Bool {
  claim result == found.value().is_between(@lowest.value(), @highest.value())

  found.compare(@lowest) >= 0 and found.compare(@highest) <= 0
}
