// How much of one mixture brings another to a target share.

part of mixtures

// No addition gives the target. `reach` has the shares that one can give.
pub data Unreachable { target: Share, reach: Reach }

pub Unreachable is Shown {
  fn text(self) -> Text { "can't reach {@target}: the share can be {@reach}" }
}

// The mixture is empty, or all of it was left out. Every amount of an additive would then give the
// same share, so there's no amount to suggest.
pub data NoShare {}

pub NoShare is Shown {
  fn text(self) -> Text { "there's nothing in the mixture to have a share of" }
}

// Whether this mixture and `multiple` times the additive have the share `target` between them.
pub spec fn Mixture.reaches_with(
  self,
  multiple: Ratio,
  component: C,
  target: Ratio,
  additive: Mixture<C>,
  leaving_out: [C],
) -> Bool {
  part = @mass_in_view(component, leaving_out)
    .plus(additive.mass_in_view(component, leaving_out).times(multiple))
  whole = @total_in_view(leaving_out).plus(additive.total_in_view(leaving_out).times(multiple))
  part.equals(whole.times(target))
}

// Whether any amount of the additive that the supply allows would give the share `target`.
pub spec fn Mixture.can_reach(
  self,
  component: C,
  target: Ratio,
  additive: Mixture<C>,
  leaving_out: [C],
  supply: Supply,
) -> Bool {
  any multiple: Ratio {
    supply.allows(multiple) and @reaches_with(multiple, component, target, additive, leaving_out)
  }
}

// Returns the amount of `additive` that brings `component` to the share `target`, ready to be
// poured in. Its `total()` is the mass to weigh out. It's empty if the share is right already.
//
// The target is a share of what isn't in `leaving_out`, but the addition has every component of the
// additive. It may be more than `additive` holds, unless `supply` is `:on_hand`.
pub fn Mixture.addition_for(
  self,
  component: C,
  target: Share,
  additive: Mixture<C>,
  leaving_out: [C] = [],
  supply: Supply = :unlimited,
) -> Mixture<C> fails Unreachable | NoShare {
  spec has_shares = @total_in_view(leaving_out).top > 0

  claim (fails NoShare) == not has_shares
  claim succeeds
    == (has_shares and @can_reach(component, target.value(), additive, leaving_out, supply))
  claim if succeeds {
    any multiple: Ratio {
      supply.allows(multiple)
        and result.is_multiple_of(additive, multiple)
        and @reaches_with(multiple, component, target.value(), additive, leaving_out)
    }
  }

  claim if succeeds {
    every poured: Mixture<C> {
      if poured.is_sum_of(self, result) { poured.has_share(component, target.value(), leaving_out) }
    }
  }

  claim if succeeds and supply is :on_hand {
    not additive.total_mass().is_below(result.total_mass())
  }

  claim if fails Unreachable { reach, .. } {
    every other: Ratio {
      reach.contains(other) == @can_reach(component, other, additive, leaving_out, supply)
    }
  }

  problem = @dosing(component, additive, leaving_out, supply) else fail NoShare {}
  multiple = problem.multiple_for(target) else fail Unreachable { target, reach: problem.reach() }
  addition = additive.scaled(multiple)
  proof ratio.a_part_fits_in_the_whole(
    addition.total_mass(),
    additive.total_mass(),
    multiple.value(),
  )
  prove every poured: Mixture<C> {
    if poured.is_sum_of(self, addition) { poured.has_share(component, target.value(), leaving_out) }
  } by {
    if poured.is_sum_of(self, addition) {
      @pouring_agrees(
        multiple.value(),
        component,
        target.value(),
        additive,
        leaving_out,
        addition,
        poured,
      )
    }
  }

  addition
}

// Returns the shares of `component` that `addition_for` can reach, or none if it would fail with
// NoShare.
pub fn Mixture.reach(
  self,
  component: C,
  additive: Mixture<C>,
  leaving_out: [C] = [],
  supply: Supply = :unlimited,
) -> Reach? {
  claim (result is not none) == (@total_in_view(leaving_out).top > 0)
  claim if result is some(reach) {
    every target: Ratio {
      reach.contains(target) == @can_reach(component, target, additive, leaving_out, supply)
    }
  }

  (try @dosing(component, additive, leaving_out, supply)).reach()
}

fn Mixture.dosing(
  self,
  component: C,
  additive: Mixture<C>,
  leaving_out: [C],
  supply: Supply,
) -> Dosing? {
  claim (result is not none) == (@total_in_view(leaving_out).top > 0)
  claim if result is some(problem) {
    problem.supply == supply and every multiple: Ratio {
      every target: Ratio {
        problem.gives(multiple, target)
          == @reaches_with(multiple, component, target, additive, leaving_out)
      }
    }
  }

  claim if result is some(problem) {
    every target: Ratio {
      problem.can_reach(target) == @can_reach(component, target, additive, leaving_out, supply)
    }
  }

  // Multiplying each mixture's grains by the other's scale makes them the same size.
  problem = try Dosing.of(
    @concentration(component, leaving_out, additive.scale),
    additive.concentration(component, leaving_out, @scale),
    supply,
  )

  prove every multiple: Ratio {
    every target: Ratio {
      problem.gives(multiple, target)
        == @reaches_with(multiple, component, target, additive, leaving_out)
    }
  } by {
    part = @mass_in_view(component, leaving_out)
      .plus(additive.mass_in_view(component, leaving_out).times(multiple))
    whole = @total_in_view(leaving_out).plus(additive.total_in_view(leaving_out).times(multiple))
    prove part.top
      == problem.base.part.value() * multiple.bottom + problem.additive.part.value() * multiple.top
    prove whole.top
      == problem.base.whole.value() * multiple.bottom
        + problem.additive.whole.value() * multiple.top
    ratio.same_bottom_cancels(part, whole, target)
  }

  problem
}

fn Mixture.concentration(self, component: C, leaving_out: [C], factor: Nat) -> Concentration {
  claim result.part.value() <= result.whole.value()
  claim result.part.value() == @mass_in_view(component, leaving_out).top * factor.value()
  claim result.whole.value() == @total_in_view(leaving_out).top * factor.value()

  part = @grains_in_view(component, leaving_out)
  whole = @grains.total_without(leaving_out)
  proof @grains.total_covers(leaving_out + [component])
  Concentration { part: part.mul(factor), whole: whole.mul(factor) }
}
