// How much of one mixture brings another to a target share.

part of mixtures

// No addition gives the target. `reach` has the shares that one can give.
pub data Unreachable { target: Share, reach: Reach }

pub Unreachable is Shown {
  fn text(self) -> Text {
    claim never panics except ["deep recursion"]

    "can't reach {@target}: the share can be {@reach}"
  }
}

// The mixture is empty, or all of it was left out. Every amount of an additive would then give the
// same share, so there's no amount to suggest. `reachable` is that share, or none if the additive
// is empty or all left out too.
pub data NoShare { reachable: Share? }

pub spec fn NoShare.contains(self, target: Ratio) -> Bool {
  @reachable is some(only) and only.value().equals(target)
}

pub NoShare is Shown {
  fn text(self) -> Text {
    claim never panics except ["deep recursion"]

    only =
      @reachable else return "there's nothing in the mixture or the additive to have a share of"
    "there's nothing in the mixture to have a share of, so any addition gives {readable(only)}"
  }
}

// Whether this mixture and `multiple` times the additive have the share `target` between them.
pub spec fn Mixture.reaches_with(
  self,
  multiple: Ratio,
  component: C,
  target: Ratio,
  additive: Mixture<C>,
  leaving_out: [C],
) -> Bool {
  part = @mass_in_view(component, leaving_out)
    .plus(additive.mass_in_view(component, leaving_out).times(multiple))
  whole = @total_in_view(leaving_out).plus(additive.total_in_view(leaving_out).times(multiple))
  whole.top > 0 and part.equals(whole.times(target))
}

// Whether any amount of the additive that the supply allows would give the share `target`.
pub spec fn Mixture.can_reach(
  self,
  component: C,
  target: Ratio,
  additive: Mixture<C>,
  leaving_out: [C],
  supply: Supply,
) -> Bool {
  any multiple: Ratio {
    supply.allows(multiple) and @reaches_with(multiple, component, target, additive, leaving_out)
  }
}

// Whether `reach` starts at this mixture's own share, has exactly the shares that some amount of
// the additive gives, and says whether its limit is one of them.
pub spec fn Mixture.has_reach(
  self,
  reach: Reach,
  component: C,
  additive: Mixture<C>,
  leaving_out: [C],
  supply: Supply,
) -> Bool {
  @has_share(component, reach.current.value(), leaving_out)
    and reach.includes_limit == reach.contains(reach.limit.value())
    and every target: Ratio {
      reach.contains(target) == @can_reach(component, target, additive, leaving_out, supply)
    }
}

// Returns the amount of `additive` that brings `component` to the share `target`, ready to be
// poured in. Its `total()` is the mass to weigh out. It's empty if the share is right already.
//
// The target is a share of what isn't in `leaving_out`, but the addition has every component of the
// additive. It may be more than `additive` holds, unless `supply` is `:on_hand`.
pub fn Mixture.addition_for(
  self,
  component: C,
  target: Share,
  additive: Mixture<C>,
  leaving_out: [C] = [],
  supply: Supply = :unlimited,
) -> Mixture<C> fails Unreachable | NoShare {
  spec has_shares = @total_in_view(leaving_out).top > 0

  claim never panics except ["deep recursion"]
  claim (fails NoShare) == not has_shares
  claim succeeds
    == (has_shares and @can_reach(component, target.value(), additive, leaving_out, supply))
  claim if succeeds {
    any multiple: Ratio {
      supply.allows(multiple)
        and result.is_multiple_of(additive, multiple)
        and @reaches_with(multiple, component, target.value(), additive, leaving_out)
    }
  }

  claim if succeeds {
    every poured: Mixture<C> {
      if poured.is_sum_of(self, result) { poured.has_share(component, target.value(), leaving_out) }
    }
  }

  // Nothing is added if nothing is needed, even if the additive would leave the share as it is.
  claim if @has_share(component, target.value(), leaving_out) {
    succeeds and result.total_mass().is_zero()
  }

  claim if succeeds and supply is :on_hand {
    not additive.total_mass().is_below(result.total_mass())
  }

  claim if fails Unreachable(refusal) {
    refusal.target == target and @has_reach(refusal.reach, component, additive, leaving_out, supply)
  }

  claim if fails NoShare(refusal) {
    every other: Ratio {
      refusal.contains(other) == @can_reach(component, other, additive, leaving_out, supply)
    }
  }

  problem = @dosing(component, additive, leaving_out, supply) else {
    prove every other: Ratio {
      @can_reach(component, other, additive, leaving_out, supply)
        == additive.has_share(component, other, leaving_out)
    } by {
      @reaches_only_the_additives_share(component, other, additive, leaving_out, supply)
    }

    fail NoShare { reachable: additive.share_of(component, leaving_out) }
  }

  multiple = problem.multiple_for(target) else fail Unreachable { target, reach: problem.reach() }
  addition = additive.scaled(multiple)
  proof ratio.a_part_fits_in_the_whole(
    addition.total_mass(),
    additive.total_mass(),
    multiple.value(),
  )
  prove every poured: Mixture<C> {
    if poured.is_sum_of(self, addition) { poured.has_share(component, target.value(), leaving_out) }
  } by {
    if poured.is_sum_of(self, addition) {
      @pouring_agrees(
        multiple.value(),
        component,
        target.value(),
        additive,
        leaving_out,
        addition,
        poured,
      )
    }
  }

  addition
}

// Returns the shares of `component` that `addition_for` can reach, or none if it would fail with
// NoShare.
pub fn Mixture.reach(
  self,
  component: C,
  additive: Mixture<C>,
  leaving_out: [C] = [],
  supply: Supply = :unlimited,
) -> Reach? {
  claim never panics except ["deep recursion"]
  claim (result is not none) == (@total_in_view(leaving_out).top > 0)
  claim if result is some(reach) { @has_reach(reach, component, additive, leaving_out, supply) }

  (try @dosing(component, additive, leaving_out, supply)).reach()
}

// Adds enough pure `solvent` to bring `component` to the share `target`, and returns that mass. To
// dilute with a mixture, pour in what `addition_for` suggests.
pub fn Mixture.dilute(edit self, component: C, target: Share, solvent: C) -> Mass
    fails Unreachable | NoShare {
  claim never panics except ["deep recursion"]
  claim succeeds
    == (not (old self).total_mass().is_zero()
      and (old self).can_reach(component, target.value(), one_unit_of(solvent), [], :unlimited))
  claim (fails NoShare) == (old self).total_mass().is_zero()
  claim if fails Unreachable(refusal) {
    refusal.target == target
      and @has_reach(refusal.reach, component, one_unit_of(solvent), [], :unlimited)
  }

  claim if fails NoShare(refusal) {
    every other: Ratio {
      refusal.contains(other) == @can_reach(component, other, one_unit_of(solvent), [], :unlimited)
    }
  }

  claim if fails { identical(self, old self) }
  claim if succeeds { @has_share(component, target.value(), []) }
  claim if (old self).has_share(component, target.value(), []) {
    succeeds and result.value().is_zero()
  }

  claim if succeeds {
    @mass(solvent).equals((old self).mass(solvent).plus(result.value()))
  }

  claim if succeeds {
    every other: C {
      other == solvent or @mass(other).equals((old self).mass(other))
    }
  }

  pure = one_unit_of(solvent)
  prove @total_in_view([]) == @total_mass()
  addition = @addition_for(component, target, pure)
  prove every other: C { other == solvent or addition.mass(other).is_zero() }
  @pour(addition)
  added = addition.mass_of(solvent)

  // Without these steps, the search for a proof takes several seconds.
  proof addition.grains.total_covers([solvent])
  prove if addition.total_mass().is_zero() { added.value().is_zero() }

  spec before = (old self).mass(solvent)
  proof ratio.equal_terms_have_equal_sums(before, before, addition.mass(solvent), added.value())
  added
}

fn one_unit_of<C: Key + Copy + Owned>(component: C) -> Mixture<C> {
  claim result.mass(component).equals(Ratio { top: 1, bottom: 1 })
  claim result.total_mass().equals(Ratio { top: 1, bottom: 1 })
  claim every other: C { other == component or result.mass(other).is_zero() }

  var unit = Mixture<C>.new()
  unit.grains.add(component, unit.scale)
  unit
}

fn Mixture.dosing(
  self,
  component: C,
  additive: Mixture<C>,
  leaving_out: [C],
  supply: Supply,
) -> Dosing? {
  claim (result is not none) == (@total_in_view(leaving_out).top > 0)
  claim if result is some(problem) {
    problem.supply == supply and every multiple: Ratio {
      multiple.top < 0 or every target: Ratio {
        problem.gives(multiple, target)
          == @reaches_with(multiple, component, target, additive, leaving_out)
      }
    }
  }

  claim if result is some(problem) {
    every target: Ratio {
      problem.can_reach(target) == @can_reach(component, target, additive, leaving_out, supply)
    }
  }

  claim if result is some(problem) {
    every own: Ratio {
      problem.gives(Ratio { top: 0, bottom: 1 }, own) == @has_share(component, own, leaving_out)
    }
  }

  // Multiplying each mixture's grains by the other's scale makes them the same size.
  problem = try Dosing.of(
    @concentration(component, leaving_out, additive.scale),
    additive.concentration(component, leaving_out, @scale),
    supply,
  )

  prove every multiple: Ratio {
    every target: Ratio {
      multiple.top < 0
        or problem.gives(multiple, target)
          == @reaches_with(multiple, component, target, additive, leaving_out)
    }
  } by {
    part = @mass_in_view(component, leaving_out)
      .plus(additive.mass_in_view(component, leaving_out).times(multiple))
    whole = @total_in_view(leaving_out).plus(additive.total_in_view(leaving_out).times(multiple))
    prove part.top
      == problem.base.part.value() * multiple.bottom + problem.additive.part.value() * multiple.top
    prove whole.top
      == problem.base.whole.value() * multiple.bottom
        + problem.additive.whole.value() * multiple.top
    ratio.same_bottom_cancels(part, whole, target)
  }

  prove every own: Ratio {
    problem.gives(Ratio { top: 0, bottom: 1 }, own) == @has_share(component, own, leaving_out)
  } by {
    // Without this step, the search is long for each component type.
    ratio.finer_units_keep_the_share(
      @mass_in_view(component, leaving_out),
      @total_in_view(leaving_out),
      additive.scale.value(),
      problem.base.part.value(),
      problem.base.whole.value(),
      own,
    )
  }

  problem
}

fn Mixture.concentration(self, component: C, leaving_out: [C], factor: Nat) -> Concentration {
  claim result.part.value() <= result.whole.value()
  claim result.part.value() == @mass_in_view(component, leaving_out).top * factor.value()
  claim result.whole.value() == @total_in_view(leaving_out).top * factor.value()

  part = @grains_in_view(component, leaving_out)
  whole = @grains.total_without(leaving_out)
  Concentration { part: part.mul(factor), whole: whole.mul(factor) }
}
