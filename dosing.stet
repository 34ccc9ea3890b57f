// The arithmetic of reaching a target. Adding k times an additive to a base gives the share
//
//     (base.part + k * additive.part) / (base.whole + k * additive.whole)
//
// As k grows, that goes from the base's share toward the additive's, but never gets there.

part proofs/surpluses

import big { Integer, Nat }
import ./fraction { Fraction, in_lowest_terms }
import ./ratio { Ratio }
import ./share { Share }
import ./wording { range_text }

// How much of an additive may be used: any amount with its recipe, or no more than it holds.
pub type Supply = unlimited | on_hand

// The shares that adding an additive can give. They run from `current`, which takes no addition, to
// `limit`, which may be higher or lower. An unlimited supply only comes ever closer to its limit.
pub data Reach { current: Share, limit: Share, includes_limit: Bool }

pub spec fn Reach.contains(self, target: Ratio) -> Bool {
  (current, limit) = (@current.value(), @limit.value())
  target.equals(current)
    or (current.is_below(target) and target.is_below(limit))
    or (limit.is_below(target) and target.is_below(current))
    or (@includes_limit and target.equals(limit))
}

// Returns true if some addition gives exactly this share.
pub fn Reach.has(self, target: Share) -> Bool {
  claim never panics except ["deep recursion"]
  claim result == @contains(target.value())

  from_current = target.compare(@current)
  from_limit = target.compare(@limit)
  from_current == 0 or if from_limit == 0 { @includes_limit } else { from_current != from_limit }
}

pub Reach is Shown {
  fn text(self) -> Text {
    claim never panics except ["deep recursion"]

    range_text(@current, @limit, @includes_limit)
  }
}

// The mass of one component, and the mass that it's a share of.
pub data Concentration { part: Nat, whole: Nat }

// A base and an additive, whose masses are in the same unit.
pub type Dosing {
  pub readonly base: Concentration,
  pub readonly additive: Concentration,
  pub readonly supply: Supply,
}
  claim @base.whole.value() > 0
  claim @base.part.value() <= @base.whole.value()
  claim @additive.part.value() <= @additive.whole.value()

// Returns none if the base has no share to adjust.
pub fn Dosing.of(
  take base: Concentration,
  take additive: Concentration,
  supply: Supply,
) -> Dosing? {
  proved require base.part.value() <= base.whole.value()
  proved require additive.part.value() <= additive.whole.value()

  claim (result is none) == ((old base).whole.value() == 0)
  claim if result is some(dosing) {
    dosing.base == old base and dosing.additive == old additive and dosing.supply == supply
  }

  if base.whole.is_zero() { none } else { Dosing { base, additive, supply } }
}

// Whether there's enough to add `multiple` times the additive.
pub spec fn Supply.allows(self, multiple: Ratio) -> Bool {
  multiple.top >= 0 and (self is :unlimited or multiple.top <= multiple.bottom)
}

// Whether adding `multiple` times the additive gives exactly the share `target`.
pub spec fn Dosing.gives(self, multiple: Ratio, target: Ratio) -> Bool {
  part = @base.part.value() * multiple.bottom + @additive.part.value() * multiple.top
  whole = @base.whole.value() * multiple.bottom + @additive.whole.value() * multiple.top
  part * target.bottom == whole * target.top
}

pub spec fn Dosing.can_reach(self, target: Ratio) -> Bool {
  opaque
  any multiple: Ratio { @supply.allows(multiple) and @gives(multiple, target) }
}

pub fn Dosing.reach(self) -> Reach {
  claim @gives(Ratio { top: 0, bottom: 1 }, result.current.value())
  claim every target: Ratio { result.contains(target) == @can_reach(target) }
  claim result.includes_limit == result.contains(result.limit.value())

  furthest = if @supply is :unlimited and not @additive.whole.is_zero() {
    copy @additive
  } else {
    Concentration { part: @base.part.add(@additive.part), whole: @base.whole.add(@additive.whole) }
  }

  current = share.of_whole(@base.part, @base.whole)
  limit = share.of_whole(furthest.part, furthest.whole)
  includes_limit = @supply is :on_hand or limit.compare(current) == 0
  reach = Reach { current, limit, includes_limit }

  prove every target: Ratio { reach.contains(target) == @can_reach(target) } by {
    reachable_by_canceling(self, target)
    surplus_orders_shares(@base, reach.current.value(), target)
    surplus_orders_shares(furthest, reach.limit.value(), target)

    prove if @supply is :on_hand {
      furthest.surplus(target) == @base.surplus(target) + @additive.surplus(target)
    }
  }

  reach
}

// Returns how many times the additive gives this share, or none if the supply has no such amount.
pub fn Dosing.multiple_for(self, target: Share) -> Fraction? {
  claim (result is not none) == @can_reach(target.value())
  claim if result is some(multiple) {
    @supply.allows(multiple.value()) and @gives(multiple.value(), target.value())
  }

  claim if @gives(Ratio { top: 0, bottom: 1 }, target.value()) {
    result is some(multiple) and multiple.value().is_zero()
  }

  proof reachable_by_canceling(self, target.value())
  base_surplus = @base.surplus_over(target)
  additive_surplus = @additive.surplus_over(target)
  if base_surplus.is_zero() { return Fraction(0) }

  // The additive's surplus has to cancel the base's.
  if additive_surplus.sign() != -base_surplus.sign() { return none }
  (needed, given) = (base_surplus.magnitude, additive_surplus.magnitude)
  if @supply is :on_hand and needed.compare(given) > 0 { return none }
  in_lowest_terms(needed, given)
}

// How much more of the component there is than the target allows, times the target's denominator.
spec fn Concentration.surplus(self, target: Ratio) -> Int {
  @part.value() * target.bottom - @whole.value() * target.top
}

fn Concentration.surplus_over(self, target: Share) -> Integer {
  claim result.value() == @surplus(target.value())

  present = @part.mul(target.fraction.denominator).to_integer()
  present.sub(@whole.mul(target.fraction.numerator).to_integer())
}
