// Laws about several calls, written as a user would make them. This file is only here for its
// proofs, and the package's users can't import it.

import ./mixtures { Fraction, Mixture, Share, Stock, Supply, Target, plan_batch, plan_weighing }
import ./ratio

// Pouring in the suggested addition gives exactly the target.
pub fn hits_the_target(
  take base: Mixture<Text>,
  component: Text,
  target: Share,
  additive: Mixture<Text>,
  leaving_out: [Text],
  supply: Supply,
) -> Bool {
  claim result

  addition = base.addition_for(component, target, additive, leaving_out, supply) catch _ {
    return true
  }

  base.pour(addition)
  reached = base.share_of(component, leaving_out) else return false
  proof reached.equals_by_value(target)
  reached == target
}

// Whatever share some amount of the additive gives is in the reach, and isn't refused as a target.
pub fn accepts_what_pouring_gives(
  base: Mixture<Text>,
  component: Text,
  additive: Mixture<Text>,
  multiple: Fraction,
  leaving_out: [Text],
  supply: Supply,
) -> Bool {
  claim result

  if supply is :on_hand and multiple.compare(Fraction(1)) > 0 { return true }
  reach = base.reach(component, additive, leaving_out, supply) else return true
  addition = additive.scaled(multiple)
  var poured = copy base
  poured.pour(addition)
  proof base.pouring_agrees(
    multiple.value(),
    component,
    reach.current.value(),
    additive,
    leaving_out,
    addition,
    poured,
  )
  reached = poured.share_of(component, leaving_out) else return false
  proof base.pouring_agrees(
    multiple.value(),
    component,
    reached.value(),
    additive,
    leaving_out,
    addition,
    poured,
  )
  prove supply.allows(multiple.value())
  _ = base.addition_for(component, reached, additive, leaving_out, supply) catch _ { return false }
  reach.has(reached)
}

// An addition that's limited to what's on hand can always be weighed out of the additive.
pub fn stays_within_the_supply(
  base: Mixture<Text>,
  component: Text,
  target: Share,
  take additive: Mixture<Text>,
  leaving_out: [Text],
) -> Bool {
  claim result

  addition = base.addition_for(component, target, additive, leaving_out, :on_hand) catch _ {
    return true
  }

  mass = addition.total()
  proof ratio.equal_ratios_compare_alike(mass.value(), addition.total_mass(), additive.total_mass())
  _ = additive.take_mass(mass) catch _ { return false }
  true
}

// So can the mass that a plan takes from a stock that's on hand.
pub fn plans_within_the_supply(
  mass: Fraction,
  stocks: [Stock<Text>],
  targets: [Target<Text>],
  leaving_out: [Text],
  index: Size,
) -> Bool {
  claim result

  plan = plan_batch(mass, stocks, targets, leaving_out) catch _ { return true }
  if index >= stocks.size or stocks[index].supply is :unlimited { return true }
  var bin = copy stocks[index].mixture
  _ = bin.take_mass(plan.masses[index]) catch _ { return false }
  true
}

// Separating a mixture and pouring the two parts back together restores it.
pub fn separating_loses_nothing(
  before: Mixture<Text>,
  rates: Map<Text, Share>,
  others: Share,
) -> Bool {
  claim result

  var rest = copy before
  var recovered = rest.separate(rates, others)
  recovered.pour(rest)
  recovered == before
}

// So does pouring back a portion.
pub fn portioning_loses_nothing(before: Mixture<Text>, share: Share) -> Bool {
  claim result

  var rest = copy before
  var portion = rest.take_share(share)
  portion.pour(rest)
  portion == before
}

// `==` notices any gain, however small.
pub fn a_gain_is_noticed(before: Mixture<Text>, gain: Mixture<Text>, component: Text) -> Bool {
  claim result

  var after = copy before
  after.pour(gain)
  if gain.mass_of(component).is_zero() { return true }
  proof ratio.only_adding_zero_changes_nothing(
    after.mass(component),
    before.mass(component),
    gain.mass(component),
  )
  after != before
}

// Diluting gives exactly the target.
pub fn dilutes_to_the_target(
  take base: Mixture<Text>,
  component: Text,
  target: Share,
  solvent: Text,
) -> Bool {
  claim result

  _ = base.dilute(component, target, solvent) catch _ { return true }
  reached = base.share_of(component) else return false
  proof reached.equals_by_value(target)
  reached == target
}

// A generic call is proved once for each component type, and the search goes differently for each.
// This has the prover try every call with each kind of type that a user is likely to choose.

data Lot { name: Text, number: Int }
type Ingredient = water | dye(Text)
type Phase = liquid | solid

pub fn every_kind_of_component(share: Share) {
  every_call(true, share)
  every_call(Phase.solid, share)
  every_call(Ingredient.water, share)
  every_call(Lot { name: "clay", number: 1 }, share)
  every_call(Text("clay"), share)

  // These are the hardest, since the prover can take any mass, share or index for a component.
  every_call(share.fraction, share)
  every_call(share, share)
  every_call(1, share)
}

fn every_call<C: Key + Copy + Owned>(component: C, share: Share) {
  var mixture = Mixture<C>.of([(component, share.fraction)])
  mixture.pour(Mixture.blend([mixture.scaled(share.fraction)]))
  _ = mixture.take_share(share) == mixture.take_mass(mixture.mass_of(component))
  _ = mixture.separate(Map(), share).is_empty()
  _ = (mixture.masses(), mixture.total(), mixture.shares(), mixture.share_of(component))
  _ = (mixture.reach(component, mixture), mixture.addition_for(component, share, mixture))
  _ = mixture.dilute(component, share, component)
  _ = plan_batch(
    share.fraction,
    [Stock(mixture)],
    [
      Target<C>.between([component], share, share),
      Target<C>.exactly([component], share),
      Target<C>.at_least([component], share),
      Target<C>.at_most([component], share),
    ],
  )
  _ = plan_weighing(share.fraction, [Stock(mixture)], [], share.fraction)
}
