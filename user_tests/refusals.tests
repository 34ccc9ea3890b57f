// Reads the words that the refusals have in common, as a user of the package would.

import mixtures { Mixture, Share, Stock, Target, UnmetTarget, Unreachable, plan_batch }
import ./feeds { Part, corn, exactly, on_hand, soy, tap_water }

test "each refusal shows how much there can be of a trace component" {
  meal = Mixture<Text>.of([("selenium", "1"), ("meal", "2999999")])
  premix = Mixture<Text>.of([("selenium", "1"), ("meal", "29999")])
  (low, high) = ("1/3000000 (about 0.000033%)", "1/30000 (about 0.0033%)")
  dosing = "{meal.addition_for("selenium", "1%", premix)}" catch problem { "{problem}" }
  expect dosing == "can't reach 1%: the share can be from {low} up to, but not including, {high}"

  targets = [Target<Text>.exactly(["selenium"], "1%")]
  planning = "{plan_batch("1", [Stock(meal), Stock(premix)], targets).cost}" catch problem {
    "{problem}"
  }

  expect planning == "can't meet target number 1: its share can be from {low} up to {high}"

  starting = "{Mixture<Text>.new().addition_for("selenium", "1%", premix)}" catch problem {
    "{problem}"
  }

  expect starting.ends_with("any addition gives {high}")
  expect Share(1, 3_000_000).to_percent(2) == "0.00%"
}

test "a trace's range can run downward" {
  var premix = Mixture<Text>.of([("selenium", "1"), ("meal", "29999")])
  expect premix.dilute("selenium", "0%", solvent: "meal") fails Unreachable(refusal)
    and "{refusal.reach}" == "from 1/30000 (about 0.0033%) down to, but not including, 0%"

  meal = Mixture<Text>.of([("selenium", "1"), ("meal", "2999999")])
  reach = premix.reach("selenium", meal, supply: :on_hand) else panic("the premix isn't empty")
  expect "{reach}" == "from 1/30000 (about 0.0033%) down to 1/1515000 (about 0.000066%)"
}

test "stocks that can't be used add nothing to an unmet target's range" {
  stocks = [Stock(Mixture<Part>.new()), tap_water(), corn(), on_hand(soy(), "100")]
  targets = [Target<Part>.at_least([:protein], "60%")]
  expect plan_batch("180", stocks, targets, leaving_out: [:water]) fails UnmetTarget(refusal)
    and "{refusal}"
      == "can't meet target number 1: its share can be from 1/11 (about 9.09%) up to 103/330 "
        + "(about 31.21%)"
}

test "earlier targets can leave an unmet one a single share" {
  targets = [exactly(:protein, "20%"), exactly(:fat, "5%")]
  expect plan_batch("100", [corn(), soy()], targets, [:water]) fails UnmetTarget(refusal)
    and "{refusal}"
      == "can't meet target number 2 together with those before it: its share can be only 29/730 "
        + "(about 3.97%)"
}
