// Reads the words that the refusals have in common, as a user of the package would.

import mixtures { Mixture, Share, Stock, Target, plan_batch }

test "each refusal shows how much there can be of a trace component" {
  meal = Mixture<Text>.of([("selenium", "1"), ("meal", "2999999")])
  premix = Mixture<Text>.of([("selenium", "1"), ("meal", "29999")])
  (low, high) = ("1/3000000 (about 0.000033%)", "1/30000 (about 0.0033%)")
  dosing = "{meal.addition_for("selenium", "1%", premix)}" catch problem { "{problem}" }
  expect dosing == "can't reach 1%: the share can be from {low} up to, but not including, {high}"

  targets = [Target<Text>.exactly(["selenium"], "1%")]
  planning = "{plan_batch("1", [Stock(meal), Stock(premix)], targets).cost}" catch problem {
    "{problem}"
  }

  expect planning == "can't meet target number 1: its share can be from {low} up to {high}"

  starting = "{Mixture<Text>.new().addition_for("selenium", "1%", premix)}" catch problem {
    "{problem}"
  }

  expect starting.ends_with("any addition gives {high}")
  expect Share(1, 3_000_000).to_percent(2) == "0.00%"
}
