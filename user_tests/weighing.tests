// Asks for a feed mill's weighing lists, as a user of the package would.

import mixtures {
  Mass, MissedTarget, Mixture, NoMass, NoStep, NotEnoughStock, Share, Stock, Target, UnmetTarget,
  WeighingList, plan_batch, plan_weighing,
}
import ./feeds { Part, barley, corn, exactly, feed, oil, on_hand, soy, tap_water }

fn with_oil(step: Mass) -> WeighingList<Part> {
  targets = [exactly(:protein, "16%"), exactly(:fat, "5%")]
  plan_weighing("1000", [corn(), soy(), oil()], targets, step)
}

fn with_barley(barley_stock: Stock<Part>, step: Mass) -> WeighingList<Part> {
  targets = [Target<Part>.at_least([:protein], "16%"), Target<Part>.between([:fat], "2.5%", "5%")]
  plan_weighing("1000", [corn(), soy(), barley_stock], targets, step)
}

fn miss(index: Size, share: Share) -> MissedTarget { MissedTarget { index, share } }

test "a plan is rounded to tenths" {
  list = with_oil(step: "0.1")
  expect list.masses == ["782.4", "202.9", "14.6"] and list.cost == "272.53"
  expect list.batch == feed("159.984", "49.954", "114.178", "675.784")
  expect list.batch.total() == "999.9"
  expect list.missed == [miss(1, "24977/499950")]
}

test "a step needn't be a power of ten, and a small mass may become 0" {
  list = with_oil(step: "50")
  expect list.masses == ["800", "200", "0"] and list.cost == "260"
  expect list.missed == [miss(1, "3.6%")]
  expect with_oil(step: "1/3").masses == ["2347/3", "203", "44/3"]
}

test "a fine step can keep a batch on target" {
  list = with_barley(barley(), step: "1")
  expect list.masses == ["250", "139", "611"] and list.cost == "247.81"
  expect list.batch.share_of(:fat) == some("2.5%")
  expect list.missed.is_empty()
}

test "a half goes up, and anything less goes down" {
  list = with_barley(barley(), step: "100")
  expect list.masses == ["300", "100", "600"] and list.cost == "236"
  expect list.missed == [miss(0, "14.4%")]
  expect plan_weighing("249.999", [corn()], [], step: "100").masses == ["200"]
}

test "every mass may become 0" {
  list = with_barley(barley(), step: "5000")
  expect list.masses == ["0", "0", "0"] and list.cost == "0" and list.batch.is_empty()
  expect list.missed
    == [MissedTarget { index: 0, share: none }, MissedTarget { index: 1, share: none }]
}

test "a plan that's in whole steps stays as it is" {
  list = with_barley(on_hand(barley(), "400"), step: "20")
  expect list.masses == ["440", "160", "400"] and list.cost == "252"
  expect list.missed.is_empty()
}

test "with water left out, it's still the whole masses that are rounded" {
  targets = [Target<Part>.at_least([:protein], "20%")]
  list = plan_weighing("1000", [tap_water(), corn(), soy()], targets, "10", leaving_out: [:water])
  expect list.masses == ["0", "860", "270"] and list.cost == "307"
  expect list.batch.mass_of(:protein) == "198.4" and list.batch.mass_of(:water) == "130.2"
  expect list.batch.total() == "1130"
  expect list.missed == [miss(0, "992/4999")]
}

test "a mass goes down if going up would take more than is on hand" {
  list = plan_weighing("1000", [on_hand(corn(), "390"), soy()], [], step: "25")
  expect list.masses == ["375", "600"] and list.cost == "375"
  expect list.batch == feed("318", "27", "105", "525")

  // The plan needn't empty the bin for that to happen, and the bin may hold less than a step.
  expect plan_weighing("390", [on_hand(corn(), "399.9")], [], step: "25").masses == ["375"]
  expect plan_weighing("20", [on_hand(corn(), "20")], [], step: "25").masses == ["0"]
}

test "a mass goes up to all that's on hand, and past what an unlimited stock's recipe has" {
  expect plan_weighing("390", [on_hand(corn(), "400")], [], step: "25").masses == ["400"]
  expect plan_weighing("390", [corn()], [], step: "25").masses == ["400"]
}

test "what's on hand includes the left-out components" {
  expect plan_weighing("343.2", [on_hand(corn(), "400")], [], "25", [:water]).masses == ["400"]
}

test "a stock that's empty or wholly left out stays unused" {
  supply = each(mixtures.Supply.all)
  useless = [Stock(Mixture<Part>.new(), supply: supply), Stock(tap_water().mixture, supply: supply)]
  expect plan_weighing("88", useless[..] + [corn()], [], "30", [:water]).masses == ["0", "0", "90"]
}

test "an empty batch misses even a target that allows any share" {
  list = plan_weighing("1", [corn()], [Target<Part>.at_least([:fat], "0%")], step: "25")
  expect list.missed == [MissedTarget { index: 0, share: none }]
}

test "a target can be missed from above, and one that's repeated is reported each time" {
  lean = Target<Part>.at_most([:fat], "2.5%")
  list = plan_weighing("1000", [corn(), soy()], [lean, exactly(:water, "10.5%"), lean], step: "200")
  expect list.masses == ["200", "800"] and list.missed == [miss(1, "10.4%")]

  coarse =
    plan_weighing("1000", [corn(), soy()], [lean, Target<Part>.at_most([], "0%"), lean], "500")
  expect coarse.masses == ["500", "1000"] and coarse.missed == [miss(0, "2/75"), miss(2, "2/75")]
}

test "a missed target's components count together, once each, and not if they're left out" {
  target = Target<Part>.at_least([:protein, :fat, :water, :protein], "20%")
  list = plan_weighing("1000", [corn(), soy()], [target], "500", leaving_out: [:water])
  expect list.masses == ["1000", "0"] and list.missed == [miss(0, "3/22")]
}

test "a target that's missed because a bin ran short is reported" {
  list = plan_weighing("1000", [corn(), on_hand(soy(), "190")], [exactly(:protein, "15.6%")], "25")
  expect list.masses == ["800", "175"] and list.missed == [miss(0, "148/975")]
}

test "a request that has no plan is refused as the plan is" {
  (stocks, targets) = ([corn(), on_hand(soy(), "100")], [exactly(:protein, "16%")])
  expect plan_weighing("1000", stocks, targets, step: "1") fails UnmetTarget(unmet)
    and unmet == UnmetTarget { index: 0, lowest: "8%", highest: "12%" }
  expect plan_weighing("1000", stocks[1..], targets, step: "1") fails NotEnoughStock(short)
    and short == NotEnoughStock { wanted: "1000", available: "100" }
  expect plan_weighing("0", stocks, targets, step: "1") fails NoMass(_)
}

test "a step of 0 is refused before anything else" {
  (stocks, targets) = ([corn(), on_hand(soy(), "100")], [exactly(:protein, "16%")])
  expect plan_weighing("1000", stocks, targets, step: "0") fails NoStep(_)
  expect plan_weighing("1000", stocks[1..], targets, step: "0") fails NoStep(_)
  expect plan_weighing("0", stocks, targets, step: "0") fails NoStep(_)
  expect plan_weighing("1000", stocks, [], step: "0") fails NoStep(refusal)
    and "{refusal}" == "can't weigh in steps of 0"
}

test "a plan empties bins that hold quotients, and its weighing list stays within them" {
  cheap_soy = Stock(soy().mixture, "0.1")
  stocks = [on_hand(corn(), "100/3"), on_hand(cheap_soy, "100/7"), barley()]
  targets = [Target<Part>.at_least([:protein], "15%")]
  plan = plan_batch("100", stocks, targets)
  expect plan.masses == ["100/3", "100/7", "1100/21"] and plan.cost == "401/21"

  list = plan_weighing("100", stocks, targets, step: "0.5")
  expect list.masses == ["33", "14", "52.5"] and list.cost == "19.025" and list.missed.is_empty()
}

test "a weighed batch lists its components as if just the weighed stocks were poured in order" {
  (stocks, targets) = ([oil(), soy(), corn()], [exactly(:protein, "16%"), exactly(:fat, "5%")])
  list = plan_weighing("1000", stocks, targets, step: "10")
  expect list.masses == ["10", "200", "780"] and list.cost == "266"
  expect "{list.batch}" == "fat: 45.2, protein: 158.4, water: 113.6, starch: 672.8"
  expect list.missed == [miss(1, "113/2475")]

  coarse = plan_weighing("1000", stocks, targets, step: "50")
  expect coarse.masses[0] == "0"
  expect "{coarse.batch}" == "protein: 160, fat: 36, water: 116, starch: 688"
}
