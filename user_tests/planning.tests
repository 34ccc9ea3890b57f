// Plans a feed mill's batches, as a user of the package would.

import mixtures { Mixture, NoMass, NotEnoughStock, Stock, Target, UnmetTarget, plan_batch }
import ./feeds { Part, barley, corn, exactly, feed, oil, on_hand, soy, tap_water }

fn unpriced(stocks: [Stock<Part>]) -> List<Stock<Part>> {
  stocks.map(stock => Stock(stock.mixture, supply: stock.supply))
}

test "the cheapest stocks are used up first" {
  plan = plan_batch("1000", [soy(), on_hand(barley(), "300"), on_hand(corn(), "600")], [])
  expect plan.masses == ["100", "300", "600"] and plan.cost == "233"
  expect plan.batch == feed("132", "32", "118", "718")
}

test "without prices, earlier stocks are preferred, and one that's listed twice counts as two" {
  bin = on_hand(soy(), "400")
  plan = plan_batch("1000", unpriced([bin, bin, barley(), corn()]), [])
  expect plan.masses == ["400", "400", "200", "0"] and plan.cost == "0"
}

test "left-out components come along, and are paid for" {
  plan = plan_batch("880", [corn()], [], leaving_out: [:water])
  expect plan.masses == ["1000"] and plan.cost == "200" and plan.batch.mass_of(:water) == "120"
}

test "a stock that's empty or wholly left out is never used, even if it's free and first" {
  supply = each(mixtures.Supply.all)
  useless = [Stock(Mixture<Part>.new(), supply: supply), Stock(tap_water().mixture, supply: supply)]
  expect plan_batch("88", useless[..] + [corn()], [], [:water]).masses == ["0", "0", "100"]
  expect plan_batch("88", useless, [], [:water]) fails NotEnoughStock(refusal)
    and refusal.available == "0"
}

test "all that's on hand can be used, and no more" {
  bins = [on_hand(corn(), "600"), on_hand(soy(), "300")]
  expect plan_batch("900", bins, []).masses == ["600", "300"]
  expect plan_batch("900.001", bins, []) fails NotEnoughStock(refusal)
    and "{refusal}" == "can't make a batch of 900.001 from stocks that have 900"
}

test "a batch with no mass is refused" {
  expect plan_batch("0", [corn()], []) fails NoMass(refusal)
    and "{refusal}" == "can't plan a batch with no mass, since it would have no shares"
}

test "two exact targets are met together" {
  plan = plan_batch("1000", [corn(), soy(), oil()], [exactly(:protein, "16%"), exactly(:fat, "5%")])
  expect plan.masses == ["187000/239", "48500/239", "3500/239"] and plan.cost == "65150/239"
  expect plan.batch.mass_of(:protein) == "160" and plan.batch.mass_of(:fat) == "50"
}

test "the mill's order, with and without enough barley" {
  order: List<Target<Part>> = [
    Target<Part>.at_least([:protein], "16%"),
    Target.between([:fat], "2.5%", "5%"),
  ]
  plan = plan_batch("1000", [corn(), soy(), barley()], order)
  expect plan.masses == ["250", "1250/9", "5500/9"] and plan.cost == "2230/9"

  short = plan_batch("1000", [corn(), soy(), on_hand(barley(), "400")], order)
  expect short.masses == ["440", "160", "400"] and short.cost == "252"
  expect short.batch == feed("160", "28.8", "116.8", "694.4")
}

test "without prices, the list is an order of preference" {
  order = [Target<Part>.between([:protein], "16%", "20%")]
  expect plan_batch("1000", unpriced([corn(), soy(), barley()]), order).masses
    == ["800", "200", "0"]
  expect plan_batch("1000", unpriced([barley(), soy(), corn()]), order).masses
    == ["8000/9", "1000/9", "0"]
}

test "stocks and targets can repeat" {
  target = exactly(:protein, "16%")
  plan = plan_batch("1000", [on_hand(corn(), "300"), corn(), soy()], [target, target])
  expect plan.masses == ["300", "500", "200"] and plan.cost == "260"
}

test "a target's components count together, and each counts once" {
  plan =
    plan_batch("1000", [corn(), soy()], [Target<Part>.exactly([:protein, :fat, :protein], "31%")])
  expect plan.masses == ["500", "500"] and plan.cost == "350"
}

test "at most has no lowest share" {
  expect plan_batch("1000", [corn(), soy()], [Target<Part>.at_most([:fat], "3%")]).masses
    == ["500", "500"]
  expect plan_batch("1000", [corn(), tap_water()], [Target<Part>.at_most([:fat], "3%")]).masses
    == ["0", "1000"]
}

test "leaving out water plans on dry matter" {
  stocks = [tap_water(), corn(), soy()]
  plan = plan_batch("1000", stocks, [exactly(:protein, "20%")], leaving_out: [:water])
  expect plan.masses == ["0", "62500/73", "20000/73"] and plan.cost == "22500/73"
  expect plan.batch.mass_of(:protein) == "200" and plan.batch.mass_of(:water) == "9500/73"
  expect plan.batch.total() == "82500/73"
  expect plan_batch(
    "1000",
    stocks,
    [Target<Part>.at_least([:water], "1%")],
    [:water],
  ) fails UnmetTarget(refusal) and refusal == UnmetTarget { index: 0, lowest: "0%", highest: "0%" }
}

test "a refusal has the range that the earlier targets leave" {
  stocks = [corn(), soy(), barley()]
  (fat, protein) = (exactly(:fat, "3.5%"), Target<Part>.at_least([:protein], "20%"))
  expect plan_batch("1000", stocks, [fat, protein]) fails UnmetTarget(refusal)
    and refusal == UnmetTarget { index: 1, lowest: "9%", highest: "18%" }
  expect plan_batch("1000", stocks, [protein, fat]) fails UnmetTarget(swapped)
    and swapped == UnmetTarget { index: 1, lowest: "2%", highest: "3.4%" }
}

test "a refusal's range allows for what's on hand" {
  expect plan_batch(
    "1000",
    [corn(), on_hand(soy(), "100")],
    [exactly(:protein, "16%")],
  ) fails UnmetTarget(refusal) and refusal == UnmetTarget { index: 0, lowest: "8%", highest: "12%" }
}

test "a target whose lowest share is above its highest is refused" {
  expect plan_batch(
    "1000",
    [corn(), soy()],
    [Target<Part>.between([:protein], "20%", "16%")],
  ) fails UnmetTarget(refusal) and refusal == UnmetTarget { index: 0, lowest: "8%", highest: "48%" }
}

test "the first target that can't be met is named, wherever it is" {
  index = each(0..7)
  targets = List.filled_by(7, i => exactly(:protein, if i < index { "16%" } else { "90%" }))
  expect plan_batch("1000", [corn(), soy()], targets) fails UnmetTarget(refusal)
    and refusal.index == index
}

test "a target that names no component has a share of 0%" {
  expect plan_batch("1000", [corn()], [Target<Part>.at_most([], "0%")]).masses == ["1000"]
  expect plan_batch("1000", [corn()], [Target<Part>.at_least([], "1%")]) fails UnmetTarget(refusal)
    and refusal.highest == "0%"
}

test "a misspelled component has a share of 0%, and so meets any upper limit" {
  salt = Mixture<Text>.of([("salt", "1")])
  expect salt.share_of("slat") == "0%"
  expect plan_batch("1", [Stock(salt)], [Target<Text>.at_most(["slat"], "1%")]).batch == salt
}

test "too little mass is refused before any target is, and no mass before that" {
  bins: List<Stock<Part>> = [on_hand(corn(), "600"), on_hand(soy(), "300")]
  order = [exactly(:protein, "90%")]
  expect plan_batch("1000", bins, order) fails NotEnoughStock(refusal)
    and refusal == NotEnoughStock { wanted: "1000", available: "900" }
  expect plan_batch("1000", bins + [tap_water()], order, [:water]) fails NotEnoughStock(dry)
    and dry == NotEnoughStock { wanted: "1000", available: "798" }
  expect plan_batch("1000", [], order) fails NotEnoughStock(bare)
    and bare == NotEnoughStock { wanted: "1000", available: "0" }
  expect plan_batch("0", [], order) fails NoMass(_)
}

test "a refused target prints as a sentence" {
  expect "{UnmetTarget { index: 0, lowest: "0%", highest: "0%" }}"
    == "can't meet target number 1: its share can be only 0%"
  expect "{UnmetTarget { index: 1, lowest: "9%", highest: "1/3" }}"
    == "can't meet target number 2 together with those before it: its share can be from 9% up to "
      + "1/3 (about 33.33%)"
}

test "a batch lists its components as if the stocks were poured in order" {
  plan = plan_batch(
    "1000",
    [tap_water(), oil(), corn()],
    [exactly(:fat, "50%"), exactly(:starch, "19%")],
  )
  expect plan.batch.masses().map(entry => entry.0) == [:water, :fat, :protein, :starch]
}
