// Plans a feed mill's batches, as a user of the package would.

import mixtures { Mass, Mixture, NoMass, NotEnoughStock, Stock, plan_batch }

type Part = protein | fat | water | starch

// Returns 100 of a feed.
fn feed(protein: Mass, fat: Mass, water: Mass, starch: Mass) -> Mixture<Part> {
  Mixture.of([(:protein, protein), (:fat, fat), (:water, water), (:starch, starch)])
}

fn corn() -> Stock<Part> { Stock(feed("8", "4", "12", "76"), "0.2") }
fn soy() -> Stock<Part> { Stock(feed("48", "2", "10", "40"), "0.5") }
fn barley() -> Stock<Part> { Stock(feed("12", "2", "12", "74"), "0.21") }
fn tap_water() -> Stock<Part> { Stock(feed("0", "0", "100", "0")) }

fn on_hand(stock: Stock<Part>, mass: Mass) -> Stock<Part> {
  Stock(stock.mixture.scaled(mass.mul("0.01")), stock.price, :on_hand)
}

fn unpriced(stocks: [Stock<Part>]) -> List<Stock<Part>> {
  stocks.map(stock => Stock(stock.mixture, supply: stock.supply))
}

test "the cheapest stocks are used up first" {
  plan = plan_batch("1000", [soy(), on_hand(barley(), "300"), on_hand(corn(), "600")])
  expect plan.masses == ["100", "300", "600"] and plan.cost == "233"
  expect plan.batch == feed("132", "32", "118", "718")
}

test "without prices, earlier stocks are preferred, and one that's listed twice counts as two" {
  bin = on_hand(soy(), "400")
  plan = plan_batch("1000", unpriced([bin, bin, barley(), corn()]))
  expect plan.masses == ["400", "400", "200", "0"] and plan.cost == "0"
}

test "left-out components come along, and are paid for" {
  plan = plan_batch("880", [corn()], leaving_out: [:water])
  expect plan.masses == ["1000"] and plan.cost == "200" and plan.batch.mass_of(:water) == "120"
}

test "a stock that's empty or wholly left out is never used, even if it's free and first" {
  supply = each(mixtures.Supply.all)
  useless = [Stock(Mixture<Part>.new(), supply: supply), Stock(tap_water().mixture, supply: supply)]
  expect plan_batch("88", useless[..] + [corn()], [:water]).masses == ["0", "0", "100"]
  expect plan_batch("88", useless, [:water]) fails NotEnoughStock(refusal)
    and refusal.available == "0"
}

test "all that's on hand can be used, and no more" {
  bins = [on_hand(corn(), "600"), on_hand(soy(), "300")]
  expect plan_batch("900", bins).masses == ["600", "300"]
  expect plan_batch("900.001", bins) fails NotEnoughStock(refusal)
    and "{refusal}" == "can't make a batch of 900.001 from stocks that have 900"
}

test "a batch with no mass is refused" {
  expect plan_batch("0", [corn()]) fails NoMass(refusal)
    and "{refusal}" == "can't plan a batch with no mass, since it would have no shares"
}
