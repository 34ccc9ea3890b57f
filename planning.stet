// The cheapest way to make a whole batch from several stocks.

part of mixtures

// A mixture that a batch may be made from. `price` is for a unit of its whole mass. Like an
// additive, it's a recipe that you can have any amount of, unless `supply` is `:on_hand`.
pub data Stock<C: Key + Copy + Owned> { mixture: Mixture<C>, price: Fraction, supply: Supply }

pub fn Stock.new(
  take mixture: Mixture<C>,
  take price: Fraction = Fraction(0),
  supply: Supply = :unlimited,
) -> Stock<C> {
  claim never panics

  Stock { mixture, price, supply }
}

// Some components have to make up from `lowest` to `highest` of a batch between them, and either
// end will do. A component that's named twice counts once.
pub data Target<C: Key + Copy + Owned> { components: List<C>, lowest: Share, highest: Share }

pub fn Target.between(
  take components: List<C>,
  take lowest: Share,
  take highest: Share,
) -> Target<C> {
  claim never panics

  Target { components, lowest, highest }
}

pub fn Target.exactly(take components: List<C>, share: Share) -> Target<C> {
  claim never panics

  Target { components, lowest: share, highest: share }
}

pub fn Target.at_least(take components: List<C>, take lowest: Share) -> Target<C> {
  claim never panics except ["deep recursion"]

  Target { components, lowest, highest: Share(1, 1) }
}

pub fn Target.at_most(take components: List<C>, take highest: Share) -> Target<C> {
  claim never panics except ["deep recursion"]

  Target { components, lowest: Share(0, 1), highest }
}

// `masses` has the whole mass to take from each stock, in the order that they were given. Pouring
// those together makes `batch`, and they cost `cost` in all.
pub data Plan<C: Key + Copy + Owned> { masses: List<Mass>, batch: Mixture<C>, cost: Fraction }

// A batch was to have a mass of 0.
pub data NoMass {}

pub NoMass is Shown {
  fn text(self) -> Text {
    claim never panics

    "can't plan a batch with no mass, since it would have no shares"
  }
}

// Returns the cheapest way to make a batch of this mass that meets every target. If several cost
// the same, it takes as much as it can of the first stock, then of the second, and so on.
//
// The components in `leaving_out` don't count toward the mass or any share, but they still come
// along with the stocks, and are paid for. A stock that has nothing else is never used.
pub fn plan_batch<C: Key + Copy + Owned>(
  mass: Mass,
  stocks: [Stock<C>],
  targets: [Target<C>],
  leaving_out: [C] = [],
) -> Plan<C> fails NoMass | NotEnoughStock | UnmetTarget {
  if mass.is_zero() { fail NoMass {} }
  problem = Problem {
    mass,
    sources: stocks.map(stock => stock.source(leaving_out)),
    bands: targets.map(target => target.band(stocks, leaving_out)),
  }

  masses = problem.solve()
  Plan { batch: batch_of(stocks, masses), cost: problem.cost(masses), masses }
}

fn Stock.source(self, leaving_out: [C]) -> Source {
  counted = @mixture.grains.total_without(leaving_out)

  // A source has to count for something, so one that has run out stands in for a stock like this.
  if counted.is_zero() {
    return Source { counted: Fraction(1), price: @price, limit: Fraction(0), unit: Nat.from_u64(1) }
  }

  // A lot of this size has a whole mass of each component, which keeps the search's numbers short.
  unit = @mixture.grains.total
  limit = if @supply is :on_hand { @mixture.total() } else { none }
  Source { counted: in_lowest_terms(counted, unit), price: @price, limit, unit }
}

fn Target.band(self, stocks: [Stock<C>], leaving_out: [C]) -> Band {
  rates = stocks.map(stock => stock.rate(@components, leaving_out))
  Band { rates, lowest: @lowest, highest: @highest }
}

// Returns the share of the stock's whole mass that these components have, if they aren't left out.
fn Stock.rate(self, components: [C], leaving_out: [C]) -> Fraction {
  grains = @mixture.grains
  part = grains.total_without(leaving_out)
      .checked_sub(grains.total_without(leaving_out + components))
    else panic("leaving more out leaves no more")
  Fraction.from_big(part, grains.total) else Fraction(0)
}

fn batch_of<C: Key + Copy + Owned>(stocks: [Stock<C>], masses: [Mass]) -> Mixture<C> {
  var portions = List<Mixture<C>>()
  for i, stock in stocks {
    if masses[i].is_zero() { continue }
    multiple = masses[i].checked_div(stock.mixture.total()) else panic("an empty stock isn't used")
    portions.push(stock.mixture.scaled(multiple))
  }

  Mixture.blend(portions)
}
