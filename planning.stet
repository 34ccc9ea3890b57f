// The cheapest way to make a whole batch from several stocks.

part of mixtures

// A mixture that a batch may be made from. `price` is for a unit of its whole mass. Like an
// additive, it's a recipe that you can have any amount of, unless `supply` is `:on_hand`.
pub data Stock<C: Key + Copy + Owned> { mixture: Mixture<C>, price: Fraction, supply: Supply }

pub fn Stock.new(
  take mixture: Mixture<C>,
  take price: Fraction = Fraction(0),
  supply: Supply = :unlimited,
) -> Stock<C> {
  claim never panics
  claim identical(result.mixture, old mixture)
    and result.price == old price
    and result.supply == supply

  Stock { mixture, price, supply }
}

// Some components have to make up from `lowest` to `highest` of a batch between them, and either
// end will do. A component that's named twice counts once.
pub data Target<C: Key + Copy + Owned> { components: List<C>, lowest: Share, highest: Share }

pub fn Target.between(
  take components: List<C>,
  take lowest: Share,
  take highest: Share,
) -> Target<C> {
  claim never panics
  claim result.components == old components
    and result.lowest == old lowest
    and result.highest == old highest

  Target { components, lowest, highest }
}

pub fn Target.exactly(take components: List<C>, share: Share) -> Target<C> {
  claim never panics
  claim result.components == old components and result.lowest == share and result.highest == share

  Target { components, lowest: share, highest: share }
}

pub fn Target.at_least(take components: List<C>, take lowest: Share) -> Target<C> {
  claim never panics except ["deep recursion"]
  claim result.components == old components and result.lowest == old lowest
  claim result.highest.value().equals(Ratio { top: 1, bottom: 1 })

  Target { components, lowest, highest: Share(1, 1) }
}

pub fn Target.at_most(take components: List<C>, take highest: Share) -> Target<C> {
  claim never panics except ["deep recursion"]
  claim result.components == old components and result.highest == old highest
  claim result.lowest.value().is_zero()

  Target { components, lowest: Share(0, 1), highest }
}

// `masses` has the whole mass to take from each stock, in the order that they were given. Pouring
// those together makes `batch`, and they cost `cost` in all.
pub data Plan<C: Key + Copy + Owned> { masses: List<Mass>, batch: Mixture<C>, cost: Fraction }

// A batch was to have a mass of 0.
pub data NoMass {}

pub NoMass is Shown {
  fn text(self) -> Text {
    claim never panics

    "can't plan a batch with no mass, since it would have no shares"
  }
}

// The mass that some components have between them, unless they're left out, for use in claims.
pub spec fn Mixture.mass_among(self, components: [C], leaving_out: [C]) -> Ratio {
  Ratio {
    top: @grains.count_among(leaving_out + components) - @grains.count_among(leaving_out),
    bottom: @scale.value(),
  }
}

// The share of a stock's whole mass that one of its masses is, or 0 if the stock is empty.
pub spec fn Stock.share_of(self, mass: Ratio) -> Ratio {
  Ratio { top: mass.top, bottom: max(@mixture.total_mass().top, 1) }
}

// The most that a plan may take from a stock, if there's a limit.
pub spec fn Stock.limit(self, leaving_out: [C]) -> Ratio? {
  if @mixture.total_in_view(leaving_out).is_zero() { return Ratio { top: 0, bottom: 1 } }
  if @supply is :on_hand { @mixture.total_mass() } else { none }
}

// Whether a stock has this much if it's only on hand, and isn't used if none of it counts.
pub spec fn Stock.can_spare(self, mass: Ratio, leaving_out: [C]) -> Bool {
  opaque
  (@supply is :unlimited or mass.is_at_most(@mixture.total_mass()))
    and (mass.is_zero() or not @mixture.total_in_view(leaving_out).is_zero())
}

pub spec fn Target.range(self, stocks: [Stock<C>], leaving_out: [C]) -> Range {
  Range {
    rates: stocks.map(stock => stock.share_of(stock.mixture.mass_among(@components, leaving_out))),
    lowest: @lowest.value(),
    highest: @highest.value(),
  }
}

// What a call of `plan_batch` asks for. requests.stet says what a right answer to it is.
pub spec fn request_for<C: Key + Copy + Owned>(
  mass: Mass,
  stocks: [Stock<C>],
  targets: [Target<C>],
  leaving_out: [C],
) -> Request {
  Request {
    mass: mass.value(),
    counted: stocks.map(stock => stock.share_of(stock.mixture.total_in_view(leaving_out))),
    prices: stocks.map(stock => stock.price.value()),
    limits: stocks.map(stock => stock.limit(leaving_out)),
    ranges: targets.map(target => target.range(stocks, leaving_out)),
  }
}

// Whether this mixture is what you get by taking these masses from the stocks.
pub spec fn Mixture.is_made_of(self, masses: [Ratio], stocks: [Stock<C>]) -> Bool {
  @total_mass()
      .equals(weighted(masses, stocks.map(stock => stock.share_of(stock.mixture.total_mass()))))
    and every component: C {
      @mass(component).equals(
        weighted(masses, stocks.map(stock => stock.share_of(stock.mixture.mass(component))))
      )
    }
}

// Whether a target's components have a share of this mixture that the target allows.
pub spec fn Mixture.meets(self, target: Target<C>, leaving_out: [C]) -> Bool {
  whole = @total_in_view(leaving_out)
  @mass_among(target.components, leaving_out)
    .is_between(target.lowest.value().times(whole), target.highest.value().times(whole))
}

// Returns the cheapest way to make a batch of this mass that meets every target. If several cost
// the same, it takes as much as it can of the first stock, then of the second, and so on.
//
// The components in `leaving_out` don't count toward the mass or any share, but they still come
// along with the stocks, and are paid for. A stock that has nothing else is never used.
pub fn plan_batch<C: Key + Copy + Owned>(
  mass: Mass,
  stocks: [Stock<C>],
  targets: [Target<C>],
  leaving_out: [C] = [],
) -> Plan<C> fails NoMass | NotEnoughStock | UnmetTarget {
  spec request = request_for(mass, stocks, targets, leaving_out)
  spec has_mass = not mass.value().is_zero()

  claim never panics except ["deep recursion"]
  claim succeeds == (has_mass and request.can_meet(targets.size))
  claim (fails NoMass) == not has_mass
  claim (fails NotEnoughStock) == (has_mass and not request.can_meet(0))
  claim if succeeds { request.has_plan(recipe_of(result.masses)) }
  claim if succeeds {
    result.cost.value().equals(weighted(values(result.masses), request.prices))
  }

  claim if succeeds { result.batch.is_made_of(values(result.masses), stocks) }

  // These say the same of the batch and the stocks themselves, in case the request is mistaken.
  claim if succeeds { result.batch.total_in_view(leaving_out).equals(mass.value()) }
  claim if succeeds {
    every target in targets { result.batch.meets(target, leaving_out) }
  }

  claim if succeeds {
    result.masses.size == stocks.size
      and every i in 0..stocks.size { stocks[i].can_spare(result.masses[i].value(), leaving_out) }
  }

  claim if fails NotEnoughStock(refusal) {
    refusal.wanted == mass and request.has_only(refusal.available.value())
  }

  claim if fails UnmetTarget(refusal) {
    request.stops_at(refusal.index, refusal.lowest.value(), refusal.highest.value())
  }

  if mass.is_zero() { fail NoMass {} }
  problem = problem_for(mass, stocks, targets, leaving_out)
  proof request.has_the_same_answers(problem.value())
  masses = problem.solve()
  proof takes_what_stocks_can_spare(masses, mass, stocks, targets, leaving_out)
  batch = batch_of(stocks, masses)
  proof batch.meets_the_request(values(masses), mass, stocks, targets, leaving_out)
  Plan { cost: cost_of(stocks, masses), masses, batch }
}

fn problem_for<C: Key + Copy + Owned>(
  mass: Mass,
  stocks: [Stock<C>],
  targets: [Target<C>],
  leaving_out: [C],
) -> Problem {
  proved require mass.value().top > 0

  claim never panics except ["deep recursion"]
  claim result.mass == mass
    and result.sources.size == stocks.size
    and result.bands.size == targets.size
  claim result.is_valid()
    and request_for(mass, stocks, targets, leaving_out).is_like(result.value())

  var sources = List<Source>(), bands = List<Band>()
  for i, stock in stocks {
    invariant sources.size == i
      and every j in 0..i { stocks[j].has_source(sources[j], leaving_out) }

    sources.push(stock.source(leaving_out))
  }

  for i, target in targets {
    invariant bands.size == i
      and every j in 0..i { targets[j].has_band(bands[j], stocks, leaving_out) }

    bands.push(target.band(stocks, leaving_out))
  }

  problem = Problem(mass, sources, bands)
  proof states_the_request(problem, stocks, targets, leaving_out)
  problem
}

fn Stock.source(self, leaving_out: [C]) -> Source {
  claim @has_source(result, leaving_out)

  counted = @mixture.grains.total_without(leaving_out)
  proof @mixture.grains.total_covers(leaving_out)
  if counted.is_zero() { return Source.unusable(@price) }

  // recipe_rows.stet says why a scoop has this top.
  whole = @mixture.grains.total
  scoop_top = divide_exactly(whole, @mixture.grains.common_factor(whole))
  Source { counted: in_lowest_terms(counted, whole), price: @price, limit: @on_hand(), scoop_top }
}

// Returns the stock's whole mass, or none if it's unlimited.
fn Stock.on_hand(self) -> Mass? {
  claim (result is none) == (@supply is :unlimited)
  claim if result is some(all) { all.value().equals(@mixture.total_mass()) }

  if @supply is :on_hand { @mixture.total() } else { none }
}

fn Target.band(self, stocks: [Stock<C>], leaving_out: [C]) -> Band {
  claim @has_band(result, stocks, leaving_out)

  var rates = List<Fraction>()
  for i, stock in stocks {
    invariant rates.size == i
      and every j in 0..i { stocks[j].has_rate(rates[j], @components, leaving_out) }

    rates.push(stock.rate(@components, leaving_out))
  }

  Band { rates, lowest: @lowest, highest: @highest }
}

// Returns the share of the stock's whole mass that these components have, if they aren't left out.
fn Stock.rate(self, components: [C], leaving_out: [C]) -> Fraction {
  claim @has_rate(result, components, leaving_out)

  grains = @mixture.grains
  part = grains.total_among(components, leaving_out)
  if grains.total.is_zero() { Fraction(0) } else { in_lowest_terms(part, grains.total) }
}

fn cost_of<C: Key + Copy + Owned>(stocks: [Stock<C>], masses: [Mass]) -> Fraction {
  proved require masses.size == stocks.size

  claim result.value().equals(weighted(values(masses), stocks.map(stock => stock.price.value())))

  prices = stocks.map(stock => stock.price)
  prove values(prices) == stocks.map(stock => stock.price.value())
  weighted_sum(masses, prices)
}

// scales.stet says why the batch isn't reduced.
fn batch_of<C: Key + Copy + Owned>(stocks: [Stock<C>], masses: [Mass]) -> Mixture<C> {
  proved require masses.size == stocks.size

  claim never panics except ["deep recursion"]
  claim result.is_made_of(values(masses), stocks)

  var batch = Mixture<C>.new()
  for i, stock in stocks {
    invariant batch.is_made_of(values(masses)[..i], stocks)

    portion = stock.portion(masses[i])
    spec before = batch
    batch.pour_unreduced(portion)
    proof batch.has_one_more_portion(before, portion, values(masses), i, stocks)
  }

  batch
}

// Returns this mass of the stock's mixture, or nothing if it's empty.
fn Stock.portion(self, mass: Mass) -> Mixture<C> {
  claim never panics except ["deep recursion"]
  claim result.is_portion_of(self, mass.value())

  total = @mixture.total()
  multiple = mass.checked_div(total) else {
    prove every component: C { @mixture.mass(component).is_zero() } by {
      @mixture.grains.total_covers([component])
    }

    return Mixture.new()
  }

  portion = @mixture.scaled(multiple)
  proof portion.is_the_portion(self, mass.value(), multiple.value(), total.value())
  portion
}
