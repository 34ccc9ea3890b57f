// Lemmas that tie the arithmetic of a plan to the stocks, and to the batch that they make.

part of mixtures

spec fn Stock.has_source(self, source: Source, leaving_out: [C]) -> Bool {
  counted = @share_of(@mixture.total_in_view(leaving_out))
  source.price == @price
    and source.scoop_top.value() > 0
    and source.counted.value().top > 0
    and requests.are_like_limits(@limit(leaving_out), source.most())
    and if counted.is_zero() {
      requests.is_nothing(@limit(leaving_out))
    } else {
      counted.equals(source.counted.value())
    }
}

spec fn Stock.has_rate(self, rate: Fraction, components: [C], leaving_out: [C]) -> Bool {
  @share_of(@mixture.mass_among(components, leaving_out)).equals(rate.value())
}

spec fn Target.has_band(self, band: Band, stocks: [Stock<C>], leaving_out: [C]) -> Bool {
  band.lowest == @lowest
    and band.highest == @highest
    and band.rates.size == stocks.size
    and every i in 0..stocks.size { stocks[i].has_rate(band.rates[i], @components, leaving_out) }
}

proof fn Stock.rate_is_within_what_counts(
  self,
  source: Source,
  rate: Fraction,
  components: [C],
  leaving_out: [C],
) {
  require @has_source(source, leaving_out), @has_rate(rate, components, leaving_out)

  claim rate.value().is_at_most(source.counted.value())

  @mixture.grains.more_components_count_more(leaving_out, components)
  (part, counted) = (
    @share_of(@mixture.mass_among(components, leaving_out)),
    @share_of(@mixture.total_in_view(leaving_out)),
  )

  // If none of the stock counts, its rate is 0, which is within its source's made-up share.
  // Otherwise the source has the stock's own share.
  if not counted.is_zero() { prove part.is_at_most(counted) }
}

proof fn states_the_request<C: Key + Copy + Owned>(
  problem: Problem,
  stocks: [Stock<C>],
  targets: [Target<C>],
  leaving_out: [C],
) {
  require problem.mass.value().top > 0,
    problem.scoop_bottom.value() > 0,
    problem.sources.size == stocks.size,
    problem.bands.size == targets.size
  require every i in 0..stocks.size { stocks[i].has_source(problem.sources[i], leaving_out) }
  require every i in 0..targets.size { targets[i].has_band(problem.bands[i], stocks, leaving_out) }

  spec request = request_for(problem.mass, stocks, targets, leaving_out)
  claim problem.is_valid() and request.is_like(problem.value())

  stated = problem.value()
  prove every i in 0..stocks.size {
    request.prices[i] == stated.prices[i]
      and stated.counted[i].top > 0
      and problem.sources[i].scoop_top.value() > 0
      and requests.is_within(Ratio { top: 0, bottom: 1 }, stated.limits[i])
      and requests.are_like_limits(request.limits[i], stated.limits[i])
      and (requests.is_nothing(request.limits[i]) or request.counted[i].equals(stated.counted[i]))
  } by {
    prove stocks[i].has_source(problem.sources[i], leaving_out)
  }

  prove request.prices == stated.prices
  prove every i in 0..targets.size {
    request.ranges[i].is_like(stated.ranges[i], stocks.size)
      and every j in 0..stocks.size { stated.ranges[i].rates[j].is_at_most(stated.counted[j]) }
  } by {
    (target, band) = (targets[i], problem.bands[i])
    prove request.ranges[i] == target.range(stocks, leaving_out)
      and stated.ranges[i] == band.value()
    prove target.has_band(band, stocks, leaving_out)
    prove every j in 0..stocks.size {
      band.rates[j].value().is_at_most(problem.sources[j].counted.value())
    } by {
      stocks[j].rate_is_within_what_counts(
        problem.sources[j],
        band.rates[j],
        target.components,
        leaving_out,
      )
    }
  }
}

proof fn takes_what_stocks_can_spare<C: Key + Copy + Owned>(
  masses: [Mass],
  mass: Mass,
  stocks: [Stock<C>],
  targets: [Target<C>],
  leaving_out: [C],
) {
  require request_for(mass, stocks, targets, leaving_out).allows(recipe_of(masses), targets.size)

  claim masses.size == stocks.size
    and every i in 0..stocks.size { stocks[i].can_spare(masses[i].value(), leaving_out) }
}

spec fn Mixture.is_portion_of(self, stock: Stock<C>, mass: Ratio) -> Bool {
  @total_mass().equals(mass.times(stock.share_of(stock.mixture.total_mass())))
    and every component: C {
      @mass(component).equals(mass.times(stock.share_of(stock.mixture.mass(component))))
    }
}

proof fn Mixture.is_the_portion(self, stock: Stock<C>, mass: Ratio, multiple: Ratio, total: Ratio) {
  require total.equals(stock.mixture.total_mass()),
    total.top > 0,
    multiple.times(total).equals(mass)
  require @is_multiple_of(stock.mixture, multiple)

  claim @is_portion_of(stock, mass)

  whole = stock.mixture.total_mass()
  prove whole.top > 0
  ratio.equal_factors_have_equal_products(multiple, multiple, whole, total)
  prove multiple.times(whole).equals(mass)
  ratio.scaling_to_a_mass(whole, whole, multiple, mass, @total_mass())
  prove every component: C {
    @mass(component).equals(mass.times(stock.share_of(stock.mixture.mass(component))))
  } by {
    ratio.scaling_to_a_mass(stock.mixture.mass(component), whole, multiple, mass, @mass(component))
  }
}

proof fn Mixture.has_one_more_portion(
  self,
  before: Mixture<C>,
  portion: Mixture<C>,
  masses: [Ratio],
  index: Int,
  stocks: [Stock<C>],
) {
  require 0 <= index < stocks.size, masses.size == stocks.size, @is_sum_of(before, portion)
  require before.is_made_of(masses[..index], stocks),
    portion.is_portion_of(stocks[index], masses[index])

  claim @is_made_of(masses[..index + 1], stocks)

  wholes = stocks.map(stock => stock.share_of(stock.mixture.total_mass()))
  requests.weighted_adds_a_term(
    masses,
    wholes,
    index,
    before.total_mass(),
    portion.total_mass(),
    @total_mass(),
  )
  prove every component: C {
    @mass(component).equals(
      weighted(
        masses[..index + 1],
        stocks.map(stock => stock.share_of(stock.mixture.mass(component))),
      )
    )
  } by {
    rates = stocks.map(stock => stock.share_of(stock.mixture.mass(component)))
    requests.weighted_adds_a_term(
      masses,
      rates,
      index,
      before.mass(component),
      portion.mass(component),
      @mass(component),
    )
  }
}

proof fn Mixture.view_is_weighted(self, masses: [Ratio], stocks: [Stock<C>], leaving_out: [C]) {
  require masses.size == stocks.size, @is_made_of(masses, stocks)

  spec rates = stocks.map(stock => stock.share_of(stock.mixture.total_in_view(leaving_out)))
  claim @total_in_view(leaving_out).equals(weighted(masses, rates))

  if leaving_out.last() is some(last) {
    earlier = leaving_out[..leaving_out.size - 1]
    @view_is_weighted(masses, stocks, earlier)
    wholes = stocks.map(stock => stock.share_of(stock.mixture.total_in_view(earlier)))
    if earlier.has(last) {
      prove rates == wholes
    } else {
      parts = stocks.map(stock => stock.share_of(stock.mixture.mass(last)))
      requests.weighted_splits(masses, wholes, parts, rates)
      ratio.equal_parts_leave_equal_rests(
        @total_in_view(earlier),
        @mass(last),
        @total_in_view(leaving_out),
        weighted(masses, wholes),
        weighted(masses, parts),
        weighted(masses, rates),
      )
    }
  } else {
    prove rates == stocks.map(stock => stock.share_of(stock.mixture.total_mass()))
  }
}

proof fn Mixture.part_is_weighted(
  self,
  masses: [Ratio],
  stocks: [Stock<C>],
  target: Target<C>,
  leaving_out: [C],
) {
  require masses.size == stocks.size, @is_made_of(masses, stocks)

  spec rates = target.range(stocks, leaving_out).rates
  claim @mass_among(target.components, leaving_out).equals(weighted(masses, rates))

  both = leaving_out + target.components
  @view_is_weighted(masses, stocks, leaving_out)
  wholes = stocks.map(stock => stock.share_of(stock.mixture.total_in_view(leaving_out)))
  others = stocks.map(stock => stock.share_of(stock.mixture.total_in_view(both)))
  requests.weighted_splits(masses, wholes, others, rates)
  ratio.equal_parts_leave_equal_rests(
    @total_in_view(leaving_out),
    @total_in_view(both),
    @mass_among(target.components, leaving_out),
    weighted(masses, wholes),
    weighted(masses, others),
    weighted(masses, rates),
  )
}

proof fn Mixture.meets_the_request(
  self,
  masses: [Ratio],
  mass: Mass,
  stocks: [Stock<C>],
  targets: [Target<C>],
  leaving_out: [C],
) {
  require masses.size == stocks.size, @is_made_of(masses, stocks)
  require request_for(mass, stocks, targets, leaving_out).allows(Recipe { masses }, targets.size)

  claim @total_in_view(leaving_out).equals(mass.value())
  claim every target in targets { @meets(target, leaving_out) }

  (request, whole) = (request_for(mass, stocks, targets, leaving_out), @total_in_view(leaving_out))
  @view_is_weighted(masses, stocks, leaving_out)
  prove every i in 0..targets.size { @meets(targets[i], leaving_out) } by {
    (target, range) = (targets[i], request.ranges[i])
    prove range == target.range(stocks, leaving_out)
    @part_is_weighted(masses, stocks, target, leaving_out)
    ratio.equal_ratios_have_the_same_range(
      @mass_among(target.components, leaving_out),
      whole,
      weighted(masses, range.rates),
      mass.value(),
      range.lowest,
      range.highest,
    )
  }
}
