// Lemmas about the shares of a weighed batch, which may have any mass.

part of mixtures

proof fn Mixture.share_settles_it(self, target: Target<C>, found: Share?, leaving_out: [C]) {
  require @has_share_among(target.components, found, leaving_out)

  claim @misses(target, leaving_out)
    == not (found is some(real)
      and real.value().is_between(target.lowest.value(), target.highest.value()))

  if found is some(real) {
    (part, whole) = (@mass_among(target.components, leaving_out), @total_in_view(leaving_out))
    ratio.shares_compare_as_parts_do(part, whole, real.value(), target.lowest.value())
    ratio.shares_compare_as_parts_do(part, whole, real.value(), target.highest.value())
  }
}

proof fn Mixture.is_empty_just_if_nothing_is_taken(
  self,
  masses: [Ratio],
  stocks: [Stock<C>],
  leaving_out: [C],
) {
  require masses.size == stocks.size, @is_made_of(masses, stocks)
  require every i in 0..stocks.size {
    masses[i].top >= 0 and stocks[i].can_spare(masses[i], leaving_out)
  }

  claim @total_in_view(leaving_out).is_zero() == are_all_zero(masses)
  claim @total_mass().is_zero() == are_all_zero(masses)

  counted = stocks.map(stock => stock.share_of(stock.mixture.total_in_view(leaving_out)))
  wholes = stocks.map(stock => stock.share_of(stock.mixture.total_mass()))
  prove every i in 0..stocks.size {
    masses[i].is_zero() or (counted[i].top > 0 and wholes[i].top > 0)
  } by {
    stocks[i].mixture.grains.total_covers(leaving_out)
  }

  @view_is_weighted(masses, stocks, leaving_out)
  requests.weighted_is_zero(masses, counted, @total_in_view(leaving_out))

  // The same goes for the whole mass.
  requests.weighted_is_zero(masses, wholes, @total_mass())
}
