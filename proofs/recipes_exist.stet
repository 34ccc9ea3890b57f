// Lemmas about weighted sums, and when the stocks can make up a mass.

part of requests

pub proof fn weighted_grows(masses: [Ratio], rates: [Ratio], more: [Ratio], more_rates: [Ratio]) {
  require rates.size >= masses.size, more.size == masses.size, more_rates.size >= masses.size
  require every i in 0..masses.size {
    masses[i].times(rates[i]).is_at_most(more[i].times(more_rates[i]))
  }

  claim weighted(masses, rates).is_at_most(weighted(more, more_rates))

  if masses.size > 0 {
    last = masses.size - 1
    weighted_grows(masses[..last], rates, more[..last], more_rates)
    ratio.larger_terms_have_larger_sums(
      weighted(masses[..last], rates),
      weighted(more[..last], more_rates),
      masses[last].times(rates[last]),
      more[last].times(more_rates[last]),
    )
  }
}

proof fn weighted_scales(masses: [Ratio], scaled: [Ratio], factor: Ratio, rates: [Ratio]) {
  require rates.size >= masses.size, scaled.size == masses.size
  require every i in 0..masses.size { scaled[i] == masses[i].times(factor) }

  claim weighted(scaled, rates).equals(weighted(masses, rates).times(factor))

  if masses.size > 0 {
    last = masses.size - 1
    weighted_scales(masses[..last], scaled[..last], factor, rates)
    (before, term) = (weighted(masses[..last], rates), masses[last].times(rates[last]))
    prove scaled[last].times(rates[last]) == term.times(factor)
    ratio.scaling_a_sum(weighted(scaled[..last], rates), before, term, factor)
  }
}

proof fn weighted_of_one(masses: [Ratio], rates: [Ratio], index: Int) {
  require rates.size >= masses.size, index >= 0
  require every i in 0..masses.size { i == index or masses[i].is_zero() }

  claim if index < masses.size {
    weighted(masses, rates).equals(masses[index].times(rates[index]))
  } else {
    weighted(masses, rates).is_zero()
  }

  if masses.size > 0 {
    last = masses.size - 1
    weighted_of_one(masses[..last], rates, index)
  }
}

// A stock with no limit can make up any mass by itself.
pub proof fn Request.is_met_by_one(self, index: Int) {
  require @is_regular(), 0 <= index < @limits.size, @limits[index] is none

  claim @can_meet(0)

  needed = @mass.times(Ratio { top: @counted[index].bottom, bottom: @counted[index].top })
  masses = range_list(0, @limits.size)
    .map(i => if i == index { needed } else { Ratio { top: 0, bottom: 1 } })
  weighted_of_one(masses, @counted, index)
  prove needed.times(@counted[index]).equals(@mass)
  prove @can_supply(Recipe { masses })
}

// If there's enough in all, the same share of each stock makes up the mass.
pub proof fn Request.is_met_by_all(self, available: Ratio) {
  require @is_regular(), every limit in @limits { limit is not none }
  require available.equals(weighted(@everything().masses, @counted)), @mass.is_at_most(available)

  claim @can_meet(0)

  all = @everything().masses
  share = @mass.times(Ratio { top: available.bottom, bottom: available.top })
  masses = all.map(mass => mass.times(share))
  weighted_scales(all, masses, share, @counted)
  prove available.times(share).equals(@mass)
  prove 0 <= share.top <= share.bottom
  prove every i in 0..masses.size { is_within(masses[i], @limits[i]) } by {
    ratio.a_part_fits_in_the_whole(masses[i], all[i], share)
  }

  prove @allows(Recipe { masses }, 0)
}

// If there's too little in all, no recipe makes up the mass.
pub proof fn Request.is_not_met(self, available: Ratio) {
  require @is_regular(), @has_only(available)

  claim not @can_meet(0)

  all = @everything().masses
  prove every recipe: Recipe {
    if @can_supply(recipe) { not weighted(recipe.masses, @counted).equals(@mass) }
  } by {
    prove every i in 0..all.size {
      recipe.masses[i].times(@counted[i]).is_at_most(all[i].times(@counted[i]))
    } by {
      ratio.scaling_keeps_order(recipe.masses[i], all[i], @counted[i])
    }

    weighted_grows(recipe.masses, @counted, all, @counted)
    ratio.equal_pairs_compare_alike(
      weighted(recipe.masses, @counted),
      @mass,
      weighted(all, @counted),
      available,
    )
  }
}

// No target has more than the whole batch.
pub proof fn Request.part_is_within_the_mass(self, recipe: Recipe, count: Int, index: Int) {
  require @is_regular(), @allows(recipe, count), 0 <= index < @ranges.size

  spec rates = @ranges[index].rates
  claim weighted(recipe.masses, rates).is_at_most(@mass)

  masses = recipe.masses

  weighted_grows(masses, rates, masses, @counted)
}

pub proof fn Request.fewer_targets_are_easier(self, fewer: Int, more: Int) {
  require fewer <= more

  claim if @can_meet(more) { @can_meet(fewer) }
}

pub proof fn Request.allows_one_more(self, recipe: Recipe, index: Int) {
  require 0 <= index < @ranges.size

  claim @allows(recipe, index + 1)
    == (@allows(recipe, index)
      and @has_share(recipe, index, @ranges[index].lowest, @ranges[index].highest))
}

pub proof fn weighted_is_zero(masses: [Ratio], rates: [Ratio], sum: Ratio) {
  require rates.size >= masses.size, sum.equals(weighted(masses, rates))
  require every i in 0..masses.size {
    masses[i].is_zero() or (masses[i].top > 0 and rates[i].top > 0)
  }

  claim sum.top >= 0 and sum.is_zero() == every i in 0..masses.size { masses[i].is_zero() }

  if masses.size > 0 {
    earlier = masses[..masses.size - 1]
    weighted_is_zero(earlier, rates, weighted(earlier, rates))
  }
}

// If each rate is the sum of two others with the same bottom, so is the weighted sum.
pub proof fn weighted_splits(masses: [Ratio], whole: [Ratio], part: [Ratio], rest: [Ratio]) {
  require whole.size >= masses.size, part.size == whole.size, rest.size == whole.size
  require every i in 0..whole.size { whole[i].splits_into(part[i], rest[i]) }

  claim weighted(masses, whole).splits_into(weighted(masses, part), weighted(masses, rest))

  if masses.size > 0 {
    last = masses.size - 1
    weighted_splits(masses[..last], whole, part, rest)
    prove whole[last].splits_into(part[last], rest[last])
  }
}

pub proof fn weighted_adds_a_term(
  masses: [Ratio],
  rates: [Ratio],
  index: Int,
  before: Ratio,
  term: Ratio,
  sum: Ratio,
) {
  require 0 <= index < masses.size, rates.size == masses.size, sum.equals(before.plus(term))
  require before.equals(weighted(masses[..index], rates)),
    term.equals(masses[index].times(rates[index]))

  claim sum.equals(weighted(masses[..index + 1], rates))

  (earlier, exact) = (weighted(masses[..index], rates), masses[index].times(rates[index]))
  ratio.equal_terms_have_equal_sums(before, earlier, term, exact)
}
