// A request's answers don't depend on how its numbers are written, or on what's in a stock that
// can't be used.

part of requests

pub spec fn are_like_limits(limit: Ratio?, other: Ratio?) -> Bool {
  if limit is some(most) { other is some(same) and most.equals(same) } else { other is none }
}

pub spec fn is_nothing(limit: Ratio?) -> Bool { limit is some(most) and most.is_zero() }

pub spec fn Range.is_like(self, other: Range, size: Int) -> Bool {
  @lowest == other.lowest
    and @highest == other.highest
    and @rates.size == size
    and other.rates.size == size
    and every i in 0..size { @rates[i].equals(other.rates[i]) }
}

pub spec fn Request.is_like(self, other: Request) -> Bool {
  size = @limits.size
  @mass == other.mass
    and @prices == other.prices
    and @ranges.size == other.ranges.size
    and other.limits.size == size
    and @counted.size == size
    and other.counted.size == size
    and (every i in 0..size { are_like_limits(@limits[i], other.limits[i]) })
    and (every i in 0..size {
      is_nothing(@limits[i]) or @counted[i].equals(other.counted[i])
    })
    and every i in 0..@ranges.size { @ranges[i].is_like(other.ranges[i], size) }
}

proof fn like_terms_have_equal_sums(
  masses: [Ratio],
  rates: [Ratio],
  other: [Ratio],
  other_rates: [Ratio],
) {
  require rates.size == masses.size, other.size == masses.size, other_rates.size == masses.size
  require every i in 0..masses.size {
    masses[i].equals(other[i]) and (masses[i].is_zero() or rates[i].equals(other_rates[i]))
  }

  claim weighted(masses, rates).equals(weighted(other, other_rates))

  weighted_grows(masses, rates, other, other_rates)
  weighted_grows(other, other_rates, masses, rates)
}

proof fn Request.has_the_same_shares(
  self,
  other: Request,
  recipe: Recipe,
  index: Int,
  lowest: Ratio,
  highest: Ratio,
) {
  require @is_like(other), recipe.masses.size == @limits.size, 0 <= index < @ranges.size

  claim @has_share(recipe, index, lowest, highest)
    == other.has_share(recipe, index, lowest, highest)

  (masses, rates, other_rates) = (recipe.masses, @ranges[index].rates, other.ranges[index].rates)
  like_terms_have_equal_sums(masses, rates, masses, other_rates)
  ratio.equal_ratios_compare_alike(
    weighted(masses, rates),
    weighted(masses, other_rates),
    lowest.times(@mass),
  )
  ratio.equal_ratios_compare_alike(
    weighted(masses, rates),
    weighted(masses, other_rates),
    highest.times(@mass),
  )
}

proof fn Request.allows_the_same(self, other: Request, recipe: Recipe, count: Int) {
  require @is_like(other)

  claim @allows(recipe, count) == other.allows(recipe, count)
  claim if @allows(recipe, count) { recipe.masses.size == @limits.size }

  masses = recipe.masses
  if masses.size == @limits.size {
    prove every i in 0..masses.size {
      is_within(masses[i], @limits[i]) == is_within(masses[i], other.limits[i])
        and if is_within(masses[i], @limits[i]) and is_nothing(@limits[i]) { masses[i].is_zero() }
    }

    if @can_supply(recipe) {
      like_terms_have_equal_sums(masses, @counted, masses, other.counted)
      prove every i in 0..@ranges.size {
        @has_share(recipe, i, @ranges[i].lowest, @ranges[i].highest)
          == other.has_share(recipe, i, other.ranges[i].lowest, other.ranges[i].highest)
      } by {
        @has_the_same_shares(other, recipe, i, @ranges[i].lowest, @ranges[i].highest)
      }
    }
  }
}

proof fn Request.can_meet_the_same(self, other: Request, count: Int) {
  require @is_like(other)

  claim @can_meet(count) == other.can_meet(count)

  prove every recipe: Recipe { @allows(recipe, count) == other.allows(recipe, count) } by {
    @allows_the_same(other, recipe, count)
  }
}

proof fn Request.has_as_little(self, other: Request, available: Ratio) {
  require @is_like(other), other.has_only(available)

  claim @has_only(available)

  (all, other_all) = (@everything().masses, other.everything().masses)

  like_terms_have_equal_sums(all, @counted, other_all, other.counted)
}

proof fn Request.stops_at_the_same(
  self,
  other: Request,
  index: Int,
  lowest: Ratio,
  highest: Ratio,
) {
  require @is_like(other), other.stops_at(index, lowest, highest)

  claim @stops_at(index, lowest, highest)

  @can_meet_the_same(other, index + 1)
  @can_give_the_same(other, index, lowest)
  prove every recipe: Recipe {
    if @allows(recipe, index) { @has_share(recipe, index, lowest, highest) }
  } by {
    @allows_the_same(other, recipe, index)
    @has_the_same_shares(other, recipe, index, lowest, highest)
  }
}

proof fn Request.can_give_the_same(self, other: Request, index: Int, share: Ratio) {
  require @is_like(other), 0 <= index < @ranges.size, other.can_give(index, share)

  claim @can_give(index, share)

  prove every recipe: Recipe {
    if other.allows(recipe, index) and other.has_share(recipe, index, share, share) {
      @allows(recipe, index) and @has_share(recipe, index, share, share)
    }
  } by {
    @allows_the_same(other, recipe, index)
    @has_the_same_shares(other, recipe, index, share, share)
  }
}

pub proof fn Request.has_the_same_answers(self, other: Request) {
  require @is_like(other)

  claim @can_meet(0) == other.can_meet(0)
    and @can_meet(@ranges.size) == other.can_meet(@ranges.size)
  claim every plan: Recipe {
    if other.has_plan(plan) { @has_plan(plan) }
  }

  claim every available: Ratio {
    if other.has_only(available) { @has_only(available) }
  } by {
    @has_as_little(other, available)
  }

  claim every index: Size {
    every lowest: Ratio {
      every highest: Ratio {
        if other.stops_at(index, lowest, highest) { @stops_at(index, lowest, highest) }
      }
    }
  } by {
    if other.stops_at(index, lowest, highest) { @stops_at_the_same(other, index, lowest, highest) }
  }

  @can_meet_the_same(other, 0)
  prove every recipe: Recipe {
    @allows(recipe, @ranges.size) == other.allows(recipe, @ranges.size)
  } by {
    @allows_the_same(other, recipe, @ranges.size)
  }
}
