// What's asked of a batch, and what a right answer is, in the terms that the claims use. None of
// this is compiled.

part proofs/recipes_exist, proofs/like_requests

import ./ratio { Ratio }

// A whole mass to take from each stock.
pub spec data Recipe { masses: List<Ratio> }

// The sum of each mass times its rate.
pub spec fn weighted(masses: [Ratio], rates: [Ratio]) -> Ratio {
  last = masses.last() else return Ratio { top: 0, bottom: 1 }
  rate = rates.get(masses.size - 1) else Ratio { top: 0, bottom: 1 }
  weighted(masses[..masses.size - 1], rates).plus(last.times(rate))
}

// A target. `rates` has the share of each stock's whole mass that goes toward it.
pub spec data Range { rates: List<Ratio>, lowest: Ratio, highest: Ratio }

// For each stock, `counted` has the share that goes toward the batch's mass, and `limits` has the
// most that may be taken, if there's a limit.
pub spec data Request {
  mass: Ratio,
  counted: List<Ratio>,
  prices: List<Ratio>,
  limits: List<Ratio?>,
  ranges: List<Range>,
}

pub spec fn is_within(mass: Ratio, limit: Ratio?) -> Bool {
  mass.top >= 0 and if limit is some(most) { mass.is_at_most(most) } else { true }
}

// Whether the stocks have what a recipe takes.
pub spec fn Request.can_supply(self, recipe: Recipe) -> Bool {
  recipe.masses.size == @limits.size
    and every i in 0..@limits.size { is_within(recipe.masses[i], @limits[i]) }
}

// Whether a target's share of a recipe's batch is from `lowest` to `highest`.
pub spec fn Request.has_share(
  self,
  recipe: Recipe,
  index: Int,
  lowest: Ratio,
  highest: Ratio,
) -> Bool {
  range = @ranges.get(index) else return false
  weighted(recipe.masses, range.rates).is_between(lowest.times(@mass), highest.times(@mass))
}

// Whether a recipe makes a batch of the right mass from the stocks, which meets the first `count`
// targets.
pub spec fn Request.allows(self, recipe: Recipe, count: Int) -> Bool {
  opaque
  @can_supply(recipe)
    and weighted(recipe.masses, @counted).equals(@mass)
    and every i in 0..min(count, @ranges.size) {
      @has_share(recipe, i, @ranges[i].lowest, @ranges[i].highest)
    }
}

pub spec fn Request.can_meet(self, count: Int) -> Bool {
  opaque
  any recipe: Recipe { @allows(recipe, count) }
}

// Whether this recipe takes more than `other` of the first stock where they differ, if they do.
pub spec fn Recipe.wins_ties(self, other: Recipe) -> Bool {
  @masses.size == other.masses.size and every i in 0..@masses.size {
    if every j in 0..i { @masses[j].equals(other.masses[j]) } {
      other.masses[i].is_at_most(@masses[i])
    }
  }
}

// Whether a recipe meets the whole request, and no other that does is cheaper or wins a tie.
pub spec fn Request.has_plan(self, plan: Recipe) -> Bool {
  @allows(plan, @ranges.size) and every rival: Recipe {
    if @allows(rival, @ranges.size) {
      (cost, rival_cost) = (weighted(plan.masses, @prices), weighted(rival.masses, @prices))
      cost.is_below(rival_cost) or (cost.equals(rival_cost) and plan.wins_ties(rival))
    }
  }
}

// The recipe that takes all that there is, if every stock has a limit.
pub spec fn Request.everything(self) -> Recipe {
  Recipe { masses: @limits.map(limit => limit else Ratio { top: 0, bottom: 1 }) }
}

// Whether all of the stocks together come to `available`, which is less than the batch's mass.
pub spec fn Request.has_only(self, available: Ratio) -> Bool {
  available.is_below(@mass)
    and available.equals(weighted(@everything().masses, @counted))
    and every limit in @limits { limit is not none }
}

// Whether the target at `index` is the first that can't be met with those before it, and the
// batches that meet those give it shares from `lowest` to `highest`, including both.
pub spec fn Request.stops_at(self, index: Int, lowest: Ratio, highest: Ratio) -> Bool {
  0 <= index < @ranges.size
    and not @can_meet(index + 1)
    and @can_give(index, lowest)
    and @can_give(index, highest)
    and every recipe: Recipe {
      if @allows(recipe, index) { @has_share(recipe, index, lowest, highest) }
    }
}

// Whether a batch that meets the targets before `index` can give that one exactly this share.
pub spec fn Request.can_give(self, index: Int, share: Ratio) -> Bool {
  any recipe: Recipe {
    @allows(recipe, index) and @has_share(recipe, index, share, share)
  }
}

// Whether the lists are as long as each other, each stock counts for something, and no target has
// more of a stock than the batch does.
pub spec fn Request.is_regular(self) -> Bool {
  @mass.top > 0
    and @counted.size == @limits.size
    and @prices.size == @limits.size
    and (every share in @counted { share.top > 0 })
    and (every limit in @limits { is_within(Ratio { top: 0, bottom: 1 }, limit) })
    and every range in @ranges {
      range.rates.size == @counted.size
        and every i in 0..@counted.size { range.rates[i].is_at_most(@counted[i]) }
    }
}
