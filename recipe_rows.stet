// Turns a problem into the search's goals and constraints, and the search's answer into a recipe.
//
// The search's coordinates aren't masses, but numbers of *scoops*. A scoop of a source has the mass
//
//     source.scoop_top / problem.scoop_bottom
//
// Any size of scoop gives the same answer. This one keeps the search's factors short, and its time
// goes by their length:
// - The top is the least whole mass of the stock that has a whole mass of each component, which
//   clears the denominators of its rates. It depends on the stock's shares, and not on how much of
//   it is left. `Stock.source` works it out, since a problem knows nothing of components.
// - The bottom clears the denominators of the batch's mass and of every limit. Those get longer
//   with each plan that's taken from a bin, and this way they're only ever multiplied by short
//   numbers.

part of recipes

fn scoop_bottom_for(mass: Fraction, sources: [Source]) -> Nat {
  claim result.value() > 0

  var bottom = copy mass.denominator
  for source in sources {
    if source.limit is some(limit) { bottom = common_multiple(bottom, limit.denominator) }
  }

  bottom
}

type Aim = least | most

// Returns the recipe that meets the first `count` bands and has the least or the most of a weighted
// sum, or none if no recipe meets them.
fn Problem.best(self, rates: [Fraction], aim: Aim, count: Size) -> List<Fraction>? {
  proved require @is_valid(), rates.size == @sources.size, count <= @bands.size

  claim (result is not none) == @value().can_meet(count)
  claim if result is some(masses) {
    masses.size == @sources.size and @value().allows(recipe_of(masses), count)
  }

  claim if result is some(masses) {
    every rival: Recipe {
      if @value().allows(rival, count) { aim.ranks(recipe_of(masses), rival, values(rates)) }
    }
  }

  (goals, constraints) = (@goals(rates, aim), @constraints(count))
  point = minimize(@sources.size, goals, constraints) else {
    prove every rival: Recipe { not @value().allows(rival, count) } by {
      if @value().allows(rival, count) { @locates_a_solution(rival, count, constraints) }
    }

    return none
  }

  proof @solution_is_allowed(point.value(), count, constraints)
  masses = @masses_at(point)
  prove every rival: Recipe {
    if @value().allows(rival, count) { aim.ranks(recipe_of(masses), rival, values(rates)) }
  } by {
    // A rival's point is a solution, so the search found one that's no worse.
    @locates_a_solution(rival, count, constraints)

    // The goals order those points as the aim orders their recipes.
    prove is_no_better(@point_of(rival.masses), point.value(), goals)
    @goals_rank_recipes(
      goals,
      values(rates),
      aim,
      count,
      point.value(),
      recipe_of(masses),
      @point_of(rival.masses),
      rival,
    )
  }

  masses
}

fn Problem.goals(self, rates: [Fraction], aim: Aim) -> List<Form> {
  proved require @is_valid(), rates.size == @sources.size

  claim every goal in result { goal.fits(@sources.size) }
  claim @has_goals(result, values(rates), aim)
  claim every axis: Vector {
    every i in 0..@sources.size {
      if axis.is_axis(i) { leads_up(result.map(goal => goal.value(axis))) }
    }
  }

  // Every recipe has the same mass, so the first goal decides nothing. It's there because the
  // search needs one that grows with each source.
  (mass, sum) = (@row(@counted()), @row(rates))
  spec (mass_row, sum_row) = (mass, sum)
  var goals: List<Form> = [mass.form, if aim is :least { sum.form } else { sum.form.negated() }]
  spec start = goals
  for i, source in @sources {
    invariant goals.size == i + 2 and goals[0] == start[0] and goals[1] == start[1]
    invariant every j in 0..i { @is_tie_break(goals[j + 2], j) }

    goals.push(Form.single(i, source.scoop_top).negated())
  }

  proof @row_makes_a_goal(goals[0], mass_row, @value().counted, :least)
  proof @row_makes_a_goal(goals[1], sum_row, values(rates), aim)
  goals
}

fn Problem.constraints(self, count: Size) -> List<Constraint> {
  proved require @is_valid(), count <= @bands.size

  claim all_fit(result, @sources.size) and @has_constraints(result, count)

  supply = @supply_constraints()
  var constraints = supply + @between(@counted(), @mass, @mass)

  for i in 0..count {
    invariant all_fit(constraints, @sources.size) and @has_constraints(constraints, i)

    band = @bands[i]
    prove @value().ranges[i].rates.size == band.rates.size
    (lowest, highest) = (band.lowest.fraction.mul(@mass), band.highest.fraction.mul(@mass))
    range = @between(band.rates, lowest, highest)
    proof @band_adds_constraints(constraints, i, range, lowest.value(), highest.value())
    constraints.append(range)
  }

  constraints
}

fn Problem.supply_constraints(self) -> List<Constraint> {
  proved require @is_valid()

  claim all_fit(result, @sources.size)
  claim every vector: Vector {
    every recipe: Recipe {
      if @locates(vector, recipe) { meets_all(vector, result) == @value().can_supply(recipe) }
    }
  }

  var constraints = List<Constraint>()
  for i in 0..@sources.size {
    invariant every vector: Vector {
      every recipe: Recipe {
        if @locates(vector, recipe) {
          meets_all(vector, constraints)
            == every j in 0..i { is_within(recipe.masses[j], @sources[j].most()) }
        }
      }
    }

    constraints.append(@sources[i].constraints(i, @scoop_bottom))
  }

  constraints
}

fn Source.constraints(self, index: Size, scoop_bottom: Nat) -> List<Constraint> {
  proved require scoop_bottom.value() > 0

  claim all_fit(result, index + 1)
  claim every vector: Vector {
    every mass: Ratio {
      if @has_mass(vector, index, scoop_bottom, mass) {
        meets_all(vector, result) == is_within(mass, @most())
      }
    }
  }

  taken = Form.single(index, @scoop_top)
  floor = Constraint.at_least(taken, Fraction(0))
  prove every vector: Vector {
    every mass: Ratio {
      if @has_mass(vector, index, scoop_bottom, mass) {
        (floor.form.value(vector) >= 0) == (mass.top >= 0)
      }
    }
  }

  limit = @limit else return [floor]
  most = in_lowest_terms(limit.numerator.mul(scoop_bottom), limit.denominator)
  ceiling = Constraint.at_most(taken, most)
  prove every vector: Vector {
    every mass: Ratio {
      if @has_mass(vector, index, scoop_bottom, mass) {
        (ceiling.form.value(vector) >= 0) == mass.is_at_most(limit.value())
      }
    }
  } by {
    if @has_mass(vector, index, scoop_bottom, mass) {
      ratio.finer_units_keep_the_order(
        mass,
        limit.value(),
        scoop_bottom.value(),
        Ratio { top: @scoop_top.value() * vector.top(index), bottom: vector.bottom },
        most.value(),
      )
    }
  }

  [floor, ceiling]
}

// Returns the constraints that keep a weighted sum from `lowest` to `highest`.
fn Problem.between(
  self,
  rates: [Fraction],
  lowest: Fraction,
  highest: Fraction,
) -> List<Constraint> {
  proved require @is_valid(), rates.size == @sources.size

  claim all_fit(result, @sources.size)
  claim @keeps_between(result, values(rates), lowest.value(), highest.value())

  row = @row(rates)
  scale = in_lowest_terms(row.scale, Nat.from_u64(1))
  (low, high) = (lowest.mul(scale), highest.mul(scale))
  (floor, ceiling) = (Constraint.at_least(row.form, low), Constraint.at_most(row.form, high))
  prove every vector: Vector {
    every recipe: Recipe {
      if @locates(vector, recipe) {
        sum = weighted(recipe.masses, values(rates))
        (floor.form.value(vector) >= 0) == lowest.value().is_at_most(sum)
          and (ceiling.form.value(vector) >= 0) == sum.is_at_most(highest.value())
      }
    }
  } by {
    if @locates(vector, recipe) {
      sum = weighted(recipe.masses, values(rates))
      row.compares_scaled(vector, sum, lowest.value(), scale.value(), low.value())
      row.compares_scaled(vector, sum, highest.value(), scale.value(), high.value())
    }
  }

  [floor, ceiling]
}

fn Problem.masses_at(self, point: Point) -> List<Fraction> {
  proved require point.tops.size == @sources.size,
    point.bottom.value() > 0,
    @scoop_bottom.value() > 0
  proved require every top in point.value().tops { top >= 0 }

  claim @locates(point.value(), recipe_of(result))

  bottom = @scoop_bottom.mul(point.bottom.magnitude)
  var masses = List<Fraction>()
  for i, source in @sources {
    invariant masses.size == i and every j in 0..i {
      @sources[j].has_mass(point.value(), j, @scoop_bottom, masses[j].value())
    }

    masses.push(in_lowest_terms(point.tops[i].magnitude.mul(source.scoop_top), bottom))
  }

  masses
}

// A form whose value is `scale` times some weighted sum of a recipe's masses.
data Row { form: Form, scale: Nat }

// Returns the row that adds up each source's mass times its rate.
fn Problem.row(self, rates: [Fraction]) -> Row {
  proved require @is_valid(), rates.size == @sources.size

  claim result.form.fits(@sources.size) and @measures(result, values(rates))
  claim every axis: Vector {
    every i in 0..rates.size {
      if axis.is_axis(i) and values(rates)[i].top > 0 { result.form.value(axis) > 0 }
    }
  }

  var per_scoop = List<Fraction>(), scale = Nat.from_u64(1)
  for i, source in @sources {
    invariant per_scoop.size == i and scale.value() > 0
    invariant every j in 0..i { divides(per_scoop[j].denominator.value(), scale.value()) }
    invariant every j in 0..i {
      @sources[j].has_scoop_rate(rates[j].value(), per_scoop[j].value())
    }

    rate = in_lowest_terms(rates[i].numerator.mul(source.scoop_top), rates[i].denominator)
    scale = common_multiple(scale, rate.denominator)
    per_scoop.push(rate)
  }

  var factors = List<Nat>()
  for i, rate in per_scoop {
    invariant factors.size == i and @has_factors(factors, scale.value(), values(rates))

    factor = rate.numerator.mul(divide_exactly(scale, rate.denominator))
    prove rate.value().equals(Ratio { top: factor.value(), bottom: scale.value() })
    prove @sources[i].has_scoop_rate(rates[i].value(), Ratio {
      top: factor.value(),
      bottom: scale.value(),
    })

    factors.push(factor)
  }

  row = Row { form: Form.of(factors), scale: scale.mul(@scoop_bottom) }
  proof @factors_make_a_row(row, factors, scale.value(), values(rates))
  row
}
