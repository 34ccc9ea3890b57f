// Lemmas that tie recipes to the points that the search looks at. A point's coordinates are the
// numbers of scoops to take from the sources.

part of recipes

spec fn Source.has_mass(self, vector: Vector, index: Int, scoop_bottom: Nat, mass: Ratio) -> Bool {
  vector.bottom > 0 and scoop_bottom.value() > 0 and mass.equals(Ratio {
    top: @scoop_top.value() * vector.top(index),
    bottom: scoop_bottom.value() * vector.bottom,
  })
}

// Whether a point and a recipe take the same masses.
spec fn Problem.locates(self, vector: Vector, recipe: Recipe) -> Bool {
  vector.bottom > 0
    and vector.tops.size == @sources.size
    and recipe.masses.size == @sources.size
    and every i in 0..@sources.size {
      @sources[i].has_mass(vector, i, @scoop_bottom, recipe.masses[i])
    }
}

spec fn Source.has_scoop_rate(self, rate: Ratio, per_scoop: Ratio) -> Bool {
  per_scoop.equals(Ratio { top: rate.top * @scoop_top.value(), bottom: rate.bottom })
}

spec fn Problem.has_factors(self, factors: [Nat], scale: Int, rates: [Ratio]) -> Bool {
  scale > 0
    and factors.size <= @sources.size
    and rates.size == @sources.size
    and every i in 0..factors.size {
      @sources[i].has_scoop_rate(rates[i], Ratio { top: factors[i].value(), bottom: scale })
    }
}

spec fn Row.gives(self, vector: Vector, sum: Ratio) -> Bool {
  @scale.value() > 0
    and vector.bottom > 0
    and sum.equals(Ratio { top: @form.value(vector), bottom: @scale.value() * vector.bottom })
}

spec fn Problem.measures(self, row: Row, rates: [Ratio]) -> Bool {
  row.scale.value() > 0 and every vector: Vector {
    every recipe: Recipe {
      if @locates(vector, recipe) { row.gives(vector, weighted(recipe.masses, rates)) }
    }
  }
}

spec fn all_fit(constraints: [Constraint], size: Int) -> Bool {
  every constraint in constraints { constraint.form.fits(size) }
}

spec fn Problem.keeps_between(
  self,
  constraints: [Constraint],
  rates: [Ratio],
  lowest: Ratio,
  highest: Ratio,
) -> Bool {
  every vector: Vector {
    every recipe: Recipe {
      if @locates(vector, recipe) {
        meets_all(vector, constraints) == weighted(recipe.masses, rates).is_between(lowest, highest)
      }
    }
  }
}

spec fn Problem.has_constraints(self, constraints: [Constraint], count: Int) -> Bool {
  every vector: Vector {
    every recipe: Recipe {
      if @locates(vector, recipe) {
        meets_all(vector, constraints) == @value().allows(recipe, count)
      }
    }
  }
}

spec fn Aim.prefers(self, sum: Ratio, other: Ratio) -> Bool {
  if self is :least { sum.is_below(other) } else { other.is_below(sum) }
}

spec fn Aim.ranks(self, best: Recipe, rival: Recipe, rates: [Ratio]) -> Bool {
  (sum, rival_sum) = (weighted(best.masses, rates), weighted(rival.masses, rates))
  @prefers(sum, rival_sum) or (sum.equals(rival_sum) and best.wins_ties(rival))
}

// How much higher a goal is at `rival` than at `best`, times both of their bottoms.
spec fn lead(goal: Form, best: Vector, rival: Vector) -> Int {
  goal.value(rival) * best.bottom - goal.value(best) * rival.bottom
}

// Whether a goal puts points in the order in which an aim puts their recipes' weighted sums.
spec fn Problem.orders_by(self, goal: Form, rates: [Ratio], aim: Aim) -> Bool {
  opaque
  every pair: Pair {
    if @locates(pair.point, pair.recipe) and @locates(pair.rival_point, pair.rival) {
      (sum, rival_sum) = (weighted(pair.recipe.masses, rates), weighted(pair.rival.masses, rates))
      (lead(goal, pair.point, pair.rival_point) > 0) == aim.prefers(sum, rival_sum)
        and (lead(goal, pair.point, pair.rival_point) == 0) == sum.equals(rival_sum)
    }
  }
}

spec data Pair { point: Vector, recipe: Recipe, rival_point: Vector, rival: Recipe }

spec fn Problem.is_tie_break(self, goal: Form, index: Int) -> Bool {
  source = @sources.get(index) else return false
  every vector: Vector {
    goal.value(vector) == -(source.scoop_top.value() * vector.top(index))
  }
}

spec fn Problem.has_goals(self, goals: [Form], rates: [Ratio], aim: Aim) -> Bool {
  goals.size == @sources.size + 2
    and @orders_by(goals[0], @value().counted, :least)
    and @orders_by(goals[1], rates, aim)
    and every i in 0..@sources.size { @is_tie_break(goals[i + 2], i) }
}

spec fn Problem.scoop_top_of(self, index: Int) -> Int {
  if @sources.get(index) is some(source) { source.scoop_top.value() } else { 1 }
}

// The point that takes these masses from the first sources.
spec fn Problem.point_of(self, masses: [Ratio]) -> Vector {
  claim result.tops.size == masses.size

  last = masses.last() else return Vector { tops: [], bottom: 1 }
  earlier = @point_of(masses[..masses.size - 1])
  finer = last.bottom * @scoop_top_of(masses.size - 1)
  Vector {
    tops: earlier.tops.map(top => top * finer)
      + [last.top * @scoop_bottom.value() * earlier.bottom],
    bottom: earlier.bottom * finer,
  }
}

proof fn Problem.point_has_the_masses(self, masses: [Ratio]) {
  require masses.size <= @sources.size, @scoop_bottom.value() > 0
  require every source in @sources { source.scoop_top.value() > 0 }

  spec point = @point_of(masses)
  claim point.bottom > 0
    and every i in 0..masses.size { @sources[i].has_mass(point, i, @scoop_bottom, masses[i]) }

  if masses.size > 0 {
    last = masses.size - 1
    @point_has_the_masses(masses[..last])
    (earlier, finer) =
      (@point_of(masses[..last]), masses[last].bottom * @sources[last].scoop_top.value())
    prove finer > 0 and point.bottom == earlier.bottom * finer and point.bottom > 0
    prove every i in 0..last { @sources[i].has_mass(point, i, @scoop_bottom, masses[i]) }
  }
}

proof fn Problem.has_no_negative_scoops(self, vector: Vector, recipe: Recipe, count: Int) {
  require @is_valid(), @locates(vector, recipe), @value().allows(recipe, count)

  claim every top in vector.tops { top >= 0 }

  prove @value().can_supply(recipe)
}

proof fn Problem.locates_a_solution(self, recipe: Recipe, count: Int, constraints: [Constraint]) {
  require @is_valid(), @has_constraints(constraints, count), @value().allows(recipe, count)

  spec point = @point_of(recipe.masses)
  claim @locates(point, recipe) and is_solution(point, @sources.size, constraints)

  @point_has_the_masses(recipe.masses)
  @has_no_negative_scoops(point, recipe, count)
}

proof fn Problem.solution_is_allowed(self, point: Vector, count: Int, constraints: [Constraint]) {
  require @is_valid(), @has_constraints(constraints, count), meets_all(point, constraints)
  require point.tops.size == @sources.size, point.bottom > 0

  claim every top in point.tops { top >= 0 }

  recipe = Recipe {
    masses: range_list(0, @sources.size).map(i => Ratio {
      top: @scoop_top_of(i) * point.top(i),
      bottom: @scoop_bottom.value() * point.bottom,
    }),
  }

  prove @locates(point, recipe)
  @has_no_negative_scoops(point, recipe, count)
}

proof fn Problem.band_adds_constraints(
  self,
  constraints: [Constraint],
  index: Int,
  range: [Constraint],
  lowest: Ratio,
  highest: Ratio,
) {
  require 0 <= index < @bands.size, @has_constraints(constraints, index)
  require lowest.equals(@bands[index].lowest.value().times(@mass.value()))
  require highest.equals(@bands[index].highest.value().times(@mass.value()))
  require @keeps_between(range, values(@bands[index].rates), lowest, highest)

  claim @has_constraints(constraints + range, index + 1)

  band = @bands[index].value()
  prove @value().ranges[index] == band
  prove every vector: Vector {
    every recipe: Recipe {
      if @locates(vector, recipe) {
        meets_all(vector, constraints + range) == @value().allows(recipe, index + 1)
      }
    }
  } by {
    sum = weighted(recipe.masses, band.rates)
    @value().allows_one_more(recipe, index)
    ratio.equal_ratios_compare_alike(lowest, band.lowest.times(@mass.value()), sum)
    ratio.equal_ratios_compare_alike(highest, band.highest.times(@mass.value()), sum)
    prove meets_all(vector, constraints + range)
      == (meets_all(vector, constraints) and meets_all(vector, range))
  }
}

// A row's form is above a bound times the row's scale just when its sum is above the bound.
proof fn Row.compares_scaled(
  self,
  vector: Vector,
  sum: Ratio,
  bound: Ratio,
  scale: Ratio,
  scaled: Ratio,
) {
  require @gives(vector, sum), scale.equals(Ratio { top: @scale.value(), bottom: 1 })
  require scaled.equals(bound.times(scale))

  spec excess = scaled.bottom * @form.value(vector) - scaled.top * vector.bottom
  claim (excess >= 0) == bound.is_at_most(sum) and (excess <= 0) == sum.is_at_most(bound)

  whole = Ratio { top: @scale.value(), bottom: 1 }
  ratio.equal_factors_have_equal_products(bound, bound, scale, whole)
  unscaled = Ratio { top: scaled.top, bottom: scaled.bottom * @scale.value() }
  measured = Ratio { top: @form.value(vector), bottom: @scale.value() * vector.bottom }
  ratio.equal_pairs_compare_alike(sum, measured, bound, unscaled)
}

proof fn Problem.dot_is_weighted(
  self,
  factors: [Nat],
  scale: Int,
  rates: [Ratio],
  vector: Vector,
  recipe: Recipe,
) {
  require @has_factors(factors, scale, rates), @locates(vector, recipe), @scoop_bottom.value() > 0

  claim weighted(recipe.masses[..factors.size], rates).equals(Ratio {
    top: dot(factors, vector),
    bottom: scale * @scoop_bottom.value() * vector.bottom,
  })

  if factors.size > 0 {
    last = factors.size - 1
    @dot_is_weighted(factors[..last], scale, rates, vector, recipe)
    @sources[last].scoops_times_rate(
      vector,
      last,
      @scoop_bottom,
      recipe.masses[last],
      rates[last],
      Ratio { top: factors[last].value(), bottom: scale },
    )
  }
}

proof fn Source.scoops_times_rate(
  self,
  vector: Vector,
  index: Int,
  scoop_bottom: Nat,
  mass: Ratio,
  rate: Ratio,
  per_scoop: Ratio,
) {
  require @has_mass(vector, index, scoop_bottom, mass), @has_scoop_rate(rate, per_scoop)

  claim mass.times(rate).equals(Ratio {
    top: per_scoop.top * vector.top(index),
    bottom: per_scoop.bottom * scoop_bottom.value() * vector.bottom,
  })
}

proof fn dot_on_an_axis(factors: [Nat], axis: Vector, index: Size) {
  require axis.is_axis(index), factors.size <= Size.max_items()

  claim dot(factors, axis) == if index < factors.size { factors[index].value() } else { 0 }

  // Without these steps, the proof can fail in a program that imports the package.
  if factors.size > 0 {
    last = factors.size - 1
    dot_on_an_axis(factors[..last], axis, index)
    prove axis.top(last) == if last == index { 1 } else { 0 }
  }
}

proof fn Problem.factors_make_a_row(self, row: Row, factors: [Nat], scale: Int, rates: [Ratio]) {
  require @is_valid(), factors.size == @sources.size, @has_factors(factors, scale, rates)
  require row.scale.value() == scale * @scoop_bottom.value()
  require every vector: Vector { row.form.value(vector) == dot(factors, vector) }

  claim @measures(row, rates)
  claim every axis: Vector {
    every i in 0..rates.size {
      if axis.is_axis(i) and rates[i].top > 0 { row.form.value(axis) > 0 }
    }
  } by {
    if axis.is_axis(i) and rates[i].top > 0 { dot_on_an_axis(factors, axis, i) }
  }

  prove every vector: Vector {
    every recipe: Recipe {
      if @locates(vector, recipe) { row.gives(vector, weighted(recipe.masses, rates)) }
    }
  } by {
    if @locates(vector, recipe) { @dot_is_weighted(factors, scale, rates, vector, recipe) }
  }
}

proof fn Row.orders_sums(self, point: Vector, sum: Ratio, rival: Vector, rival_sum: Ratio) {
  require @gives(point, sum), @gives(rival, rival_sum)

  claim (lead(@form, point, rival) > 0) == sum.is_below(rival_sum)
  claim (lead(@form, point, rival) < 0) == rival_sum.is_below(sum)

  a = Ratio { top: @form.value(point), bottom: @scale.value() * point.bottom }
  b = Ratio { top: @form.value(rival), bottom: @scale.value() * rival.bottom }
  ratio.equal_pairs_compare_alike(sum, a, rival_sum, b)
  prove b.top * a.bottom - a.top * b.bottom == lead(@form, point, rival) * @scale.value()
}

proof fn Problem.row_makes_a_goal(self, goal: Form, row: Row, rates: [Ratio], aim: Aim) {
  require @measures(row, rates)
  require every vector: Vector {
    goal.value(vector)
      == if aim is :least { row.form.value(vector) } else { -row.form.value(vector) }
  }

  claim @orders_by(goal, rates, aim)

  prove every pair: Pair {
    if @locates(pair.point, pair.recipe) and @locates(pair.rival_point, pair.rival) {
      (sum, rival_sum) = (weighted(pair.recipe.masses, rates), weighted(pair.rival.masses, rates))
      (lead(goal, pair.point, pair.rival_point) > 0) == aim.prefers(sum, rival_sum)
        and (lead(goal, pair.point, pair.rival_point) == 0) == sum.equals(rival_sum)
    }
  } by {
    row.orders_sums(
      pair.point,
      weighted(pair.recipe.masses, rates),
      pair.rival_point,
      weighted(pair.rival.masses, rates),
    )
  }
}

proof fn Problem.goals_rank_recipes(
  self,
  goals: [Form],
  rates: [Ratio],
  aim: Aim,
  count: Int,
  point: Vector,
  recipe: Recipe,
  rival_point: Vector,
  rival: Recipe,
) {
  require @has_goals(goals, rates, aim), is_no_better(rival_point, point, goals)
  require @locates(point, recipe), @value().allows(recipe, count)
  require @locates(rival_point, rival), @value().allows(rival, count)

  claim aim.ranks(recipe, rival, rates)

  leads = goals.map(
    goal => goal.value(rival_point) * point.bottom - goal.value(point) * rival_point.bottom
  )
  prove every i in 0..goals.size { leads[i] == lead(goals[i], point, rival_point) }
  pair = Pair { point, recipe, rival_point, rival }
  simplex.first_difference_is_up(leads, 1)
  if leads[1] == 0 {
    prove every i in 0..@sources.size {
      (leads[i + 2] == 0) == recipe.masses[i].equals(rival.masses[i])
        and (leads[i + 2] >= 0) == rival.masses[i].is_at_most(recipe.masses[i])
    } by {
      @tie_break_orders(goals[i + 2], i, pair)
    }

    prove every i in 0..@sources.size {
      if every j in 0..i { recipe.masses[j].equals(rival.masses[j]) } {
        rival.masses[i].is_at_most(recipe.masses[i])
      }
    } by {
      prove every j in 2..i + 2 { leads[j] == 0 }
    }
  }
}

proof fn Problem.tie_break_orders(self, goal: Form, index: Int, pair: Pair) {
  require 0 <= index < @sources.size, @is_tie_break(goal, index)
  require @locates(pair.point, pair.recipe), @locates(pair.rival_point, pair.rival)

  spec mass = pair.recipe.masses[index]
  spec rival_mass = pair.rival.masses[index]
  claim (lead(goal, pair.point, pair.rival_point) == 0) == mass.equals(rival_mass)
  claim (lead(goal, pair.point, pair.rival_point) >= 0) == rival_mass.is_at_most(mass)

  scoop_top = @sources[index].scoop_top.value()
  a = Ratio {
    top: scoop_top * pair.point.top(index),
    bottom: @scoop_bottom.value() * pair.point.bottom,
  }

  b = Ratio {
    top: scoop_top * pair.rival_point.top(index),
    bottom: @scoop_bottom.value() * pair.rival_point.bottom,
  }

  ratio.equal_pairs_compare_alike(mass, a, rival_mass, b)
}
