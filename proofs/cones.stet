// Why the search's answer is right.
//
// A ranking is a list of linear functions, and it favors a vector if the first of them that isn't 0
// there is positive. A cone holds a point if every ranking that favors the cone's apex and edges
// also favors that point. That's the same as being made of them, but it takes no sums to say.

part of simplex

// A linear function of a vector, whose factors have no limits.
spec type Linear = form(Form) | bottom | mix(Int, Linear, Int, Linear)

spec fn Linear.at(self, vector: Vector) -> Int {
  match self {
    :form(form) => form.value(vector)
    :bottom => vector.bottom
    :mix(a_factor, a, b_factor, b) => a_factor * a.at(vector) + b_factor * b.at(vector)
  }
}

spec data Ranking { functions: List<Linear> }

spec fn ranking(goals: [Form]) -> Ranking {
  Ranking { functions: goals.map(goal => Linear.form(goal)) }
}

spec fn Ranking.values(self, vector: Vector) -> [Int] {
  @functions.map(function => function.at(vector))
}

spec fn Ranking.favors(self, vector: Vector) -> Bool { leads_up(@values(vector)) }

// The ranking's values on `a_factor` times `a`, minus `b_factor` times `b`.
spec fn gaps(order: Ranking, a: Vector, a_factor: Int, b: Vector, b_factor: Int) -> [Int] {
  order.functions.map(function => function.at(a) * a_factor - function.at(b) * b_factor)
}

// The ranking that judges a vector by where it ends up, if it's slid along `edge` until `side`
// is 0.
spec fn Ranking.after_sliding(self, side: Linear, edge: Vector) -> Ranking {
  Ranking {
    functions: @functions.map(
      function => Linear.mix(side.at(edge), function, -function.at(edge), side)
    ),
  }
}

spec fn is_slid(after: Vector, before: Vector, side: Form, edge: Vector) -> Bool {
  any factor: Nat {
    factor.value() > 0
      and after.is_mix(factor.value(), side.value(edge), before, -side.value(before), edge)
  }
}

spec fn costs_no_less(edge: Vector, other: Vector, side: Form, goals: [Form]) -> Bool {
  leads_up(gaps(ranking(goals), edge, side.value(other), other, side.value(edge)))
}

spec fn is_cheapest(best: Point, edges: [Point], side: Form, goals: [Form]) -> Bool {
  side.value(best.value()) > 0 and every edge in edges {
    side.value(edge.value()) <= 0 or costs_no_less(edge.value(), best.value(), side, goals)
  }
}

spec fn Cone.has_size(self, size: Int) -> Bool {
  @apex.tops.size == size
    and @apex.bottom.value() > 0
    and every edge in @edges { edge.tops.size == size and edge.bottom.value() == 0 }
}

spec fn Cone.is_first(self, size: Int) -> Bool {
  @apex.value().is_origin()
    and @edges.size == size
    and every i in 0..size { @edges[i].value().is_axis(i) }
}

spec fn Cone.is_pivot_of(self, before: Cone, along: Int, side: Form) -> Bool {
  0 <= along < @edges.size
    and @edges.size == before.edges.size
    and @edges[along] == before.edges[along]
    and is_slid(@apex.value(), before.apex.value(), side, @edges[along].value())
    and every i in 0..@edges.size {
      i == along or is_slid(@edges[i].value(), before.edges[i].value(), side, @edges[along].value())
    }
}

spec fn Cone.is_ranked_by(self, goals: [Form]) -> Bool {
  every edge in @edges { ranking(goals).favors(edge.value()) }
}

spec fn Ranking.favors_cone(self, cone: Cone) -> Bool {
  @favors(cone.apex.value()) and every edge in cone.edges { @favors(edge.value()) }
}

spec fn Cone.holds(self, point: Vector) -> Bool {
  opaque
  every order: Ranking {
    if order.favors_cone(self) { order.favors(point) }
  }
}

spec fn Cone.holds_solutions(self, size: Int, constraints: [Constraint]) -> Bool {
  every point: Vector {
    if is_solution(point, size, constraints) { @holds(point) }
  }
}

// A mix of lists that lead up does too, if none of its factors is negative.
proof fn mixes_lead_up(mix: [Int], factor: Int, a_factor: Int, a: [Int], b_factor: Int, b: [Int]) {
  require factor > 0, a_factor >= 0, b_factor >= 0, a.size == mix.size, b.size == mix.size
  require every i in 0..mix.size { factor * mix[i] == a_factor * a[i] + b_factor * b[i] }
  require a_factor == 0 or leads_up(a), b_factor == 0 or leads_up(b)

  claim leads_up(mix)

  if mix.size > 0 and mix[0] <= 0 {
    mixes_lead_up(mix[1..], factor, a_factor, a[1..], b_factor, b[1..])
  }
}

pub proof fn first_difference_is_up(numbers: [Int], index: Int) {
  require leads_up(numbers), 0 <= index < numbers.size, every i in 0..index { numbers[i] == 0 }

  claim numbers[index] >= 0

  if index > 0 { first_difference_is_up(numbers[1..], index - 1) }
}

proof fn opposites_lead_up(a: [Int], b: [Int]) {
  require a.size == b.size, every i in 0..a.size { a[i] == -b[i] }

  claim leads_up(a) or leads_up(b)

  if a.size > 0 { opposites_lead_up(a[1..], b[1..]) }
}

proof fn Linear.is_linear(
  self,
  mix: Vector,
  factor: Int,
  a_factor: Int,
  a: Vector,
  b_factor: Int,
  b: Vector,
) {
  require mix.is_mix(factor, a_factor, a, b_factor, b)

  claim factor * @at(mix) == a_factor * @at(a) + b_factor * @at(b)

  match self {
    :form(form) => form.is_linear(mix, factor, a_factor, a, b_factor, b)
    :bottom => {}
    :mix(_, left, _, right) => {
      left.is_linear(mix, factor, a_factor, a, b_factor, b)
      right.is_linear(mix, factor, a_factor, a, b_factor, b)
    }
  }
}

proof fn Ranking.favors_mixes(
  self,
  mix: Vector,
  a_factor: Int,
  a: Vector,
  b_factor: Int,
  b: Vector,
) {
  require mix.is_mix(1, a_factor, a, b_factor, b),
    a_factor >= 0,
    b_factor >= 0,
    @favors(a),
    @favors(b)

  claim @favors(mix)

  prove every i in 0..@functions.size {
    @values(mix)[i] == a_factor * @values(a)[i] + b_factor * @values(b)[i]
  } by {
    @functions[i].is_linear(mix, 1, a_factor, a, b_factor, b)
  }

  mixes_lead_up(@values(mix), 1, a_factor, @values(a), b_factor, @values(b))
}

proof fn Ranking.judges_the_slid(self, after: Vector, before: Vector, side: Form, edge: Vector) {
  require is_slid(after, before, side, edge)

  spec slid = gaps(self, before, side.value(edge), edge, side.value(before))
  claim @favors(after) == leads_up(slid)

  prove every factor: Nat {
    if factor.value() > 0
        and after.is_mix(factor.value(), side.value(edge), before, -side.value(before), edge) {
      @favors(after) == leads_up(slid)
    }
  } by {
    prove every i in 0..@functions.size { factor.value() * @values(after)[i] == slid[i] } by {
      @functions[i].is_linear(
        after,
        factor.value(),
        side.value(edge),
        before,
        -side.value(before),
        edge,
      )
    }

    if @favors(after) {
      mixes_lead_up(slid, 1, factor.value(), @values(after), 0, slid)
    }
  }
}

proof fn Ranking.sliding_gives_gaps(self, side: Linear, edge: Vector, vector: Vector) {
  claim @after_sliding(side, edge).values(vector)
    == gaps(self, vector, side.at(edge), edge, side.at(vector))
}

proof fn no_gap_from_itself(order: Ranking, vector: Vector, factor: Int) {
  claim leads_up(gaps(order, vector, factor, vector, factor))
}

proof fn cheaper_than_the_cheapest(
  edge: Point,
  best: Point,
  edges: [Point],
  side: Form,
  goals: [Form],
) {
  require is_cheapest(best, edges, side, goals), side.value(edge.value()) > 0
  require not costs_no_less(edge.value(), best.value(), side, goals)

  claim is_cheapest(edge, edges, side, goals)

  prove every other in edges {
    if side.value(other.value()) > 0 { costs_no_less(other.value(), edge.value(), side, goals) }
  } by {
    costs_are_ordered(other.value(), best.value(), edge.value(), side, goals)
  }
}

proof fn costs_are_ordered(high: Vector, middle: Vector, low: Vector, side: Form, goals: [Form]) {
  require side.value(high) > 0, side.value(middle) > 0, side.value(low) > 0
  require costs_no_less(high, middle, side, goals), not costs_no_less(low, middle, side, goals)

  claim costs_no_less(high, low, side, goals)

  (order, h, m, l) = (ranking(goals), side.value(high), side.value(middle), side.value(low))
  (upper, lower, whole) =
    (gaps(order, high, m, middle, h), gaps(order, middle, l, low, m), gaps(order, high, l, low, h))
  opposites_lead_up(lower, gaps(order, low, m, middle, l))
  mixes_lead_up(whole, m, l, upper, h, lower)
}

// The first cone holds every point that has no negative coordinate.
proof fn Cone.starts_with_everything(self, size: Int, constraints: [Constraint]) {
  require @is_first(size)

  claim @holds_solutions(size, constraints)

  prove every point: Vector {
    if is_solution(point, size, constraints) { @holds(point) }
  } by {
    prove every order: Ranking {
      if order.favors_cone(self) { order.favors(point) }
    } by {
      @builds_from_axes(size, order, point)
    }
  }
}

proof fn Cone.builds_from_axes(self, size: Int, order: Ranking, point: Vector) {
  require @is_first(size), order.favors_cone(self), point.tops.size <= size, point.bottom > 0
  require every top in point.tops { top >= 0 }
  decreases point.tops.size

  claim order.favors(point)

  if point.tops.last() is some(last) {
    earlier = Vector { tops: point.tops[..point.tops.size - 1], bottom: point.bottom }
    @builds_from_axes(size, order, earlier)
    order.favors_mixes(point, 1, earlier, last, @edges[earlier.tops.size].value())
  } else {
    order.favors_mixes(point, point.bottom, @apex.value(), 0, @apex.value())
  }
}

proof fn Cone.pivot_stays_ranked(self, before: Cone, along: Int, side: Form, goals: [Form]) {
  require @is_pivot_of(before, along, side), before.is_ranked_by(goals)
  require is_cheapest(before.edges[along], before.edges, side, goals)

  claim @is_ranked_by(goals)

  (order, edge) = (ranking(goals), @edges[along].value())
  prove every i in 0..@edges.size {
    if i != along { order.favors(@edges[i].value()) }
  } by {
    earlier = before.edges[i].value()
    (slope, height) = (side.value(edge), side.value(earlier))
    order.judges_the_slid(@edges[i].value(), earlier, side, edge)
    if height <= 0 {
      mixes_lead_up(
        gaps(order, earlier, slope, edge, height),
        1,
        slope,
        order.values(earlier),
        -height,
        order.values(edge),
      )
    }
  }
}

proof fn Cone.pivot_keeps_solutions(
  self,
  before: Cone,
  along: Int,
  size: Int,
  constraints: [Constraint],
  index: Int,
) {
  require 0 <= index < constraints.size, @is_pivot_of(before, along, constraints[index].form)
  require constraints[index].form.value(@edges[along].value()) > 0,
    before.holds_solutions(size, constraints)

  claim @holds_solutions(size, constraints)

  prove every point: Vector {
    if is_solution(point, size, constraints) { @holds(point) }
  } by {
    prove every order: Ranking {
      if order.favors_cone(self) { order.favors(point) }
    } by {
      @pivot_keeps_point(before, along, constraints[index].form, order, point)
    }
  }
}

// A pivot only cuts off points where the new side is negative.
proof fn Cone.pivot_keeps_point(
  self,
  before: Cone,
  along: Int,
  side: Form,
  order: Ranking,
  point: Vector,
) {
  require @is_pivot_of(before, along, side), side.value(@edges[along].value()) > 0
  require before.holds(point), side.value(point) >= 0, order.favors_cone(self)

  claim order.favors(point)

  edge = @edges[along].value()
  slid = order.after_sliding(:form(side), edge)
  order.sliding_gives_gaps(:form(side), edge, before.apex.value())
  order.judges_the_slid(@apex.value(), before.apex.value(), side, edge)
  prove every i in 0..@edges.size { slid.favors(before.edges[i].value()) } by {
    order.sliding_gives_gaps(:form(side), edge, before.edges[i].value())
    if i == along {
      no_gap_from_itself(order, edge, side.value(edge))
    } else {
      order.judges_the_slid(@edges[i].value(), before.edges[i].value(), side, edge)
    }
  }

  prove slid.favors_cone(before)
  order.sliding_gives_gaps(:form(side), edge, point)
  (slope, height) = (side.value(edge), side.value(point))
  mixes_lead_up(
    order.values(point),
    slope,
    1,
    gaps(order, point, slope, edge, height),
    height,
    order.values(edge),
  )
}

// A ranking that favors a cone's edges puts none of its points below its apex.
proof fn Cone.apex_is_lowest(self, size: Int, order: Ranking, point: Vector) {
  require @has_size(size), @holds(point), every edge in @edges { order.favors(edge.value()) }

  spec apex = @apex.value()
  claim leads_up(gaps(order, point, apex.bottom, apex, point.bottom))

  shifted = order.after_sliding(:bottom, apex)
  order.sliding_gives_gaps(:bottom, apex, apex)
  no_gap_from_itself(order, apex, apex.bottom)
  prove every edge in @edges { shifted.favors(edge.value()) } by {
    order.sliding_gives_gaps(:bottom, apex, edge.value())
    values = order.values(edge.value())
    mixes_lead_up(
      gaps(order, edge.value(), apex.bottom, apex, 0),
      1,
      apex.bottom,
      values,
      0,
      values,
    )
  }

  order.sliding_gives_gaps(:bottom, apex, point)
}

proof fn Cone.apex_is_best(self, size: Int, goals: [Form], constraints: [Constraint]) {
  require @has_size(size), @is_ranked_by(goals), @holds_solutions(size, constraints)

  spec apex = @apex.value()
  claim every rival: Vector {
    if is_solution(rival, size, constraints) { is_no_better(rival, apex, goals) }
  } by {
    @apex_is_lowest(size, ranking(goals), rival)
    prove gaps(ranking(goals), rival, apex.bottom, apex, rival.bottom)
      == goals.map(goal => goal.value(rival) * apex.bottom - goal.value(apex) * rival.bottom)
  }
}

// If the apex breaks a constraint and no edge helps, the whole cone breaks it.
proof fn Cone.holds_no_solution(self, size: Int, constraints: [Constraint], index: Int) {
  require @has_size(size), @holds_solutions(size, constraints), 0 <= index < constraints.size
  require constraints[index].form.value(@apex.value()) < 0
  require every edge in @edges { constraints[index].form.value(edge.value()) <= 0 }

  claim every point: Vector { not is_solution(point, size, constraints) } by {
    if is_solution(point, size, constraints) {
      side = constraints[index].form
      shortfall = Ranking { functions: [Linear.mix(-1, :form(side), 0, :bottom)] }
      @apex_is_lowest(size, shortfall, point)
    }
  }
}
