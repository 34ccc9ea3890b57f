// Exact linear programming, by the lexicographic dual simplex method.
//
// The search keeps a cone that holds every solution, and whose apex is the cone's best point. If
// the apex meets every constraint, it's the answer. Otherwise, a constraint that it breaks replaces
// one of the cone's sides, which moves the apex to a worse point. So no apex comes up twice, and
// since there are only so many, the search ends however many constraints meet in one point.

part proofs/cones

import big { Integer, Nat }
import ./fraction { Fraction }
import ./linear { Form, Point, Vector }

// The rule that `form` is at least 0. Dividing a shortfall by `unit` makes it comparable with other
// constraints', which only affects how soon the answer is found.
pub data Constraint { form: Form, unit: Nat }

pub fn Constraint.at_least(form: Form, bound: Fraction) -> Constraint {
  claim every size: Size {
    if form.fits(size) { result.form.fits(size) }
  }

  claim every vector: Vector {
    result.form.value(vector)
      == bound.value().bottom * form.value(vector) - bound.value().top * vector.bottom
  }

  Constraint {
    form: form.scaled(bound.denominator.to_integer(), bound.numerator.to_integer().neg()),
    unit: bound.denominator,
  }
}

pub fn Constraint.at_most(form: Form, bound: Fraction) -> Constraint {
  claim every size: Size {
    if form.fits(size) { result.form.fits(size) }
  }

  claim every vector: Vector {
    result.form.value(vector)
      == bound.value().top * vector.bottom - bound.value().bottom * form.value(vector)
  }

  Constraint { form: Constraint.at_least(form, bound).form.negated(), unit: bound.denominator }
}

pub spec fn meets_all(vector: Vector, constraints: [Constraint]) -> Bool {
  every constraint in constraints { constraint.form.value(vector) >= 0 }
}

pub spec fn is_solution(vector: Vector, size: Int, constraints: [Constraint]) -> Bool {
  vector.tops.size == size
    and vector.bottom > 0
    and meets_all(vector, constraints)
    and every top in vector.tops { top >= 0 }
}

// Whether the first number that isn't 0 is positive, if there is one.
pub spec fn leads_up(numbers: [Int]) -> Bool {
  first = numbers.first() else return true
  first > 0 or (first == 0 and leads_up(numbers[1..]))
}

// Whether the first goal that tells two points apart, if any does, is higher at `rival`.
pub spec fn is_no_better(rival: Vector, best: Vector, goals: [Form]) -> Bool {
  leads_up(goals.map(goal => goal.value(rival) * best.bottom - goal.value(best) * rival.bottom))
}

// Returns the point that meets the constraints and has the least value of the first goal, then of
// the second, and so on. Returns none if no point meets them.
//
// The constraints have to keep each coordinate from being negative. Along each axis, some goal has
// to change, and the first that does has to grow. The goals have to tell any two points apart, or
// the search could go around in circles.
pub fn minimize(size: Size, goals: [Form], constraints: [Constraint]) -> Point? {
  proved require every goal in goals { goal.fits(size) }
  proved require every constraint in constraints { constraint.form.fits(size) }
  proved require every axis: Vector {
    every i in 0..size {
      if axis.is_axis(i) { leads_up(goals.map(goal => goal.value(axis))) }
    }
  }

  claim if result is some(best) {
    best.tops.size == size and best.bottom.value() > 0 and meets_all(best.value(), constraints)
  }

  claim every rival: Vector {
    if is_solution(rival, size, constraints) {
      result is some(best) and is_no_better(rival, best.value(), goals)
    }
  }

  var cone = Cone {
    apex: Point.origin(size),
    edges: List.filled_by(size, i => Point.axis(size, i)),
  }

  proof cone.starts_with_everything(size, constraints)
  loop {
    // No edge leads to a better point, and no solution has been cut off.
    invariant cone.has_size(size)
      and cone.is_ranked_by(goals)
      and cone.holds_solutions(size, constraints)

    worst = most_broken(constraints, cone.apex) else {
      proof cone.apex_is_best(size, goals, constraints)
      return cone.apex
    }

    side = constraints[worst].form
    along = cone.cheapest_edge(side, goals) else {
      proof cone.holds_no_solution(size, constraints, worst)
      return none
    }

    spec before = cone
    cone.pivot(along, side)
    proof cone.pivot_stays_ranked(before, along, side, goals)
    proof cone.pivot_keeps_solutions(before, along, size, constraints, worst)
  }
}

// The points that can be reached from `apex` by moving along `edges`, none of which leads to a
// better point.
data Cone { apex: Point, edges: List<Point> }

// Returns the position of the constraint that a point is furthest from meeting, if it breaks any.
fn most_broken(constraints: [Constraint], point: Point) -> Size? {
  proved require every constraint in constraints { constraint.form.fits(point.tops.size) }

  claim if result is some(worst) { worst < constraints.size }
  claim if result is some(worst) {
    constraints[worst].form.value(point.value()) < 0
  } else {
    meets_all(point.value(), constraints)
  }

  var worst: Size? = none, shortfall = Nat.zero(), unit = Nat.from_u64(1)
  for i, constraint in constraints {
    invariant if worst is some(at) {
      at < i and constraints[at].form.value(point.value()) < 0
    } else {
      every j in 0..i { constraints[j].form.value(point.value()) >= 0 }
    }

    slack = constraint.form.at(point)
    if slack.sign() >= 0 { continue }
    if worst is none or slack.magnitude.mul(unit).compare(shortfall.mul(constraint.unit)) > 0 {
      (worst, shortfall, unit) = (i, slack.magnitude, constraint.unit)
    }
  }

  worst
}

// Returns the position of the edge that raises `side` at the least cost to the goals, or none if no
// edge raises it.
fn Cone.cheapest_edge(self, side: Form, goals: [Form]) -> Size? {
  proved require @has_size(@apex.tops.size), side.fits(@apex.tops.size)
  proved require every goal in goals { goal.fits(@apex.tops.size) }

  claim if result is some(best) {
    best < @edges.size and is_cheapest(@edges[best], @edges, side, goals)
  } else {
    every edge in @edges { side.value(edge.value()) <= 0 }
  }

  var cheapest: Size? = none, cheapest_slope = Integer.from_int(0)
  for i, edge in @edges {
    invariant if cheapest is some(best) {
      best < i
        and cheapest_slope.value() == side.value(@edges[best].value())
        and is_cheapest(@edges[best], @edges[..i], side, goals)
    } else {
      every earlier in @edges[..i] { side.value(earlier.value()) <= 0 }
    }

    slope = side.at(edge)
    if slope.sign() <= 0 { continue }
    if cheapest is some(best) and not costs_less(goals, edge, slope, @edges[best], cheapest_slope) {
      continue
    }

    prove is_cheapest(edge, @edges[..i + 1], side, goals) by {
      no_gap_from_itself(ranking(goals), edge.value(), slope.value())
      if cheapest is some(best) {
        cheaper_than_the_cheapest(edge, @edges[best], @edges[..i], side, goals)
      }
    }

    (cheapest, cheapest_slope) = (i, slope)
  }

  cheapest
}

// Whether an edge costs less than another does for the same rise, by the first goal that differs.
fn costs_less(
  goals: [Form],
  edge: Point,
  slope: Integer,
  other: Point,
  other_slope: Integer,
) -> Bool {
  proved require every goal in goals { goal.fits(edge.tops.size) },
    other.tops.size == edge.tops.size

  claim result == not leads_up(
    gaps(ranking(goals), edge.value(), other_slope.value(), other.value(), slope.value())
  )

  spec differences =
    gaps(ranking(goals), edge.value(), other_slope.value(), other.value(), slope.value())
  for done, goal in goals {
    invariant leads_up(differences) == leads_up(differences[done..])

    prove differences[done]
      == goal.value(edge.value()) * other_slope.value() - goal.value(other.value()) * slope.value()
    (cost, other_cost) = (goal.at(edge), goal.at(other))
    if cost.is_zero() and other_cost.is_zero() { continue }
    order = cost.mul(other_slope).compare(other_cost.mul(slope))
    if order != 0 { return order < 0 }
  }

  false
}

// Slides the apex and the other edges along one edge, until `side` is 0 on all of them.
fn Cone.pivot(edit self, along: Size, side: Form) {
  proved require @has_size(@apex.tops.size), side.fits(@apex.tops.size), along < @edges.size
  proved require side.value(@edges[along].value()) > 0

  claim @has_size((old @apex).tops.size) and @is_pivot_of(old self, along, side)

  edge = copy @edges[along]
  slope = side.at(edge)
  slide(edit @apex, side, edge, slope)
  for i in 0..@edges.size {
    invariant every j in 0..@edges.size {
      if j < i and j != along {
        is_slid(@edges[j].value(), (old @edges)[j].value(), side, edge.value())
      } else {
        @edges[j] == (old @edges)[j]
      }
    }

    if i != along { slide(edit @edges[i], side, edge, slope) }
  }
}

fn slide(edit point: Point, side: Form, edge: Point, slope: Integer) {
  proved require side.fits(edge.tops.size), point.tops.size == edge.tops.size
  proved require slope.value() == side.value(edge.value()),
    slope.value() > 0,
    edge.bottom.value() == 0

  claim point.tops.size == edge.tops.size
    and is_slid(point.value(), (old point).value(), side, edge.value())
  claim (point.bottom.value() > 0) == ((old point).bottom.value() > 0)
  claim (point.bottom.value() == 0) == ((old point).bottom.value() == 0)

  height = side.at(point)
  if height.is_zero() { return }

  point.combine(slope, edge, height)
  point.reduce()
}
