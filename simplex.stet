// Exact linear programming, by the lexicographic dual simplex method.
//
// The search keeps a cone that holds every solution, and whose apex is the cone's best point. If
// the apex meets every constraint, it's the answer. Otherwise, a constraint that it breaks replaces
// one of the cone's sides, which moves the apex to a worse point. So no apex comes up twice, and
// since there are only so many, the search ends however many constraints meet in one point.

import big { Integer, Nat }
import ./fraction { Fraction }
import ./linear { Form, Point }

// The rule that `form` is at least 0. Dividing a shortfall by `unit` makes it comparable with other
// constraints', which only affects how soon the answer is found.
pub data Constraint { form: Form, unit: Nat }

pub fn Constraint.at_least(form: Form, bound: Fraction) -> Constraint {
  Constraint {
    form: form.scaled(bound.denominator.to_integer(), bound.numerator.to_integer().neg()),
    unit: bound.denominator,
  }
}

pub fn Constraint.at_most(form: Form, bound: Fraction) -> Constraint {
  Constraint { form: Constraint.at_least(form, bound).form.negated(), unit: bound.denominator }
}

// Returns the point that meets the constraints and has the least value of the first goal, then of
// the second, and so on. Returns none if no point meets them.
//
// The constraints have to keep each coordinate from being negative. Along each axis, some goal has
// to change, and the first that does has to grow. The goals have to tell any two points apart, or
// the search could go around in circles.
pub fn minimize(size: Size, goals: [Form], constraints: [Constraint]) -> Point? {
  var cone = Cone {
    apex: Point.origin(size),
    edges: List.filled_by(size, i => Point.axis(size, i)),
  }

  loop {
    worst = most_broken(constraints, cone.apex) else return cone.apex
    side = constraints[worst].form
    cone.pivot(try cone.cheapest_edge(side, goals), side)
  }
}

// The points that can be reached from `apex` by moving along `edges`, none of which leads to a
// better point.
data Cone { apex: Point, edges: List<Point> }

// Returns the position of the constraint that a point is furthest from meeting, if it breaks any.
fn most_broken(constraints: [Constraint], point: Point) -> Size? {
  var worst: Size? = none, shortfall = Nat.zero(), unit = Nat.from_u64(1)
  for i, constraint in constraints {
    slack = constraint.form.at(point)
    if not slack.negative { continue }
    if worst is none or slack.magnitude.mul(unit).compare(shortfall.mul(constraint.unit)) > 0 {
      (worst, shortfall, unit) = (i, slack.magnitude, constraint.unit)
    }
  }

  worst
}

// Returns the position of the edge that raises `side` at the least cost to the goals, or none if no
// edge raises it.
fn Cone.cheapest_edge(self, side: Form, goals: [Form]) -> Size? {
  var cheapest: Size? = none, cheapest_slope = Integer.from_int(0)
  for i, edge in @edges {
    slope = side.at(edge)
    if slope.sign() <= 0 { continue }
    if cheapest is some(best) and not costs_less(goals, edge, slope, @edges[best], cheapest_slope) {
      continue
    }

    (cheapest, cheapest_slope) = (i, slope)
  }

  cheapest
}

// Whether an edge costs less than another does for the same rise, by the first goal that differs.
fn costs_less(
  goals: [Form],
  edge: Point,
  slope: Integer,
  other: Point,
  other_slope: Integer,
) -> Bool {
  for goal in goals {
    (cost, other_cost) = (goal.at(edge), goal.at(other))
    if cost.is_zero() and other_cost.is_zero() { continue }
    order = cost.mul(other_slope).compare(other_cost.mul(slope))
    if order != 0 { return order < 0 }
  }

  false
}

// Slides the apex and the other edges along one edge, until `side` is 0 on all of them.
fn Cone.pivot(edit self, along: Size, side: Form) {
  edge = copy @edges[along]
  slope = side.at(edge)
  slide(edit @apex, side, edge, slope)
  for i in 0..@edges.size {
    if i != along { slide(edit @edges[i], side, edge, slope) }
  }
}

fn slide(edit point: Point, side: Form, edge: Point, slope: Integer) {
  height = side.at(point)
  if height.is_zero() { return }
  point.combine(slope, edge, height)
  point.reduce()
}
