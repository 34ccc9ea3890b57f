// Points with exact coordinates, and linear functions of them. A point's coordinates share one
// denominator, so all of the arithmetic is on whole numbers.

import big { Integer, Nat }
import ./divisors { divide_exactly, gcd }

// The point whose coordinates are `tops` over `bottom`. If `bottom` is 0, it's a direction.
pub data Point { tops: List<Integer>, bottom: Integer }

pub fn Point.origin(size: Size) -> Point {
  Point { tops: List.filled(size, Integer.from_int(0)), bottom: Integer.from_int(1) }
}

// Returns the direction in which one coordinate grows, and the others stay as they are.
pub fn Point.axis(size: Size, index: Size) -> Point {
  proved require index < size

  var tops = List.filled(size, Integer.from_int(0))
  tops[index] = Integer.from_int(1)
  Point { tops, bottom: Integer.from_int(0) }
}

// Multiplies this point by `factor`, and subtracts `other_factor` times `other`.
pub fn Point.combine(edit self, factor: Integer, other: Point, other_factor: Integer) {
  proved require @tops.size == other.tops.size

  for i in 0..@tops.size {
    // With many coordinates, most are 0 in both.
    if @tops[i].is_zero() and other.tops[i].is_zero() { continue }
    @tops[i] = @tops[i].mul(factor).sub(other.tops[i].mul(other_factor))
  }

  @bottom = @bottom.mul(factor).sub(other.bottom.mul(other_factor))
}

// Cancels the factor that all of the numbers share, which leaves the same point or direction.
pub fn Point.reduce(edit self) {
  var common = copy @bottom.magnitude
  for top in @tops {
    if not top.is_zero() { common = gcd(top.magnitude, common) }
  }

  if common.is_zero() or common.to_u64() == 1 { return }
  for i in 0..@tops.size {
    if not @tops[i].is_zero() { @tops[i] = divided(@tops[i], common) }
  }

  @bottom = divided(@bottom, common)
}

fn divided(number: Integer, factor: Nat) -> Integer {
  Integer.from_sign_and_magnitude(number.negative, divide_exactly(number.magnitude, factor))
}

pub data Term { index: Size, factor: Integer }

// A constant plus a multiple of some coordinates.
pub data Form { terms: List<Term>, constant: Integer }

// Returns the form that has a factor for each coordinate, and no constant.
pub fn Form.of(factors: [Nat]) -> Form {
  var terms = List<Term>()
  for index, factor in factors { terms.push(Term { index, factor: factor.to_integer() }) }
  Form { terms, constant: Integer.from_int(0) }
}

// Returns the form that's a multiple of one coordinate.
pub fn Form.single(index: Size, factor: Nat) -> Form {
  Form { terms: [Term { index, factor: factor.to_integer() }], constant: Integer.from_int(0) }
}

// Returns `factor` times this form, plus `constant`.
pub fn Form.scaled(self, factor: Integer, constant: Integer) -> Form {
  Form {
    terms: @terms.map(term => Term { index: term.index, factor: term.factor.mul(factor) }),
    constant: @constant.mul(factor).add(constant),
  }
}

pub fn Form.negated(self) -> Form { @scaled(Integer.from_int(-1), Integer.from_int(0)) }

// Returns the form's value at a point, times the point's `bottom`. For a direction, that's how fast
// the value grows along it.
pub fn Form.at(self, point: Point) -> Integer {
  var sum = @constant.mul(point.bottom)
  for term in @terms {
    top = point.tops[term.index]
    if not top.is_zero() { sum = sum.add(top.mul(term.factor)) }
  }

  sum
}
