// Points with exact coordinates, and linear functions of them. A point's coordinates share one
// denominator, so all of the arithmetic is on whole numbers.

part proofs/linearity

import big { Integer, Nat }
import ./divisors { divide_exactly, divides, gcd }

// The point whose coordinates are `tops` over `bottom`. If `bottom` is 0, it's a direction.
pub data Point { tops: List<Integer>, bottom: Integer }

// A point whose numbers have no limits, for use in claims.
pub spec data Vector { tops: List<Int>, bottom: Int }

pub spec fn Vector.top(self, index: Int) -> Int { @tops.get(index) else 0 }

pub spec fn Point.value(self) -> Vector {
  claim result.tops.size == @tops.size and result.bottom == @bottom.value()
  claim every i in 0..@tops.size { result.top(i) == @tops[i].value() }

  Vector { tops: @tops.map(top => top.value()), bottom: @bottom.value() }
}

// Whether `factor` times this vector is `a_factor` times `a`, plus `b_factor` times `b`.
pub spec fn Vector.is_mix(
  self,
  factor: Int,
  a_factor: Int,
  a: Vector,
  b_factor: Int,
  b: Vector,
) -> Bool {
  factor * @bottom == a_factor * a.bottom + b_factor * b.bottom and every i: Size {
    factor * @top(i) == a_factor * a.top(i) + b_factor * b.top(i)
  }
}

pub spec fn Vector.is_axis(self, index: Int) -> Bool {
  @bottom == 0 and every i: Size {
    @top(i) == if i == index { 1 } else { 0 }
  }
}

pub spec fn Vector.is_origin(self) -> Bool {
  @bottom == 1 and every i: Size { @top(i) == 0 }
}

pub fn Point.origin(size: Size) -> Point {
  claim result.tops.size == size and result.value().is_origin()

  Point { tops: List.filled(size, Integer.from_int(0)), bottom: Integer.from_int(1) }
}

// Returns the direction in which one coordinate grows, and the others stay as they are.
pub fn Point.axis(size: Size, index: Size) -> Point {
  proved require index < size

  claim result.tops.size == size and result.value().is_axis(index)

  var tops = List.filled(size, Integer.from_int(0))
  tops[index] = Integer.from_int(1)
  Point { tops, bottom: Integer.from_int(0) }
}

// Multiplies this point by `factor`, and subtracts `other_factor` times `other`.
pub fn Point.combine(edit self, factor: Integer, other: Point, other_factor: Integer) {
  proved require @tops.size == other.tops.size

  claim @tops.size == other.tops.size
  claim @value().is_mix(1, factor.value(), (old self).value(), -other_factor.value(), other.value())

  for i in 0..@tops.size {
    invariant every j in 0..i {
      @tops[j].value()
        == (old @tops)[j].value() * factor.value() - other.tops[j].value() * other_factor.value()
    }

    // With many coordinates, most are 0 in both.
    if @tops[i].is_zero() and other.tops[i].is_zero() { continue }
    @tops[i] = @tops[i].mul(factor).sub(other.tops[i].mul(other_factor))
  }

  @bottom = @bottom.mul(factor).sub(other.bottom.mul(other_factor))
}

// Cancels the factor that all of the numbers share, which leaves the same point or direction.
pub fn Point.reduce(edit self) {
  claim @tops.size == (old @tops).size
  claim any factor: Nat {
    factor.value() > 0
      and @value().is_mix(factor.value(), 1, (old self).value(), 0, (old self).value())
  }

  var common = copy @bottom.magnitude
  for done, top in @tops {
    invariant is_factor(common, @bottom) and every i in 0..done { is_factor(common, @tops[i]) }

    if not top.is_zero() { common = gcd(top.magnitude, common) }
  }

  if common.is_zero() { common = Nat.from_u64(1) }
  if common.to_u64() == 1 { return }
  for i in 0..@tops.size {
    invariant every j in 0..i { @tops[j].value() * common.value() == (old @tops)[j].value() }

    if not @tops[i].is_zero() { @tops[i] = divided(@tops[i], common) }
  }

  @bottom = divided(@bottom, common)
}

spec fn is_factor(factor: Nat, number: Integer) -> Bool {
  number.value() == 0 or divides(factor.value(), number.magnitude.value())
}

fn divided(number: Integer, factor: Nat) -> Integer {
  proved require factor.value() > 0, is_factor(factor, number)

  claim result.value() * factor.value() == number.value()

  Integer.from_sign_and_magnitude(number.negative, divide_exactly(number.magnitude, factor))
}

pub data Term { index: Size, factor: Integer }

// A constant plus a multiple of some coordinates.
pub data Form { terms: List<Term>, constant: Integer }

// Whether the form only uses the first `size` coordinates.
pub spec fn Form.fits(self, size: Int) -> Bool {
  every term in @terms { term.index < size }
}

// What `at` returns, for use in claims.
pub spec fn Form.value(self, vector: Vector) -> Int {
  sum_of_terms(@terms, vector) + @constant.value() * vector.bottom
}

pub spec fn sum_of_terms(terms: [Term], vector: Vector) -> Int {
  last = terms.last() else return 0
  sum_of_terms(terms[..terms.size - 1], vector) + last.factor.value() * vector.top(last.index)
}

// The sum of each coordinate's top times its factor.
pub spec fn dot(factors: [Nat], vector: Vector) -> Int {
  last = factors.last() else return 0
  dot(factors[..factors.size - 1], vector) + last.value() * vector.top(factors.size - 1)
}

// Returns the form that has a factor for each coordinate, and no constant.
pub fn Form.of(factors: [Nat]) -> Form {
  claim result.fits(factors.size)
  claim every vector: Vector { result.value(vector) == dot(factors, vector) }

  var terms = List<Term>()
  for index, factor in factors { terms.push(Term { index, factor: factor.to_integer() }) }

  Form { terms, constant: Integer.from_int(0) }
}

// Returns the form that's a multiple of one coordinate.
pub fn Form.single(index: Size, factor: Nat) -> Form {
  claim result.fits(index + 1)
  claim every vector: Vector { result.value(vector) == factor.value() * vector.top(index) }

  Form { terms: [Term { index, factor: factor.to_integer() }], constant: Integer.from_int(0) }
}

// Returns `factor` times this form, plus `constant`.
pub fn Form.scaled(self, factor: Integer, constant: Integer) -> Form {
  claim every size: Size {
    if @fits(size) { result.fits(size) }
  }

  claim every vector: Vector {
    result.value(vector) == factor.value() * @value(vector) + constant.value() * vector.bottom
  }

  var terms = List<Term>()
  for done, term in @terms {
    invariant every vector: Vector {
      sum_of_terms(terms, vector) == factor.value() * sum_of_terms(@terms[..done], vector)
    }

    terms.push(Term { index: term.index, factor: term.factor.mul(factor) })
  }

  Form { terms, constant: @constant.mul(factor).add(constant) }
}

pub fn Form.negated(self) -> Form {
  claim every size: Size {
    if @fits(size) { result.fits(size) }
  }

  claim every vector: Vector { result.value(vector) == -@value(vector) }

  @scaled(Integer.from_int(-1), Integer.from_int(0))
}

// Returns the form's value at a point, times the point's `bottom`. For a direction, that's how fast
// the value grows along it.
pub fn Form.at(self, point: Point) -> Integer {
  proved require @fits(point.tops.size)

  claim result.value() == @value(point.value())

  var sum = @constant.mul(point.bottom)
  for term in @terms {
    top = point.tops[term.index]
    if not top.is_zero() { sum = sum.add(top.mul(term.factor)) }
  }

  sum
}
