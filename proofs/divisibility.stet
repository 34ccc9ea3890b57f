// Lemmas about divisors.

part of divisors

// What divides x and y also divides `number`, which is `a * x + b * y`.
pub proof fn combinations_are_divisible(factor: Int, number: Int, a: Int, x: Int, b: Int, y: Int) {
  require number == a * x + b * y

  claim if divides(factor, x) and divides(factor, y) { divides(factor, number) }
}

// `euclid` really is the greatest common divisor: its divisors are just those that a and b share.
pub proof fn euclid_has_the_common_divisors(factor: Int, a: Int, b: Int) {
  require a >= 0, b >= 0
  decreases b

  claim divides(factor, euclid(a, b)) == (divides(factor, a) and divides(factor, b))

  if b > 0 { euclid_has_the_common_divisors(factor, b, a % b) }
}

pub proof fn euclid_divides_both(a: Int, b: Int) {
  require a >= 0, b >= 0, a > 0 or b > 0

  claim divides(euclid(a, b), a) and divides(euclid(a, b), b)
}

// If two numbers are combinations of two others, the others' greatest divisor is at most theirs.
proof fn combining_keeps_divisors(x: Int, y: Int, u: Int, v: Int, a: Int, b: Int, c: Int, d: Int) {
  require x >= 0, y >= 0, u >= 0, v >= 0, u == a * x + b * y, v == c * x + d * y

  claim euclid(u, v) == 0 or 0 < euclid(x, y) <= euclid(u, v)

  if euclid(u, v) > 0 {
    common = euclid(x, y)
    euclid_divides_both(x, y)
    combinations_are_divisible(common, u, a, x, b, y)
    combinations_are_divisible(common, v, c, x, d, y)
    euclid_has_the_common_divisors(common, u, v)
  }
}

// Each pair is made of combinations of the other, so they have the same divisors.
proof fn steps_keep_the_divisor(steps: Steps, x: Int, y: Int, u: Int, v: Int) {
  require steps.can_be_undone(), x >= 0, y >= 0
  require u == max(steps.a * x - steps.b * y, steps.b * y - steps.a * x)
  require v == max(steps.c * x - steps.d * y, steps.d * y - steps.c * x)

  claim euclid(u, v) == euclid(x, y)

  (a, b) = if u == steps.a * x - steps.b * y { (steps.a, -steps.b) } else { (-steps.a, steps.b) }
  (c, d) = if v == steps.c * x - steps.d * y { (steps.c, -steps.d) } else { (-steps.c, steps.d) }
  combining_keeps_divisors(x, y, u, v, a, b, c, d)
  if a * d - b * c == 1 {
    combining_keeps_divisors(u, v, x, y, d, -b, -c, a)
  } else {
    combining_keeps_divisors(u, v, x, y, -d, b, c, -a)
  }
}

proof fn euclid_scales(a: Int, b: Int, factor: Int) {
  require a >= 0, b >= 0, factor > 0
  decreases b

  claim euclid(a * factor, b * factor) == euclid(a, b) * factor

  if b > 0 { euclid_scales(b, a % b, factor) }
}

// Dividing two numbers by their greatest common divisor leaves them with none but 1.
pub proof fn canceling_leaves_no_divisor(a: Int, b: Int, rest_of_a: Int, rest_of_b: Int) {
  require a >= 0, b > 0, rest_of_a >= 0, rest_of_b >= 0
  require rest_of_a * euclid(a, b) == a, rest_of_b * euclid(a, b) == b

  claim euclid(rest_of_a, rest_of_b) == 1

  // Any divisor that was left would multiply that of a and b.
  euclid_scales(rest_of_a, rest_of_b, euclid(a, b))
}

// If a/b and c/d are the same number, and both are in lowest terms, they're written the same.
pub proof fn lowest_terms_are_unique(a: Int, b: Int, c: Int, d: Int) {
  require a >= 0, b > 0, c >= 0, d > 0, euclid(a, b) == 1, euclid(c, d) == 1

  claim if a * d == c * b { a == c and b == d } by {
    euclid_scales(a, b, d)
    euclid_scales(c, d, b)
  }
}

pub proof fn divides_is_transitive(a: Int, b: Int, c: Int) {
  about divides(a, b), divides(b, c)
  claim if divides(a, b) and divides(b, c) { divides(a, c) }
}

pub proof fn one_divides_everything(number: Int) {
  about divides(1, number)
  claim divides(1, number)
}
