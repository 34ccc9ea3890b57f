// The laws of arithmetic for ratios: equality first, then order, then sums and products, then zero.

part of ratio

pub proof fn equals_is_transitive(a: Ratio, b: Ratio, c: Ratio) {
  about a.equals(b), b.equals(c)
  claim if a.equals(b) and b.equals(c) { a.equals(c) }
}

pub proof fn equals_is_symmetric(a: Ratio, b: Ratio) {
  about a.equals(b)
  claim a.equals(b) == b.equals(a)
}

pub proof fn equal_ratios_compare_alike(a: Ratio, b: Ratio, other: Ratio) {
  claim if a.equals(b) { a.is_below(other) == b.is_below(other) }
  claim if a.equals(b) { other.is_below(a) == other.is_below(b) }
  claim if a.equals(b) { other.equals(a) == other.equals(b) }
}

pub proof fn equal_pairs_compare_alike(a: Ratio, same_a: Ratio, b: Ratio, same_b: Ratio) {
  claim if a.equals(same_a) and b.equals(same_b) {
    a.is_below(b) == same_a.is_below(same_b) and b.is_below(a) == same_b.is_below(same_a)
  }
}

pub proof fn larger_terms_have_larger_sums(a: Ratio, b: Ratio, c: Ratio, d: Ratio) {
  require a.is_at_most(b), c.is_at_most(d)

  claim a.plus(c).is_at_most(b.plus(d))

  prove a.top * b.bottom * (c.bottom * d.bottom) <= b.top * a.bottom * (c.bottom * d.bottom)
  prove c.top * d.bottom * (a.bottom * b.bottom) <= d.top * c.bottom * (a.bottom * b.bottom)
}

pub proof fn scaling_keeps_order(a: Ratio, b: Ratio, factor: Ratio) {
  require a.is_at_most(b), factor.top >= 0

  claim a.times(factor).is_at_most(b.times(factor))
  claim factor.times(a).is_at_most(factor.times(b))
}

pub proof fn equal_terms_have_equal_sums(a: Ratio, b: Ratio, c: Ratio, d: Ratio) {
  claim if a.equals(b) and c.equals(d) { a.plus(c).equals(b.plus(d)) }
}

pub proof fn equal_factors_have_equal_products(a: Ratio, b: Ratio, c: Ratio, d: Ratio) {
  claim if a.equals(b) and c.equals(d) { a.times(c).equals(b.times(d)) }
}

pub proof fn scaling_a_sum(scaled: Ratio, a: Ratio, b: Ratio, factor: Ratio) {
  require scaled.equals(a.times(factor))

  claim scaled.plus(b.times(factor)).equals(a.plus(b).times(factor))
}

pub proof fn multiples_of_zero_are_zero(product: Ratio, zero: Ratio, factor: Ratio) {
  about product.equals(zero.times(factor))
  claim if product.equals(zero.times(factor)) and zero.is_zero() { product.is_zero() }
}

pub proof fn adding_zero_changes_nothing(sum: Ratio, a: Ratio, zero: Ratio) {
  about sum.equals(a.plus(zero))
  claim if sum.equals(a.plus(zero)) and zero.is_zero() { sum.equals(a) }
}

pub proof fn only_adding_zero_changes_nothing(sum: Ratio, a: Ratio, added: Ratio) {
  require sum.equals(a.plus(added))

  claim if sum.equals(a) { added.is_zero() }
}
