// A form's value on a mix of two vectors is the same mix of its values on them.

part of linear

pub proof fn Form.is_linear(
  self,
  mix: Vector,
  factor: Int,
  a_factor: Int,
  a: Vector,
  b_factor: Int,
  b: Vector,
) {
  require mix.is_mix(factor, a_factor, a, b_factor, b)

  claim factor * @value(mix) == a_factor * @value(a) + b_factor * @value(b)

  terms_are_linear(@terms, mix, factor, a_factor, a, b_factor, b)
}

proof fn terms_are_linear(
  terms: [Term],
  mix: Vector,
  factor: Int,
  a_factor: Int,
  a: Vector,
  b_factor: Int,
  b: Vector,
) {
  require mix.is_mix(factor, a_factor, a, b_factor, b)

  claim factor * sum_of_terms(terms, mix)
    == a_factor * sum_of_terms(terms, a) + b_factor * sum_of_terms(terms, b)

  if terms.last() is some(last) {
    terms_are_linear(terms[..terms.size - 1], mix, factor, a_factor, a, b_factor, b)
  }
}
