// Lemmas about counting the same amounts in other units, as a mixture does when its scale changes.

part of ratio

// `part` is counted in units that are `pieces` times smaller than those of `whole`.
pub proof fn cutting_finer_keeps_the_share(whole: Ratio, share: Ratio, pieces: Int, part: Ratio) {
  require part.bottom == whole.bottom * pieces
  require part.top * share.bottom == whole.top * pieces * share.top

  claim part.equals(whole.times(share))
}

// `a` and `b` are counted in units that are `pieces` times smaller than those of `whole`.
pub proof fn cutting_finer_keeps_the_sum(whole: Ratio, pieces: Int, a: Ratio, b: Ratio) {
  require a.bottom == whole.bottom * pieces, b.bottom == a.bottom
  require a.top + b.top == whole.top * pieces

  claim whole.equals(a.plus(b))
}

// `fine_part` and `fine_whole` count `part` and `whole` in units that are `pieces` times smaller.
pub proof fn finer_units_keep_the_share(
  part: Ratio,
  whole: Ratio,
  pieces: Int,
  fine_part: Int,
  fine_whole: Int,
  share: Ratio,
) {
  require part.bottom == whole.bottom, pieces > 0
  require fine_part == part.top * pieces, fine_whole == whole.top * pieces

  claim part.equals(whole.times(share)) == (fine_part * share.bottom == fine_whole * share.top)

  same_bottom_cancels(part, whole, share)
}

// `fine_a` and `fine_b` count `a` and `b` in units that are `pieces` times smaller.
pub proof fn finer_units_keep_the_order(
  a: Ratio,
  b: Ratio,
  pieces: Int,
  fine_a: Ratio,
  fine_b: Ratio,
) {
  require pieces > 0, a.equals(Ratio { top: fine_a.top, bottom: pieces * fine_a.bottom })
  require fine_b.equals(Ratio { top: b.top * pieces, bottom: b.bottom })

  claim fine_a.is_at_most(fine_b) == a.is_at_most(b)

  equal_ratios_compare_alike(a, Ratio { top: fine_a.top, bottom: pieces * fine_a.bottom }, b)
}

// `sum` is counted in units that are `a_pieces` times smaller than a's. `b_pieces` of them make
// `b_units` of b's.
pub proof fn adding_in_common_units(
  a: Ratio,
  a_pieces: Int,
  b: Ratio,
  b_pieces: Int,
  b_units: Int,
  sum: Ratio,
) {
  require b_units > 0,
    sum.bottom == a_pieces * a.bottom,
    sum.bottom * b_units == b_pieces * b.bottom
  require (sum.top - a.top * a_pieces) * b_units == b.top * b_pieces

  claim sum.equals(a.plus(b))
}

// `part` is `whole` over the factor's bottom, and `grain` is the factor's top over `part`'s bottom.
pub proof fn dividing_then_multiplying(
  whole: Ratio,
  factor: Ratio,
  part: Ratio,
  grain: Ratio,
  product: Ratio,
) {
  require part.equals(Ratio { top: whole.top, bottom: whole.bottom * factor.bottom })
  require grain.equals(Ratio { top: factor.top, bottom: part.bottom })
  require product.top == part.top * grain.top, product.bottom == grain.bottom

  claim product.equals(whole.times(factor))
}
