// The numbers that this package's claims are written in. None of this is compiled.

// A rational number, which needn't be in lowest terms.
pub spec data Ratio { top: Int, bottom: Int } where bottom > 0

pub spec fn Ratio.is_zero(self) -> Bool { @top == 0 }

pub spec fn Ratio.equals(self, other: Ratio) -> Bool { @top * other.bottom == other.top * @bottom }

pub spec fn Ratio.is_below(self, other: Ratio) -> Bool { @top * other.bottom < other.top * @bottom }

pub spec fn Ratio.is_at_most(self, other: Ratio) -> Bool { not other.is_below(self) }

pub spec fn Ratio.is_between(self, lowest: Ratio, highest: Ratio) -> Bool {
  lowest.is_at_most(self) and @is_at_most(highest)
}

pub spec fn Ratio.plus(self, other: Ratio) -> Ratio {
  Ratio { top: @top * other.bottom + other.top * @bottom, bottom: @bottom * other.bottom }
}

pub spec fn Ratio.times(self, other: Ratio) -> Ratio {
  Ratio { top: @top * other.top, bottom: @bottom * other.bottom }
}

// Whether three numbers have the same bottom, and this is the sum of the other two.
pub spec fn Ratio.splits_into(self, part: Ratio, rest: Ratio) -> Bool {
  part.bottom == @bottom and rest.bottom == @bottom and @top == part.top + rest.top
}

pub proof fn equals_is_transitive(a: Ratio, b: Ratio, c: Ratio) {
  about a.equals(b), b.equals(c)
  claim if a.equals(b) and b.equals(c) { a.equals(c) }
}

pub proof fn equal_terms_have_equal_sums(a: Ratio, b: Ratio, c: Ratio, d: Ratio) {
  claim if a.equals(b) and c.equals(d) { a.plus(c).equals(b.plus(d)) }
}

pub proof fn equal_factors_have_equal_products(a: Ratio, b: Ratio, c: Ratio, d: Ratio) {
  claim if a.equals(b) and c.equals(d) { a.times(c).equals(b.times(d)) }
}

// A share of something, and its complement's share of the same thing, add up to that thing.
pub proof fn parts_make_the_whole(
  whole: Ratio,
  part: Ratio,
  rest: Ratio,
  share: Ratio,
  complement: Ratio,
) {
  about part.equals(whole.times(share)), rest.equals(whole.times(complement))
  claim if part.equals(whole.times(share))
      and rest.equals(whole.times(complement))
      and complement.plus(share).equals(Ratio { top: 1, bottom: 1 }) {
    whole.equals(part.plus(rest))
  } by {
    equal_terms_have_equal_sums(part, whole.times(share), rest, whole.times(complement))
    prove whole.times(share).plus(whole.times(complement)).equals(whole)
  }
}

// Scaling a whole by `wanted / whole` gives what was wanted, and scales each part in proportion.
pub proof fn scaling_keeps_proportions(
  part: Ratio,
  scaled: Ratio,
  whole: Ratio,
  wanted: Ratio,
  factor: Ratio,
) {
  claim if scaled.equals(part.times(factor)) and factor.times(whole).equals(wanted) {
    scaled.times(whole).equals(part.times(wanted))
  } by {
    equal_factors_have_equal_products(scaled, part.times(factor), whole, whole)
    equal_factors_have_equal_products(part, part, factor.times(whole), wanted)
    prove part.times(factor).times(whole) == part.times(factor.times(whole))
  }
}

pub proof fn equal_ratios_compare_alike(a: Ratio, b: Ratio, other: Ratio) {
  claim if a.equals(b) { a.is_below(other) == b.is_below(other) }
  claim if a.equals(b) { other.is_below(a) == other.is_below(b) }
  claim if a.equals(b) { other.equals(a) == other.equals(b) }
}

pub proof fn same_bottom_cancels(part: Ratio, whole: Ratio, share: Ratio) {
  require part.bottom == whole.bottom

  claim part.equals(whole.times(share)) == (part.top * share.bottom == whole.top * share.top)
}

// Whether a part is some share of a whole doesn't depend on how the two are written.
pub proof fn equal_ratios_have_equal_shares(
  part: Ratio,
  whole: Ratio,
  same_part: Ratio,
  same_whole: Ratio,
  share: Ratio,
) {
  require part.equals(same_part), whole.equals(same_whole)

  claim (whole.top > 0) == (same_whole.top > 0)
  claim part.equals(whole.times(share)) == same_part.equals(same_whole.times(share))
}

pub proof fn equals_is_symmetric(a: Ratio, b: Ratio) {
  about a.equals(b)
  claim a.equals(b) == b.equals(a)
}

// A share of something is no more than all of it, and a share of 0 is none of it.
pub proof fn a_part_fits_in_the_whole(part: Ratio, whole: Ratio, share: Ratio) {
  require whole.top >= 0, part.equals(whole.times(share))

  claim if share.top <= share.bottom { not whole.is_below(part) }
  claim if share.is_zero() { part.is_zero() }
}

pub proof fn multiples_of_zero_are_zero(product: Ratio, zero: Ratio, factor: Ratio) {
  about product.equals(zero.times(factor))
  claim if product.equals(zero.times(factor)) and zero.is_zero() { product.is_zero() }
}

pub proof fn adding_zero_changes_nothing(sum: Ratio, a: Ratio, zero: Ratio) {
  about sum.equals(a.plus(zero))
  claim if sum.equals(a.plus(zero)) and zero.is_zero() { sum.equals(a) }
}

pub proof fn only_adding_zero_changes_nothing(sum: Ratio, a: Ratio, added: Ratio) {
  require sum.equals(a.plus(added))

  claim if sum.equals(a) { added.is_zero() }
}

// `part` is counted in units that are `pieces` times smaller than those of `whole`.
pub proof fn cutting_finer_keeps_the_share(whole: Ratio, share: Ratio, pieces: Int, part: Ratio) {
  require part.bottom == whole.bottom * pieces
  require part.top * share.bottom == whole.top * pieces * share.top

  claim part.equals(whole.times(share))
}

// `a` and `b` are counted in units that are `pieces` times smaller than those of `whole`.
pub proof fn cutting_finer_keeps_the_sum(whole: Ratio, pieces: Int, a: Ratio, b: Ratio) {
  require a.bottom == whole.bottom * pieces, b.bottom == a.bottom
  require a.top + b.top == whole.top * pieces

  claim whole.equals(a.plus(b))
}

// `fine_part` and `fine_whole` count `part` and `whole` in units that are `pieces` times smaller.
pub proof fn finer_units_keep_the_share(
  part: Ratio,
  whole: Ratio,
  pieces: Int,
  fine_part: Int,
  fine_whole: Int,
  share: Ratio,
) {
  require part.bottom == whole.bottom, pieces > 0
  require fine_part == part.top * pieces, fine_whole == whole.top * pieces

  claim part.equals(whole.times(share)) == (fine_part * share.bottom == fine_whole * share.top)

  same_bottom_cancels(part, whole, share)
}

// `fine_a` and `fine_b` count `a` and `b` in units that are `pieces` times smaller.
pub proof fn finer_units_keep_the_order(
  a: Ratio,
  b: Ratio,
  pieces: Int,
  fine_a: Ratio,
  fine_b: Ratio,
) {
  require pieces > 0, a.equals(Ratio { top: fine_a.top, bottom: pieces * fine_a.bottom })
  require fine_b.equals(Ratio { top: b.top * pieces, bottom: b.bottom })

  claim fine_a.is_at_most(fine_b) == a.is_at_most(b)

  equal_ratios_compare_alike(a, Ratio { top: fine_a.top, bottom: pieces * fine_a.bottom }, b)
}

// Some multiple of a part and of its whole, each added to nothing, still have the same share.
pub proof fn adding_to_nothing_keeps_the_share(
  no_part: Ratio,
  no_whole: Ratio,
  part: Ratio,
  whole: Ratio,
  multiple: Ratio,
  share: Ratio,
) {
  require no_part.is_zero(), no_whole.is_zero()

  spec new_part = no_part.plus(part.times(multiple))
  spec new_whole = no_whole.plus(whole.times(multiple))
  claim if multiple.top >= 0 { (new_whole.top > 0) == (multiple.top > 0 and whole.top > 0) }
  claim if multiple.top > 0 {
    new_part.equals(new_whole.times(share)) == part.equals(whole.times(share))
  } by {
    common = multiple.top * multiple.bottom * no_part.bottom * no_whole.bottom
    (left, right) = (part.top * whole.bottom * share.bottom, whole.top * share.top * part.bottom)

    // Both sides of the new equation are those of the old one, times a common factor.
    prove new_part.top * new_whole.times(share).bottom == left * common
      and new_whole.times(share).top * new_part.bottom == right * common
    prove common > 0
    prove (left * common == right * common) == (left == right)
  }
}

// `part` is `whole` over the factor's bottom, and `grain` is the factor's top over `part`'s bottom.
pub proof fn dividing_then_multiplying(
  whole: Ratio,
  factor: Ratio,
  part: Ratio,
  grain: Ratio,
  product: Ratio,
) {
  require part.equals(Ratio { top: whole.top, bottom: whole.bottom * factor.bottom })
  require grain.equals(Ratio { top: factor.top, bottom: part.bottom })
  require product.top == part.top * grain.top, product.bottom == grain.bottom

  claim product.equals(whole.times(factor))
}

// `sum` is counted in units that are `a_pieces` times smaller than a's. `b_pieces` of them make
// `b_units` of b's.
pub proof fn adding_in_common_units(
  a: Ratio,
  a_pieces: Int,
  b: Ratio,
  b_pieces: Int,
  b_units: Int,
  sum: Ratio,
) {
  require b_units > 0,
    sum.bottom == a_pieces * a.bottom,
    sum.bottom * b_units == b_pieces * b.bottom
  require (sum.top - a.top * a_pieces) * b_units == b.top * b_pieces

  claim sum.equals(a.plus(b))
}

pub proof fn equal_pairs_compare_alike(a: Ratio, same_a: Ratio, b: Ratio, same_b: Ratio) {
  claim if a.equals(same_a) and b.equals(same_b) {
    a.is_below(b) == same_a.is_below(same_b) and b.is_below(a) == same_b.is_below(same_a)
  }
}

pub proof fn larger_terms_have_larger_sums(a: Ratio, b: Ratio, c: Ratio, d: Ratio) {
  require a.is_at_most(b), c.is_at_most(d)

  claim a.plus(c).is_at_most(b.plus(d))

  prove a.top * b.bottom * (c.bottom * d.bottom) <= b.top * a.bottom * (c.bottom * d.bottom)
  prove c.top * d.bottom * (a.bottom * b.bottom) <= d.top * c.bottom * (a.bottom * b.bottom)
}

pub proof fn scaling_keeps_order(a: Ratio, b: Ratio, factor: Ratio) {
  require a.is_at_most(b), factor.top >= 0

  claim a.times(factor).is_at_most(b.times(factor))
  claim factor.times(a).is_at_most(factor.times(b))
}

pub proof fn scaling_a_sum(scaled: Ratio, a: Ratio, b: Ratio, factor: Ratio) {
  require scaled.equals(a.times(factor))

  claim scaled.plus(b.times(factor)).equals(a.plus(b).times(factor))
}

pub proof fn a_part_is_a_share(share: Ratio, whole: Ratio) {
  require whole.top > 0, share.times(whole).is_at_most(whole)

  claim share.top <= share.bottom
}

pub proof fn equal_parts_leave_equal_rests(
  whole: Ratio,
  part: Ratio,
  rest: Ratio,
  same_whole: Ratio,
  same_part: Ratio,
  same_rest: Ratio,
) {
  require whole.splits_into(part, rest), same_whole.splits_into(same_part, same_rest)
  require whole.equals(same_whole), part.equals(same_part)

  claim rest.equals(same_rest)
}

// Scaling a whole to some mass scales each part to its share of that mass.
pub proof fn scaling_to_a_mass(
  part: Ratio,
  whole: Ratio,
  factor: Ratio,
  mass: Ratio,
  scaled: Ratio,
) {
  require part.bottom == whole.bottom, whole.top > 0
  require factor.times(whole).equals(mass), scaled.equals(part.times(factor))

  spec share = Ratio { top: part.top, bottom: whole.top }
  claim scaled.equals(mass.times(share))
}

pub proof fn equal_ratios_have_the_same_range(
  part: Ratio,
  whole: Ratio,
  same_part: Ratio,
  same_whole: Ratio,
  lowest: Ratio,
  highest: Ratio,
) {
  require part.equals(same_part), whole.equals(same_whole)

  claim part.is_between(lowest.times(whole), highest.times(whole))
    == same_part.is_between(lowest.times(same_whole), highest.times(same_whole))

  equal_pairs_compare_alike(part, same_part, lowest.times(whole), lowest.times(same_whole))
  equal_pairs_compare_alike(part, same_part, highest.times(whole), highest.times(same_whole))
}

pub proof fn shares_compare_as_parts_do(part: Ratio, whole: Ratio, share: Ratio, other: Ratio) {
  require whole.top > 0, part.equals(whole.times(share))

  claim part.is_below(other.times(whole)) == share.is_below(other)
  claim other.times(whole).is_below(part) == other.is_below(share)

  // The part can stand for the whole times its share.
  equal_ratios_compare_alike(part, whole.times(share), other.times(whole))
  (left, right, common) =
    (share.top * other.bottom, other.top * share.bottom, whole.top * whole.bottom)

  // Both sides are then the shares' own, times a common factor.
  prove whole.times(share).top * other.times(whole).bottom == left * common
    and other.times(whole).top * whole.times(share).bottom == right * common
  prove common > 0

  // The common factor cancels, whichever way the two are compared.
  prove (left * common < right * common) == (left < right)
  prove (right * common < left * common) == (right < left)
}
