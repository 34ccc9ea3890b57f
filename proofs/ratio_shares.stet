// Lemmas about a part's share of a whole: how the two are related, then that it doesn't matter how
// they're written, and then what scaling does to them.

part of ratio

// A share of something, and its complement's share of the same thing, add up to that thing.
pub proof fn parts_make_the_whole(
  whole: Ratio,
  part: Ratio,
  rest: Ratio,
  share: Ratio,
  complement: Ratio,
) {
  about part.equals(whole.times(share)), rest.equals(whole.times(complement))
  claim if part.equals(whole.times(share))
      and rest.equals(whole.times(complement))
      and complement.plus(share).equals(Ratio { top: 1, bottom: 1 }) {
    whole.equals(part.plus(rest))
  } by {
    equal_terms_have_equal_sums(part, whole.times(share), rest, whole.times(complement))
    prove whole.times(share).plus(whole.times(complement)).equals(whole)
  }
}

// A share of something is no more than all of it, and a share of 0 is none of it.
pub proof fn a_part_fits_in_the_whole(part: Ratio, whole: Ratio, share: Ratio) {
  require whole.top >= 0, part.equals(whole.times(share))

  claim if share.top <= share.bottom { not whole.is_below(part) }
  claim if share.is_zero() { part.is_zero() }
}

pub proof fn a_part_is_a_share(share: Ratio, whole: Ratio) {
  require whole.top > 0, share.times(whole).is_at_most(whole)

  claim share.top <= share.bottom
}

pub proof fn shares_compare_as_parts_do(part: Ratio, whole: Ratio, share: Ratio, other: Ratio) {
  require whole.top > 0, part.equals(whole.times(share))

  claim part.is_below(other.times(whole)) == share.is_below(other)
  claim other.times(whole).is_below(part) == other.is_below(share)

  // The part can stand for the whole times its share.
  equal_ratios_compare_alike(part, whole.times(share), other.times(whole))
  (left, right, common) =
    (share.top * other.bottom, other.top * share.bottom, whole.top * whole.bottom)

  // Both sides are then the shares' own, times a common factor.
  prove whole.times(share).top * other.times(whole).bottom == left * common
    and other.times(whole).top * whole.times(share).bottom == right * common
  prove common > 0

  // The common factor cancels, whichever way the two are compared.
  prove (left * common < right * common) == (left < right)
  prove (right * common < left * common) == (right < left)
}

pub proof fn same_bottom_cancels(part: Ratio, whole: Ratio, share: Ratio) {
  require part.bottom == whole.bottom

  claim part.equals(whole.times(share)) == (part.top * share.bottom == whole.top * share.top)
}

// Whether a part is some share of a whole doesn't depend on how the two are written.
pub proof fn equal_ratios_have_equal_shares(
  part: Ratio,
  whole: Ratio,
  same_part: Ratio,
  same_whole: Ratio,
  share: Ratio,
) {
  require part.equals(same_part), whole.equals(same_whole)

  claim (whole.top > 0) == (same_whole.top > 0)
  claim part.equals(whole.times(share)) == same_part.equals(same_whole.times(share))
}

pub proof fn equal_ratios_have_the_same_range(
  part: Ratio,
  whole: Ratio,
  same_part: Ratio,
  same_whole: Ratio,
  lowest: Ratio,
  highest: Ratio,
) {
  require part.equals(same_part), whole.equals(same_whole)

  claim part.is_between(lowest.times(whole), highest.times(whole))
    == same_part.is_between(lowest.times(same_whole), highest.times(same_whole))

  equal_pairs_compare_alike(part, same_part, lowest.times(whole), lowest.times(same_whole))
  equal_pairs_compare_alike(part, same_part, highest.times(whole), highest.times(same_whole))
}

pub proof fn equal_parts_leave_equal_rests(
  whole: Ratio,
  part: Ratio,
  rest: Ratio,
  same_whole: Ratio,
  same_part: Ratio,
  same_rest: Ratio,
) {
  require whole.splits_into(part, rest), same_whole.splits_into(same_part, same_rest)
  require whole.equals(same_whole), part.equals(same_part)

  claim rest.equals(same_rest)
}

// Scaling a whole by `wanted / whole` gives what was wanted, and scales each part in proportion.
pub proof fn scaling_keeps_proportions(
  part: Ratio,
  scaled: Ratio,
  whole: Ratio,
  wanted: Ratio,
  factor: Ratio,
) {
  claim if scaled.equals(part.times(factor)) and factor.times(whole).equals(wanted) {
    scaled.times(whole).equals(part.times(wanted))
  } by {
    equal_factors_have_equal_products(scaled, part.times(factor), whole, whole)
    equal_factors_have_equal_products(part, part, factor.times(whole), wanted)
    prove part.times(factor).times(whole) == part.times(factor.times(whole))
  }
}

// Scaling a whole to some mass scales each part to its share of that mass.
pub proof fn scaling_to_a_mass(
  part: Ratio,
  whole: Ratio,
  factor: Ratio,
  mass: Ratio,
  scaled: Ratio,
) {
  require part.bottom == whole.bottom, whole.top > 0
  require factor.times(whole).equals(mass), scaled.equals(part.times(factor))

  spec share = Ratio { top: part.top, bottom: whole.top }
  claim scaled.equals(mass.times(share))
}

// Some multiple of a part and of its whole, each added to nothing, still have the same share.
pub proof fn adding_to_nothing_keeps_the_share(
  no_part: Ratio,
  no_whole: Ratio,
  part: Ratio,
  whole: Ratio,
  multiple: Ratio,
  share: Ratio,
) {
  require no_part.is_zero(), no_whole.is_zero()

  spec new_part = no_part.plus(part.times(multiple))
  spec new_whole = no_whole.plus(whole.times(multiple))
  claim if multiple.top >= 0 { (new_whole.top > 0) == (multiple.top > 0 and whole.top > 0) }
  claim if multiple.top > 0 {
    new_part.equals(new_whole.times(share)) == part.equals(whole.times(share))
  } by {
    common = multiple.top * multiple.bottom * no_part.bottom * no_whole.bottom
    (left, right) = (part.top * whole.bottom * share.bottom, whole.top * share.top * part.bottom)

    // Both sides of the new equation are those of the old one, times a common factor.
    prove new_part.top * new_whole.times(share).bottom == left * common
      and new_whole.times(share).top * new_part.bottom == right * common
    prove common > 0
    prove (left * common == right * common) == (left == right)
  }
}
