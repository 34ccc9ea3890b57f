// Lemmas that tie the arithmetic of a target to the mixture that you get by pouring.

part of mixtures

// `reaches_with` says what really happens when an addition is poured in.
pub proof fn Mixture.pouring_agrees(
  self,
  multiple: Ratio,
  component: C,
  target: Ratio,
  additive: Mixture<C>,
  leaving_out: [C],
  addition: Mixture<C>,
  poured: Mixture<C>,
) {
  require multiple.top >= 0, @total_in_view(leaving_out).top > 0
  require addition.is_multiple_of(additive, multiple), poured.is_sum_of(self, addition)

  claim poured.total_in_view(leaving_out).top > 0
  claim poured.has_share(component, target, leaving_out)
    == @reaches_with(multiple, component, target, additive, leaving_out)

  part = @mass_in_view(component, leaving_out)
    .plus(additive.mass_in_view(component, leaving_out).times(multiple))
  whole = @total_in_view(leaving_out).plus(additive.total_in_view(leaving_out).times(multiple))
  views_scale(addition, additive, multiple, leaving_out)
  views_add_up(poured, self, addition, leaving_out)
  additive.grains.total_covers(leaving_out)
  ratio.equal_terms_have_equal_sums(
    @total_in_view(leaving_out),
    @total_in_view(leaving_out),
    addition.total_in_view(leaving_out),
    additive.total_in_view(leaving_out).times(multiple),
  )
  ratio.equal_terms_have_equal_sums(
    @mass(component),
    @mass(component),
    addition.mass(component),
    additive.mass(component).times(multiple),
  )
  prove poured.total_in_view(leaving_out).equals(whole)
  prove whole.top > 0
  ratio.equal_ratios_have_equal_shares(
    poured.mass_in_view(component, leaving_out),
    poured.total_in_view(leaving_out),
    part,
    whole,
    target,
  )
}

// With nothing in view to mix with, an additive gives its own share and no other.
proof fn Mixture.reaches_only_the_additives_share(
  self,
  component: C,
  target: Ratio,
  additive: Mixture<C>,
  leaving_out: [C],
  supply: Supply,
) {
  require @total_in_view(leaving_out).top <= 0

  claim @can_reach(component, target, additive, leaving_out, supply)
    == additive.has_share(component, target, leaving_out)

  @grains.total_covers(leaving_out + [component])
  prove every multiple: Ratio {
    multiple.top < 0
      or @reaches_with(multiple, component, target, additive, leaving_out)
        == (multiple.top > 0 and additive.has_share(component, target, leaving_out))
  } by {
    ratio.adding_to_nothing_keeps_the_share(
      @mass_in_view(component, leaving_out),
      @total_in_view(leaving_out),
      additive.mass_in_view(component, leaving_out),
      additive.total_in_view(leaving_out),
      multiple,
      target,
    )
  }

  all = Ratio { top: 1, bottom: 1 }
  prove supply.allows(all)
    and @reaches_with(all, component, target, additive, leaving_out)
      == additive.has_share(component, target, leaving_out)
}

proof fn views_add_up<C: Key + Copy + Owned>(
  sum: Mixture<C>,
  a: Mixture<C>,
  b: Mixture<C>,
  leaving_out: [C],
) {
  require sum.is_sum_of(a, b)

  claim sum.total_in_view(leaving_out)
    .equals(a.total_in_view(leaving_out).plus(b.total_in_view(leaving_out)))

  if leaving_out.last() is some(last) {
    earlier = leaving_out[..leaving_out.size - 1]
    views_add_up(sum, a, b, earlier)
    if not earlier.has(last) {
      prove sum.total_in_view(leaving_out).top
        == sum.total_in_view(earlier).top - sum.mass(last).top
      prove a.total_in_view(leaving_out).top == a.total_in_view(earlier).top - a.mass(last).top
      prove b.total_in_view(leaving_out).top == b.total_in_view(earlier).top - b.mass(last).top
      prove sum.mass(last).equals(a.mass(last).plus(b.mass(last)))
    }
  }
}

proof fn views_scale<C: Key + Copy + Owned>(
  scaled: Mixture<C>,
  original: Mixture<C>,
  factor: Ratio,
  leaving_out: [C],
) {
  require scaled.is_multiple_of(original, factor)

  claim scaled.total_in_view(leaving_out).equals(original.total_in_view(leaving_out).times(factor))

  if leaving_out.last() is some(last) {
    views_scale(scaled, original, factor, leaving_out[..leaving_out.size - 1])
    prove scaled.mass(last).equals(original.mass(last).times(factor))
  }
}
