// What share of a mixture each component is.

part of mixtures

// A component's mass, or 0 if it's left out, for use in claims.
pub spec fn Mixture.mass_in_view(self, component: C, leaving_out: [C]) -> Ratio {
  if leaving_out.has(component) {
    Ratio { top: 0, bottom: @scale.value() }
  } else {
    @mass(component)
  }
}

// The mass of all that isn't left out, for use in claims.
pub spec fn Mixture.total_in_view(self, leaving_out: [C]) -> Ratio {
  Ratio { top: @grains.total.value() - @grains.count_among(leaving_out), bottom: @scale.value() }
}

// Whether a component is exactly this share of all that isn't left out.
pub spec fn Mixture.has_share(self, component: C, exact: Ratio, leaving_out: [C]) -> Bool {
  whole = @total_in_view(leaving_out)
  whole.top > 0 and @mass_in_view(component, leaving_out).equals(whole.times(exact))
}

// Returns a component's share of the mixture, as if it had none of the components in `leaving_out`.
// Returns none if that leaves nothing to have a share of.
pub fn Mixture.share_of(self, component: C, leaving_out: [C] = []) -> Share? {
  claim never panics except ["deep recursion"]
  claim @total_in_view(leaving_out).top >= 0
  claim (result is none) == @total_in_view(leaving_out).is_zero()
  claim if result is some(found) { @has_share(component, found.value(), leaving_out) }
  claim if result is some(found) {
    every other: Ratio {
      @has_share(component, other, leaving_out) == found.value().equals(other)
    }
  }

  whole = @grains.total_without(leaving_out)
  if whole.is_zero() { return none }
  part = @grains_in_view(component, leaving_out)
  found = share.of_whole(part, whole)
  prove every other: Ratio {
    @has_share(component, other, leaving_out) == found.value().equals(other)
  } by {
    ratio.same_bottom_cancels(
      @mass_in_view(component, leaving_out),
      @total_in_view(leaving_out),
      other,
    )
  }

  found
}

// Returns each component that's present and isn't in `leaving_out`, with its share, in the order
// that they were added. Unless there are none, the shares add up to 1.
pub fn Mixture.shares(self, leaving_out: [C] = []) -> List<(C, Share)> {
  claim never panics except ["deep recursion"]
  claim result.map(entry => entry.0)
    == @components().filter(component => not leaving_out.has(component))
  claim every (component, found) in result { @has_share(component, found.value(), leaving_out) }

  whole = @grains.total_without(leaving_out)
  if whole.is_zero() { return [] }
  hidden = Set.of(leaving_out)
  var shares = List<(C, Share)>()
  for component, count in @grains.counts {
    invariant every (each, found) in shares { @has_share(each, found.value(), leaving_out) }

    if hidden.has(component) { continue }
    found = share.of_whole(count, whole)
    proof ratio.same_bottom_cancels(@mass(component), @total_in_view(leaving_out), found.value())
    prove @has_share(component, found.value(), leaving_out)
    shares.push((component, found))
  }

  shares
}

fn Mixture.grains_in_view(self, component: C, leaving_out: [C]) -> Nat {
  if leaving_out.has(component) { Nat.zero() } else { @grains.get(component) }
}
