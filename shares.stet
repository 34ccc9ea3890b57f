// What share of a mixture each component is.

part of mixtures

// A component's share of all that isn't left out, for use in claims. It's none if that's nothing.
pub spec fn Mixture.share(self, component: C, leaving_out: [C]) -> Ratio? {
  part = if leaving_out.has(component) { 0 } else { @grains.count(component) }
  whole = @grains.total.value() - @grains.count_among(leaving_out)
  if whole > 0 { Ratio { top: part, bottom: whole } } else { none }
}

// Returns a component's share of the mixture, as if it had none of the components in `leaving_out`.
// Returns none if that leaves nothing to have a share of.
pub fn Mixture.share_of(self, component: C, leaving_out: [C] = []) -> Share? {
  claim (result is none) == (@share(component, leaving_out) is none)
  claim if result is some(found) and @share(component, leaving_out) is some(exact) {
    found.value().equals(exact)
  }

  whole = @grains.total_without(leaving_out)
  if whole.is_zero() { return none }
  share.of_whole(@grains_in_view(component, leaving_out), whole)
}

// Returns each component that's present and isn't in `leaving_out`, with its share, in the order
// that they were added. Unless there are none, the shares add up to 1.
pub fn Mixture.shares(self, leaving_out: [C] = []) -> List<(C, Share)> {
  whole = @grains.total_without(leaving_out)
  if whole.is_zero() { return [] }
  hidden = Set.of(leaving_out)
  var shares = List<(C, Share)>()
  for component, count in @grains.counts {
    if not hidden.has(component) { shares.push((component, share.of_whole(count, whole))) }
  }

  shares
}

fn Mixture.grains_in_view(self, component: C, leaving_out: [C]) -> Nat {
  if leaving_out.has(component) { Nat.zero() } else { @grains.get(component) }
}
