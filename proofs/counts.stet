// Lemmas about a tally's counts: their sums, which components have one, and splitting them.

part of tally

proof fn sum_of_multiples(counts: [Nat], multiples: [Nat], factor: Int) {
  require counts.size == multiples.size
  require every i in 0..counts.size { counts[i].value() * factor == multiples[i].value() }

  claim counts.sum(count => count.value()) * factor == multiples.sum(count => count.value())
}

// Some of the counts never add up to more than the total.
pub proof fn Tally.total_covers(self, components: [C]) {
  claim 0 <= @count_among(components) <= @total.value()

  counts_by_entry(self, components)
}

pub proof fn Tally.more_components_count_more(self, components: [C], more: [C]) {
  claim 0 <= @count_among(components) <= @count_among(components + more) <= @total.value()

  @total_covers(components)
  if more.size > 0 {
    earlier = more[..more.size - 1]
    @more_components_count_more(components, earlier)
  }
}

proof fn counts_by_entry<C: Key + Copy + Owned>(tally: Tally<C>, components: [C]) {
  claim tally.count_among(components)
    == tally.counts.entry_list()
      .sum(entry => if components.has(entry.key) { entry.value.value() } else { 0 })

  if components.last() is some(last) {
    earlier = components[..components.size - 1]
    counts_by_entry(tally, earlier)
  }
}

pub spec fn Tally.is_within(self, other: Tally<C>) -> Bool {
  every component: C { @count(component) == 0 or other.count(component) > 0 }
}

// If a tally's components are all in another, the two have the same ones just if they have as many.
pub proof fn Tally.size_settles_it(self, other: Tally<C>) {
  claim if @is_within(other) { (@counts.size == other.counts.size) == other.is_within(self) } by {
    pigeonhole(@counts.keys(), component => component, other.counts.keys())
    if other.is_within(self) {
      pigeonhole(other.counts.keys(), component => component, @counts.keys())
    }
  }
}

// `taken` and `left` are counted in units that are `pieces` times smaller than those of `whole`.
pub proof fn splitting_keeps_the_mass(
  whole: Ratio,
  pieces: Int,
  rate: Share,
  taken: Ratio,
  left: Ratio,
) {
  require taken.bottom == whole.bottom * pieces, left.bottom == taken.bottom
  require is_split(whole.top * pieces, rate, taken.top, left.top)

  claim whole.equals(taken.plus(left)) and taken.equals(whole.times(rate.value()))

  // The two parts have all of the pieces.
  ratio.cutting_finer_keeps_the_sum(whole, pieces, taken, left)

  // The first has its rate of them.
  ratio.cutting_finer_keeps_the_share(whole, rate.value(), pieces, taken)
}
