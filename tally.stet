// Whole numbers of grains, by component. A mixture is a tally and a size of grain, so the loops
// here need no fractions, and no greatest common divisor for each component. scales.stet
// decides when the grains get finer or coarser.

part proofs/counts

import big { Nat }
import ./divisors { divide_exactly, divides, gcd }
import ./ratio { Ratio }
import ./share { Share }

// A component whose count is 0 has no entry.
pub type Tally<C: Key + Copy + Owned> { pub readonly counts: Map<C, Nat>, pub readonly total: Nat }
  claim @total.value() == @counts.values().sum(count => count.value())
  claim every _, count in @counts { count.value() > 0 }

pub spec fn Tally.count(self, component: C) -> Int {
  claim result >= 0

  if @counts.get(component) is some(count) { count.value() } else { 0 }
}

// The sum of these components' counts. One that's listed twice is only counted once.
pub spec fn Tally.count_among(self, components: [C]) -> Int {
  last = components.last() else return 0
  earlier = components[..components.size - 1]
  @count_among(earlier) + if earlier.has(last) { 0 } else { @count(last) }
}

pub fn Tally.new() -> Tally<C> {
  claim result.total.value() == 0
  claim every component: C { result.count(component) == 0 }

  Tally { counts: Map(), total: Nat.zero() }
}

pub fn Tally.get(self, component: C) -> Nat {
  claim result.value() == @count(component) <= @total.value()

  @counts.get(component) else Nat.zero()
}

// Returns the total of every component but these.
pub fn Tally.total_without(self, components: [C]) -> Nat {
  claim never panics
  claim result.value() == @total.value() - @count_among(components)
  claim every other: C { components.has(other) or @count(other) <= result.value() } by {
    @total_covers(components + [other])
  }

  var seen = Set<C>(), rest = copy @total
  for done, component in components {
    invariant rest.value() == @total.value() - @count_among(components[..done])
    invariant every each: C { seen.has(each) == components[..done].has(each) }

    if seen.has(component) { continue }
    seen.add(component)
    proof @total_covers(components[..done + 1])
    rest = rest.checked_sub(@get(component)) else panic("the total includes every count")
  }

  rest
}

// Returns the total of these components, apart from those that are left out.
pub fn Tally.total_among(self, components: [C], leaving_out: [C]) -> Nat {
  claim result.value() == @count_among(leaving_out + components) - @count_among(leaving_out)
  claim result.value() <= @total.value() - @count_among(leaving_out) <= @total.value()

  proof @more_components_count_more(leaving_out, components)
  @total_without(leaving_out).checked_sub(@total_without(leaving_out + components))
    else panic("leaving more out leaves no more")
}

pub fn Tally.add(edit self, component: C, count: Nat) {
  claim @total.value() == (old @total).value() + count.value()
  claim every other: C {
    @count(other) == (old self).count(other) + if other == component { count.value() } else { 0 }
  }

  if count.is_zero() { return }
  @counts[component] = @get(component).add(count)
  @total = @total.add(count)
}

// Adds each of `other`'s counts, divided by a factor that they all have and multiplied by `factor`.
pub fn Tally.add_scaled(edit self, other: Tally<C>, divisor: Nat, factor: Nat) {
  proved require other.has_factor(divisor.value())

  claim (@total.value() - (old @total).value()) * divisor.value()
    == other.total.value() * factor.value()
  claim every component: C {
    (@count(component) - (old self).count(component)) * divisor.value()
      == other.count(component) * factor.value()
  }

  if divisor.to_u64() == 1 { return @add_multiples(other, factor) }
  var quotients = copy other
  quotients.divide(divisor)
  @add_multiples(quotients, factor)
}

// Adds each of `other`'s counts, multiplied by `factor`.
fn Tally.add_multiples(edit self, other: Tally<C>, factor: Nat) {
  claim @total.value() == (old @total).value() + other.total.value() * factor.value()
  claim every component: C {
    @count(component) == (old self).count(component) + other.count(component) * factor.value()
  }

  for component, count in other.counts {
    spec pending = _rest.entry_list().sum(entry => entry.value.value())

    invariant @total.value()
      == (old @total).value() + (other.total.value() - pending) * factor.value()
    invariant every each: C {
      @count(each)
        == (old self).count(each)
          + if _rest.has(each) { 0 } else { other.count(each) * factor.value() }
    }

    @add(component, count.mul(factor))
  }
}

pub fn Tally.multiply(edit self, factor: Nat) {
  claim @total.value() == (old @total).value() * factor.value()
  claim every component: C {
    @count(component) == (old self).count(component) * factor.value()
  }

  if factor.to_u64() == 1 { return }
  var product = Tally<C>.new()
  product.add_multiples(self, factor)
  self = product
}

// Cuts each grain into `pieces`, and returns the pieces that its component's rate takes and those
// that it leaves. Each of those rates has to take a whole number of them.
pub fn Tally.split(self, pieces: Nat, rates: Map<C, Share>, others: Share) -> (Tally<C>, Tally<C>) {
  proved require every component, _ in @counts {
    divides((rates.get(component) else others).value().bottom, pieces.value())
  }

  claim result.0.total.value() + result.1.total.value() == @total.value() * pieces.value()
  claim every component: C {
    is_split(
      @count(component) * pieces.value(),
      rates.get(component) else others,
      result.0.count(component),
      result.1.count(component),
    )
  }

  var taken = Tally<C>.new(), left = Tally<C>.new()
  for component, count in @counts {
    spec pending = _rest.entry_list().sum(entry => entry.value.value())

    invariant taken.total.value() + left.total.value()
      == (@total.value() - pending) * pieces.value()
    invariant every each: C {
      if _rest.has(each) {
        taken.count(each) == 0 and left.count(each) == 0
      } else {
        is_split(
          @count(each) * pieces.value(),
          rates.get(each) else others,
          taken.count(each),
          left.count(each),
        )
      }
    }

    rate = rates.get(component) else others
    (pieces_taken, pieces_left) = split_grain(pieces, rate)
    prove is_split(
      count.value() * pieces.value(),
      rate,
      count.value() * pieces_taken.value(),
      count.value() * pieces_left.value(),
    )
    taken.add(component, count.mul(pieces_taken))
    left.add(component, count.mul(pieces_left))

    // Without this step, the search for a proof takes several seconds.
    prove taken.total.value() + left.total.value()
      == (@total.value() - pending + count.value()) * pieces.value()
  }

  (taken, left)
}

// Returns the pieces of one grain that a rate takes, and those that it leaves.
fn split_grain(pieces: Nat, rate: Share) -> (Nat, Nat) {
  proved require divides(rate.value().bottom, pieces.value())

  claim never panics except ["deep recursion"]
  claim is_split(pieces.value(), rate, result.0.value(), result.1.value())

  taken = divide_exactly(pieces, rate.fraction.denominator).mul(rate.fraction.numerator)
  left = pieces.checked_sub(taken) else panic("a rate is at most 1")
  (taken, left)
}

// Whether `taken` is `rate` of `whole`, and `left` is the rest.
pub spec fn is_split(whole: Int, rate: Share, taken: Int, left: Int) -> Bool {
  opaque
  taken + left == whole and taken * rate.value().bottom == whole * rate.value().top
}

// Whether `factor` divides each count, and so the total.
pub spec fn Tally.has_factor(self, factor: Int) -> Bool {
  divides(factor, @total.value()) and every _, count in @counts { divides(factor, count.value()) }
}

// Returns the greatest number that divides `number` and every count.
pub fn Tally.common_factor(self, number: Nat) -> Nat {
  proved require number.value() > 0

  claim divides(result.value(), number.value()) and @has_factor(result.value())

  // The total often settles it, which saves looking at the counts.
  var common = gcd(number, @total)
  for _, count in @counts {
    if common.to_u64() == 1 { break }
    common = gcd(common, count)
  }

  common
}

// Divides each count by a factor that they all have.
pub fn Tally.divide(edit self, factor: Nat) {
  proved require @has_factor(factor.value())

  claim @total.value() * factor.value() == (old @total).value()
  claim every component: C {
    @count(component) * factor.value() == (old self).count(component)
  }

  if factor.to_u64() == 1 { return }
  spec before = @counts.entry_list()
  for done in 0..@counts.size {
    spec now = @counts.entry_list()

    invariant now.size == before.size and every i in 0..now.size { now[i].key == before[i].key }
    invariant every i in 0..done {
      now[i].value.value() * factor.value() == before[i].value.value()
    }

    invariant every i in done..now.size { now[i].value == before[i].value }

    @counts.value_at(done) = divide_exactly(@counts.value_at(done), factor)
  }

  @total = divide_exactly(@total, factor)
  proof sum_of_multiples(@counts.values(), (old @counts).values(), factor.value())
}
