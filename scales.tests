// Returns the smallest scale that a mixture's masses need.
fn Mixture.least_scale(self) -> Nat { Mixture.of(@masses()).scale }

test "taking a portion and pouring it back doesn't make the numbers grow" {
  var jug = mix([(:water, "9"), (:sugar, "1")])
  for _ in 0..100 { jug.pour(jug.take_share("1/7")) }
  expect jug == mix([(:water, "9"), (:sugar, "1")]) and jug.scale.to_u64() == 1
}

test "separating and pouring back doesn't make the numbers grow" {
  var jug = mix([(:water, "9"), (:sugar, "1")])
  for _ in 0..100 {
    jug.pour(jug.separate(Map.of_pairs([(:sugar, "1/3")]), others: "1/7"))
  }

  expect jug == mix([(:water, "9"), (:sugar, "1")]) and jug.scale.to_u64() == 1
}

test "portions that are poured back leave a mixture's numbers as they were" (
  masses: List<(Part, u16)>,
  shares: List<Share>,
) {
  fresh = from_grams(masses)
  var jug = copy fresh, portions = List<Mixture<Part>>()
  for part in shares { portions.push(jug.take_share(part)) }

  // What's left may be poured into a portion, too.
  portions.insert(each(0, portions.size), jug)
  var poured = copy portions[0]
  for portion in portions[1..] { poured.pour(portion) }
  back = each(poured, Mixture.blend(portions))
  expect back == fresh and back.scale == fresh.scale
}

test "a lot brings no denominator that its masses don't have, whatever it's been through" (
  deliveries: List<(List<(Part, u16)>, List<Handling>)>,
) {
  lots = deliveries.map(((masses, history)) => handled(masses, history))
  var silo = mix([]), needed = Nat.from_u64(1)
  for lot in lots {
    silo.pour(lot)
    needed = common_multiple(needed, lot.least_scale())
  }

  expect needed.div_rem(each(silo, Mixture.blend(lots)).scale)?.remainder == Nat.zero()
}

fn Mixture.has_least_scale(self) -> Bool { @scale == @least_scale() }

// Returns a mixture of whole masses that's been left with the spare factor 3.
fn topped_up_in_thirds() -> Mixture<Part> {
  handled([(:water, 1000), (:sugar, 1000), (:salt, 1000)], [:two_pours(:salt, "1/3")])
}

test "blending, scaling, portioning and separating leave the smallest scale" (
  masses: List<(Part, u16)>,
  history: List<Handling>,
  size: Share,
) {
  var jug = each(handled(masses, history), topped_up_in_thirds()), sieve = copy jug
  expect Mixture.blend([jug, jug]).has_least_scale() and jug.scaled(size.fraction).has_least_scale()
  expect jug.take_share(size).has_least_scale() and jug.has_least_scale()
  expect sieve.separate(Map.of_pairs([(:salt, size)]), others: "50%").has_least_scale()
  expect sieve.has_least_scale()
}

test "a small pour may leave a spare factor, which isn't passed on" {
  lot = topped_up_in_thirds()
  expect lot.scale.to_u64() == 3 and lot.least_scale().to_u64() == 1

  var silo = mix([])
  silo.pour_unreduced(lot)
  expect silo == lot and silo.scale.to_u64() == 1
}
