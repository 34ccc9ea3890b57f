// Returns the smallest scale that a mixture's masses need.
fn Mixture.least_scale(self) -> Nat { Mixture.of(@masses()).scale }

test "taking a portion and pouring it back doesn't make the numbers grow" {
  var jug = mix([(:water, "9"), (:sugar, "1")])
  for _ in 0..100 { jug.pour(jug.take_share("1/7")) }
  expect jug == mix([(:water, "9"), (:sugar, "1")]) and jug.scale.to_u64() == 1
}

test "separating and pouring back doesn't make the numbers grow" {
  var jug = mix([(:water, "9"), (:sugar, "1")])
  for _ in 0..100 {
    jug.pour(jug.separate(Map.of_pairs([(:sugar, "1/3")]), others: "1/7"))
  }

  expect jug == mix([(:water, "9"), (:sugar, "1")]) and jug.scale.to_u64() == 1
}

test "portions that are poured back leave a mixture's numbers as they were" (
  masses: List<(Part, u16)>,
  shares: List<Share>,
) {
  fresh = mix(masses.map(((part, grams)) => (part, Fraction(grams, 1000))))
  var jug = copy fresh, portions = List<Mixture<Part>>()
  for part in shares { portions.push(jug.take_share(part)) }

  // What's left may be poured into a portion, too.
  portions.insert(each(0, portions.size), jug)
  var poured = copy portions[0]
  for portion in portions[1..] { poured.pour(portion) }
  back = each(poured, Mixture.blend(portions))
  expect back == fresh and back.scale == fresh.scale
}

// Something is taken out and put back, or a mass of 1 is brought in by two pours.
type Detour = sample(Share) | separate(Part, Share) | two_pours(Part, Share)

test "a lot brings no denominator that its masses don't have, whatever it's been through" (
  lots: List<(List<(Part, u16)>, List<Detour>)>,
) {
  var handled = List<Mixture<Part>>(), needed = Nat.from_u64(1)
  for (masses, detours) in lots {
    var lot = mix(masses.map(((part, grams)) => (part, Fraction(grams, 1000))))
    for detour in detours {
      match detour {
        :sample(size) => lot.pour(lot.take_share(size))
        :separate(part, rate) => lot.pour(lot.separate(Map.of_pairs([(part, rate)]), others: "0%"))
        :two_pours(part, first) => {
          for size in [first, first.complement()] { lot.pour(mix([(part, size.fraction)])) }
        }
      }
    }

    needed = common_multiple(needed, lot.least_scale())
    handled.push(lot)
  }

  var silo = mix([])
  for lot in handled { silo.pour(lot) }
  expect needed.div_rem(each(silo, Mixture.blend(handled)).scale)?.remainder == Nat.zero()
}
