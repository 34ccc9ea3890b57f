// Each part of mixtures.stet has its tests beside it, and they all share the helpers here.

type Part = water | sugar | salt | fat

fn mix(masses: [(Part, Mass)]) -> Mixture<Part> { Mixture.of(masses) }

test "a mixture has the masses that it was given" {
  syrup = mix([(:water, "1/3"), (:sugar, "0.5")])
  expect syrup.mass_of(:water) == "1/3" and syrup.mass_of(:salt).is_zero()
  expect syrup.total() == "5/6" and not syrup.is_empty()
  expect "{syrup}" == "water: 1/3, sugar: 0.5"
}

test "a component that's listed twice is added up" {
  expect mix([(:salt, "0.5"), (:water, "2"), (:salt, "0.5")]) == mix([(:water, "2"), (:salt, "1")])
}

test "a component with no mass isn't there" {
  nothing = mix([(:salt, "0")])
  expect nothing == Mixture.new() and nothing.is_empty() and nothing.masses().is_empty()
  expect "{nothing}" == "nothing"
}

test "any key can be a component" {
  expect Mixture<Text>.of([("clay", "3"), ("sand", "4")]).mass_of("sand") == "4"
  expect Mixture<(Int, Bool)>.of([((7, true), "3")]).mass_of((7, false)) == "0"
}

test "mixtures are equal when their masses are, however they were made" {
  halves = Mixture.blend([mix([(:water, "0.5")]), mix([(:water, "0.5")])])
  expect halves == mix([(:water, "1")])
  other =
    each(mix([]), mix([(:water, "2")]), mix([(:salt, "1")]), mix([(:water, "1"), (:salt, "1")]))
  expect halves != other and other != halves
}

test "taking a portion and pouring it back doesn't make the numbers grow" {
  var jug = mix([(:water, "9"), (:sugar, "1")])
  for _ in 0..100 { jug.pour(jug.take_share("1/7")) }
  expect jug == mix([(:water, "9"), (:sugar, "1")]) and jug.scale.to_u64() == 1
}

test "separating and pouring back doesn't make the numbers grow" {
  var jug = mix([(:water, "9"), (:sugar, "1")])
  for _ in 0..100 {
    jug.pour(jug.separate(Map.of_pairs([(:sugar, "1/3")]), others: "1/7"))
  }

  expect jug == mix([(:water, "9"), (:sugar, "1")]) and jug.scale.to_u64() == 1
}

// Ways to come by more or less of the same material.
type Handling = draw(Share) | scale(u32, u32) | sample(Share) | top_up(u32, u32)

fn Mixture.handle(edit self, handling: Handling) {
  match handling {
    :draw(part) => _ = @take_share(part)
    :scale(top, bottom) => self = @scaled(Fraction(top, Int(bottom) + 1))
    :sample(part) => @pour(@take_share(part))
    :top_up(top, bottom) => @pour(@scaled(Fraction(top, Int(bottom) + 1)))
  }
}

// Returns the smallest scale that a mixture's masses need.
fn Mixture.least_scale(self) -> Nat { Mixture.of(@masses()).scale }

// Every call's time goes by the length of a mixture's scale and counts.
test "portions that are poured back leave a mixture's numbers as they were" (
  masses: List<(Part, u16)>,
  shares: List<Share>,
) {
  fresh = mix(masses.map(((part, grams)) => (part, Fraction(grams, 1000))))
  var jug = copy fresh, portions = List<Mixture<Part>>()
  for part in shares { portions.push(jug.take_share(part)) }

  // What's left may be poured into a portion, too.
  portions.insert(each(0, portions.size), jug)
  var poured = copy portions[0]
  for portion in portions[1..] { poured.pour(portion) }
  back = each(poured, Mixture.blend(portions))
  expect back == fresh and back.scale == fresh.scale
}

// Something is taken out and put back, or a mass of 1 is brought in by two pours.
type Detour = sample(Share) | separate(Part, Share) | two_pours(Part, Share)

test "a lot brings no denominator that its masses don't have, whatever it's been through" (
  lots: List<(List<(Part, u16)>, List<Detour>)>,
) {
  var handled = List<Mixture<Part>>(), needed = Nat.from_u64(1)
  for (masses, detours) in lots {
    var lot = mix(masses.map(((part, grams)) => (part, Fraction(grams, 1000))))
    for detour in detours {
      match detour {
        :sample(size) => lot.pour(lot.take_share(size))
        :separate(part, rate) => lot.pour(lot.separate(Map.of_pairs([(part, rate)]), others: "0%"))
        :two_pours(part, first) => {
          for size in [first, first.complement()] { lot.pour(mix([(part, size.fraction)])) }
        }
      }
    }

    needed = common_multiple(needed, lot.least_scale())
    handled.push(lot)
  }

  var silo = mix([])
  for lot in handled { silo.pour(lot) }
  expect needed.div_rem(each(silo, Mixture.blend(handled)).scale)?.remainder == Nat.zero()
}
