// Each part of mixtures.stet has its tests beside it, and they all share the helpers here.

type Part = water | sugar | salt | fat

fn mix(masses: [(Part, Mass)]) -> Mixture<Part> { Mixture.of(masses) }

// Makes a mixture in kilograms from generated grams.
fn from_grams(masses: [(Part, u16)]) -> Mixture<Part> {
  mix(masses.map(((part, grams)) => (part, Fraction(grams, 1000))))
}

// A step in a mixture's history. Only `two_pours`, which brings in a mass of 1, changes its shares.
type Handling =
  | draw(Share)
  | scale(u32, u32)
  | top_up(u32, u32)
  | sample(Share)
  | separate(Part, Share)
  | two_pours(Part, Share)

fn handle(edit mixture: Mixture<Part>, handling: Handling) {
  match handling {
    :draw(size) => _ = mixture.take_share(size)
    :scale(top, bottom) => mixture = mixture.scaled(Fraction(top, Int(bottom) + 1))
    :top_up(top, bottom) => mixture.pour(mixture.scaled(Fraction(top, Int(bottom) + 1)))
    :sample(size) => mixture.pour(mixture.take_share(size))
    :separate(part, rate) => mixture.pour(mixture.separate(Map.of_pairs([(part, rate)]), "0%"))
    :two_pours(part, first) => {
      for size in [first, first.complement()] { mixture.pour(mix([(part, size.fraction)])) }
    }
  }
}

fn handled(masses: [(Part, u16)], history: [Handling]) -> Mixture<Part> {
  var mixture = from_grams(masses)
  for handling in history { handle(edit mixture, handling) }
  mixture
}

test "a mixture has the masses that it was given" {
  syrup = mix([(:water, "1/3"), (:sugar, "0.5")])
  expect syrup.mass_of(:water) == "1/3" and syrup.mass_of(:salt).is_zero()
  expect syrup.total() == "5/6" and not syrup.is_empty()
  expect "{syrup}" == "water: 1/3, sugar: 0.5"
}

test "a component that's listed twice is added up" {
  expect mix([(:salt, "0.5"), (:water, "2"), (:salt, "0.5")]) == mix([(:water, "2"), (:salt, "1")])
}

test "a component with no mass isn't there" {
  nothing = mix([(:salt, "0")])
  expect nothing == Mixture.new() and nothing.is_empty() and nothing.masses().is_empty()
  expect "{nothing}" == "nothing"
}

test "any key can be a component" {
  expect Mixture<Text>.of([("clay", "3"), ("sand", "4")]).mass_of("sand") == "4"
  expect Mixture<(Int, Bool)>.of([((7, true), "3")]).mass_of((7, false)) == "0"
}

test "mixtures are equal when their masses are, however they were made" {
  halves = Mixture.blend([mix([(:water, "0.5")]), mix([(:water, "0.5")])])
  expect halves == mix([(:water, "1")])
  other =
    each(mix([]), mix([(:water, "2")]), mix([(:salt, "1")]), mix([(:water, "1"), (:salt, "1")]))
  expect halves != other and other != halves
}
