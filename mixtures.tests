// Each part of mixtures.stet has its tests beside it, and they all share the helpers here.

type Part = water | sugar | salt | fat

fn mix(masses: [(Part, Mass)]) -> Mixture<Part> { Mixture.of(masses) }

test "a mixture has the masses that it was given" {
  syrup = mix([(:water, "1/3"), (:sugar, "0.5")])
  expect syrup.mass_of(:water) == "1/3" and syrup.mass_of(:salt).is_zero()
  expect syrup.total() == "5/6" and not syrup.is_empty()
  expect "{syrup}" == "water: 1/3, sugar: 0.5"
}

test "a component that's listed twice is added up" {
  expect mix([(:salt, "0.5"), (:water, "2"), (:salt, "0.5")]) == mix([(:water, "2"), (:salt, "1")])
}

test "a component with no mass isn't there" {
  nothing = mix([(:salt, "0")])
  expect nothing == Mixture.new() and nothing.is_empty() and nothing.masses().is_empty()
  expect "{nothing}" == "nothing"
}

test "any key can be a component" {
  expect Mixture<Text>.of([("clay", "3"), ("sand", "4")]).mass_of("sand") == "4"
  expect Mixture<(Int, Bool)>.of([((7, true), "3")]).mass_of((7, false)) == "0"
}

test "mixtures are equal when their masses are, however they were made" {
  halves = Mixture.blend([mix([(:water, "0.5")]), mix([(:water, "0.5")])])
  expect halves == mix([(:water, "1")])
  other =
    each(mix([]), mix([(:water, "2")]), mix([(:salt, "1")]), mix([(:water, "1"), (:salt, "1")]))
  expect halves != other and other != halves
}

// Ways to come by more or less of the same material.
type Handling = draw(Share) | scale(u32, u32) | sample(Share) | top_up(u32, u32)

fn Mixture.handle(edit self, handling: Handling) {
  match handling {
    :draw(part) => _ = @take_share(part)
    :scale(top, bottom) => self = @scaled(Fraction(top, Int(bottom) + 1))
    :sample(part) => @pour(@take_share(part))
    :top_up(top, bottom) => @pour(@scaled(Fraction(top, Int(bottom) + 1)))
  }
}
