type Part = water | sugar | salt | fat

fn mix(masses: [(Part, Mass)]) -> Mixture<Part> { Mixture.of(masses) }

test "a mixture has the masses that it was given" {
  syrup = mix([(:water, "1/3"), (:sugar, "0.5")])
  expect syrup.mass_of(:water) == "1/3" and syrup.mass_of(:salt).is_zero()
  expect syrup.total() == "5/6" and not syrup.is_empty()
  expect "{syrup}" == "water: 1/3, sugar: 0.5"
}

test "a component that's listed twice is added up" {
  expect mix([(:salt, "0.5"), (:water, "2"), (:salt, "0.5")]) == mix([(:water, "2"), (:salt, "1")])
}

test "a component with no mass isn't there" {
  nothing = mix([(:salt, "0")])
  expect nothing == Mixture.new() and nothing.is_empty() and nothing.masses().is_empty()
  expect "{nothing}" == "nothing"
}

test "any key can be a component" {
  expect Mixture<Text>.of([("clay", "3"), ("sand", "4")]).mass_of("sand") == "4"
  expect Mixture<(Int, Bool)>.of([((7, true), "3")]).mass_of((7, false)) == "0"
}
