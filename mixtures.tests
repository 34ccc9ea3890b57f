type Part = water | sugar | salt | fat

fn mix(masses: [(Part, Mass)]) -> Mixture<Part> { Mixture.of(masses) }

test "a mixture has the masses that it was given" {
  syrup = mix([(:water, "1/3"), (:sugar, "0.5")])
  expect syrup.mass_of(:water) == "1/3" and syrup.mass_of(:salt).is_zero()
  expect syrup.total() == "5/6" and not syrup.is_empty()
  expect "{syrup}" == "water: 1/3, sugar: 0.5"
}

test "a component that's listed twice is added up" {
  expect mix([(:salt, "0.5"), (:water, "2"), (:salt, "0.5")]) == mix([(:water, "2"), (:salt, "1")])
}

test "a component with no mass isn't there" {
  nothing = mix([(:salt, "0")])
  expect nothing == Mixture.new() and nothing.is_empty() and nothing.masses().is_empty()
  expect "{nothing}" == "nothing"
}

test "any key can be a component" {
  expect Mixture<Text>.of([("clay", "3"), ("sand", "4")]).mass_of("sand") == "4"
  expect Mixture<(Int, Bool)>.of([((7, true), "3")]).mass_of((7, false)) == "0"
}

test "pouring adds each component's mass" {
  var glass = mix([(:water, "1/3"), (:sugar, "0.1")])
  glass.pour(mix([(:salt, "1/7"), (:water, "2/3")]))
  expect glass == mix([(:water, "1"), (:sugar, "0.1"), (:salt, "1/7")])
  expect glass.masses().map(entry => entry.0) == [:water, :sugar, :salt]
}

test "a mixture can be poured into itself, and nothing can be poured" {
  var glass = mix([(:water, "0.5")])
  glass.pour(glass)
  glass.pour(Mixture.new())
  expect glass == mix([(:water, "1")])
}

test "a blend doesn't depend on the order of pouring" {
  a = mix([(:water, "1/3")])
  b = mix([(:fat, "0.25"), (:water, "1/6")])
  c = mix([(:fat, "0.75")])
  expect Mixture.blend([a, b, c]) == mix([(:water, "0.5"), (:fat, "1")])
  expect Mixture.blend([c, b, a]) == Mixture.blend([a, b, c])
  expect Mixture<Part>.blend([]).is_empty()
}
