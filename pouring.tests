test "pouring adds each component's mass" {
  var glass = mix([(:water, "1/3"), (:sugar, "0.1")])
  glass.pour(mix([(:salt, "1/7"), (:water, "2/3")]))
  expect glass == mix([(:water, "1"), (:sugar, "0.1"), (:salt, "1/7")])
  expect glass.masses().map(entry => entry.0) == [:water, :sugar, :salt]
}

test "a mixture can be poured into itself, and nothing can be poured" {
  var glass = mix([(:water, "0.5")])
  glass.pour(glass)
  glass.pour(Mixture.new())
  expect glass == mix([(:water, "1")])
}

test "a blend doesn't depend on the order of pouring" {
  a = mix([(:water, "1/3")])
  b = mix([(:fat, "0.25"), (:water, "1/6")])
  c = mix([(:fat, "0.75")])
  expect Mixture.blend([a, b, c]) == mix([(:water, "0.5"), (:fat, "1")])
  expect Mixture.blend([c, b, a]) == Mixture.blend([a, b, c])
  expect Mixture<Part>.blend([]).is_empty()
}

test "small pours that make a whole mass leave no trace in a comparison or a blend" {
  var tank = Mixture<Text>.of([("a", "1"), ("b", "1"), ("c", "1"), ("d", "1"), ("e", "1")])
  tank.pour(Mixture.of([("a", "1/3")]))
  tank.pour(Mixture.of([("a", "2/3")]))
  expect tank == Mixture.of([("a", "2"), ("b", "1"), ("c", "1"), ("d", "1"), ("e", "1")])

  blend = Mixture.blend([Mixture<Text>.of([("b", "1/7")]), tank])
  expect "{blend}" == "b: 8/7, a: 2, c: 1, d: 1, e: 1" and blend.total() == "43/7"
}
