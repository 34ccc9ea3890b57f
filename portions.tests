test "a portion takes the same share of every component" {
  var jug = mix([(:water, "9"), (:sugar, "1")])
  glass = jug.take_share("1/3")
  expect glass == mix([(:water, "3"), (:sugar, "1/3")])
  expect jug == mix([(:water, "6"), (:sugar, "2/3")])
  jug.pour(glass)
  expect jug == mix([(:water, "9"), (:sugar, "1")])
}

test "a portion can be none of a mixture, or all of it" {
  full = mix([(:water, "0.9"), (:sugar, "0.1")])
  var jug = copy full
  expect jug.take_share("0%") == Mixture.new() and jug.take_mass("0") == Mixture.new()
  expect jug == full
  expect jug.take_mass("1") == full and jug == Mixture.new()
  expect jug.take_mass("0") == Mixture.new() and jug.take_share("50%") == Mixture.new()
  expect jug.take_mass("0.1") fails NotEnough { .. }
}

test "a portion can be weighed out, but not overdrawn" {
  var jug = mix([(:water, "9"), (:sugar, "1")])
  expect jug.take_mass("2.5") == mix([(:water, "2.25"), (:sugar, "0.25")])
  refusal = "{jug.take_mass("7.5000001")}" catch problem { "{problem}" }
  expect refusal == "can't take 7.5000001 from a mixture of 7.5"
  expect jug.total() == "7.5"
}

test "an overdraft is refused with what was wanted and what there is" {
  available: Mass = each("0", "1/3", "7.5")
  var jug = mix([(:water, available)])
  expect jug.take_mass("8") fails NotEnough(refusal)
    and refusal == NotEnough { wanted: "8", available }
}

test "a recipe can be scaled up" {
  expect mix([(:water, "2/3"), (:salt, "0.5")]).scaled("6") == mix([(:water, "4"), (:salt, "3")])
}
