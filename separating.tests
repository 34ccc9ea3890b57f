test "a separation recovers each component at its own rate" {
  var milk = mix([(:water, "87"), (:fat, "4"), (:sugar, "9")])
  cream = milk.separate(Map.of_pairs([(:fat, "98%"), (:sugar, "1/27")]), others: "5%")
  expect cream == mix([(:water, "4.35"), (:fat, "3.92"), (:sugar, "1/3")])
  expect milk == mix([(:water, "82.65"), (:fat, "0.08"), (:sugar, "26/3")])
}

test "a perfect separation leaves no trace, and a rate for what's absent does nothing" {
  var brine = mix([(:water, "0.9"), (:salt, "2")])
  steam = brine.separate(Map.of_pairs([(:water, "100%"), (:fat, "1/7")]), others: "0%")
  expect steam == mix([(:water, "0.9")]) and brine == mix([(:salt, "2")])
}

test "a component that's separated entirely comes last once it's poured back" {
  before = mix([(:water, "6"), (:salt, "1"), (:sugar, "3"), (:fat, "2")])
  var pan = copy before
  recovered = pan.separate(Map.of_pairs([(:water, "100%"), (:sugar, "1/3")]), others: "0%")
  expect "{recovered}" == "water: 6, sugar: 1"
  pan.pour(recovered)
  expect "{pan}" == "salt: 1, sugar: 3, fat: 2, water: 6" and pan == before
}
