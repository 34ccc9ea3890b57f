test "shares are of the whole, or of what isn't left out" {
  milk = mix([(:water, "88"), (:fat, "4"), (:sugar, "8")])
  expect milk.share_of(:fat) == "4%" and milk.share_of(:salt) == "0%"
  expect milk.share_of(:fat, leaving_out: [:water]) == "1/3"
  expect milk.shares() == [(:water, "88%"), (:fat, "4%"), (:sugar, "8%")]
  expect milk.shares(leaving_out: [:water]) == [(:fat, "1/3"), (:sugar, "2/3")]
}

test "what's left out may be repeated, absent, or the component that's asked about" {
  milk = mix([(:water, "88"), (:fat, "4"), (:sugar, "8")])
  expect milk.share_of(:fat, leaving_out: [:water, :salt, :water]) == "1/3"
  expect milk.share_of(:water, leaving_out: [:water]) == "0%"
}

type Label = Int where 0 <= it < 12

test "masses and shares keep the order that components were added in" (
  listed: List<Label>,
  leaving_out: List<Label>,
) {
  mixture = Mixture<Int>.of(listed.map(label => (Int(label), Fraction(1))))
  hidden = leaving_out.map(label => Int(label))
  var order = List<Int>()
  for label in listed { order.push_unique(label) }
  expect mixture.masses().map(entry => entry.0) == order
  expect mixture.shares(hidden).map(entry => entry.0)
    == order.filter(label => not hidden.has(label))
}

test "leaving out several components keeps the rest in order" {
  soil = Mixture<Int>.of([(5, "1"), (0, "9"), (4, "3"), (1, "9"), (2, "9"), (3, "4")])
  expect soil.shares(leaving_out: [2, 0, 1]) == [(5, "1/8"), (4, "3/8"), (3, "1/2")]
}

test "there are no shares of nothing" {
  water = mix([(:water, "1")])
  expect mix([]).share_of(:salt) is none and mix([]).shares().is_empty()
  expect water.share_of(:salt, leaving_out: [:water]) is none
  expect water.shares(leaving_out: [:water]).is_empty()
}
