test "Pearson's square: 1000 of 3% milk takes 200/3 of 35% cream to reach 5%" {
  var milk = mix([(:water, "970"), (:fat, "30")])
  cream = mix([(:water, "6.5"), (:fat, "3.5")])
  addition = milk.addition_for(:fat, "5%", cream)
  expect addition.total() == "200/3" and addition.shares() == cream.shares()
  milk.pour(addition)
  expect milk.share_of(:fat) == "5%"
  expect milk.addition_for(:fat, "5%", cream).is_empty()
}

test "a target can be a share of the dry mass" {
  var dough = mix([(:water, "50"), (:fat, "9"), (:sugar, "1")])
  addition = dough.addition_for(:sugar, "25%", mix([(:water, "3"), (:sugar, "1")]), [:water])
  expect addition == mix([(:water, "6"), (:sugar, "2")])
  dough.pour(addition)
  expect dough.share_of(:sugar, leaving_out: [:water]) == "25%"
}

test "an unreachable target is refused with the range that can be reached" {
  tea = mix([(:water, "9"), (:sugar, "1")])
  syrup = mix([(:water, "5"), (:sugar, "5")])
  wanted: Share = each("5%", "50%", "60%")
  range = Reach { current: "10%", limit: "50%", includes_limit: false }
  expect tea.reach(:sugar, syrup) == range
  _ = tea.addition_for(:sugar, wanted, syrup) catch Unreachable(refusal) {
    expect refusal == Unreachable { target: wanted, reach: range }
    expect "{refusal}"
      == "can't reach {wanted}: the share can be from 10% up to, but not including, 50%"
    return
  }

  expect false
}

test "an addition can be limited to what's on hand" {
  tea = mix([(:water, "9"), (:sugar, "1")])
  syrup = mix([(:water, "5"), (:sugar, "5")])
  expect tea.addition_for(:sugar, "30%", syrup, supply: :on_hand) == syrup
  expect tea.addition_for(:sugar, "40%", syrup) == syrup.scaled("3")
  expect tea.addition_for(:sugar, "40%", syrup, supply: :on_hand) fails Unreachable { .. }
  expect tea.reach(:sugar, syrup, supply: :on_hand)
    == Reach { current: "10%", limit: "30%", includes_limit: true }
}

test "a mixture with nothing in view has no share to adjust" {
  syrup = mix([(:water, "5"), (:sugar, "5")])
  expect mix([]).addition_for(:sugar, "50%", syrup) fails NoShare(refusal)
    and refusal.reachable == "50%"
  expect mix([(:water, "1")]).addition_for(:sugar, "50%", syrup, [:water]) fails NoShare(refusal)
    and refusal.reachable == "100%"
  expect mix([]).reach(:sugar, syrup) is none
}

test "a mixture with nothing in view is told the one share that it can reach" {
  syrup = mix([(:water, "5"), (:sugar, "5")])
  refusal = "{mix([]).addition_for(:sugar, "30%", syrup)}" catch problem { "{problem}" }
  expect refusal == "there's nothing in the mixture to have a share of, so any addition gives 50%"
}

test "no share can be reached if the additive has nothing in view either" {
  water = mix([(:water, "1")])
  expect water.addition_for(:sugar, "0%", water, [:water]) fails NoShare(refusal)
    and "{refusal}" == "there's nothing in the mixture or the additive to have a share of"
}

test "diluting adds just the solvent, and says how much" {
  var brine = mix([(:water, "7"), (:salt, "2"), (:sugar, "1")])
  expect brine.dilute(:salt, "3%", solvent: :water) == "170/3"
  expect brine == mix([(:water, "191/3"), (:salt, "2"), (:sugar, "1")])
  expect brine.dilute(:salt, "3%", solvent: :water) == "0"
}

test "diluting can't strengthen a mixture, or remove every trace" {
  var brine = mix([(:water, "8"), (:salt, "2")])
  target: Share = each("21%", "100%", "0%")
  reach = Reach { current: "20%", limit: "0%", includes_limit: false }
  expect brine.dilute(:salt, target, solvent: :water) fails Unreachable(refusal)
    and refusal == Unreachable { target, reach }
  expect brine == mix([(:water, "8"), (:salt, "2")])
}

test "adding the component itself can't weaken a mixture, or make it pure" {
  var brine = mix([(:water, "8"), (:salt, "2")])
  target: Share = each("19%", "100%")
  reach = Reach { current: "20%", limit: "100%", includes_limit: false }
  expect brine.dilute(:salt, target, solvent: :salt) fails Unreachable(refusal)
    and refusal == Unreachable { target, reach }
}

test "diluting can't bring in a component that's absent, or start from nothing" {
  var water = mix([(:water, "8")]), nothing = mix([])
  reach = Reach { current: "0%", limit: "0%", includes_limit: true }
  expect water.dilute(:salt, "1%", solvent: :water) fails Unreachable(refusal)
    and refusal == Unreachable { target: "1%", reach }
  expect nothing.dilute(:salt, "0%", solvent: :water) fails NoShare(refusal)
    and refusal.reachable == "0%"
}

test "the solvent's own share can be the target" {
  var soil = mix([(:salt, "9")])
  expect soil.dilute(:water, "25%", solvent: :water) == "3"
}
