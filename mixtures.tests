import bytes
import json

type Part = water | sugar | salt | fat

fn mix(masses: [(Part, Mass)]) -> Mixture<Part> { Mixture.of(masses) }

test "a mixture has the masses that it was given" {
  syrup = mix([(:water, "1/3"), (:sugar, "0.5")])
  expect syrup.mass_of(:water) == "1/3" and syrup.mass_of(:salt).is_zero()
  expect syrup.total() == "5/6" and not syrup.is_empty()
  expect "{syrup}" == "water: 1/3, sugar: 0.5"
}

test "a component that's listed twice is added up" {
  expect mix([(:salt, "0.5"), (:water, "2"), (:salt, "0.5")]) == mix([(:water, "2"), (:salt, "1")])
}

test "a component with no mass isn't there" {
  nothing = mix([(:salt, "0")])
  expect nothing == Mixture.new() and nothing.is_empty() and nothing.masses().is_empty()
  expect "{nothing}" == "nothing"
}

test "any key can be a component" {
  expect Mixture<Text>.of([("clay", "3"), ("sand", "4")]).mass_of("sand") == "4"
  expect Mixture<(Int, Bool)>.of([((7, true), "3")]).mass_of((7, false)) == "0"
}

test "pouring adds each component's mass" {
  var glass = mix([(:water, "1/3"), (:sugar, "0.1")])
  glass.pour(mix([(:salt, "1/7"), (:water, "2/3")]))
  expect glass == mix([(:water, "1"), (:sugar, "0.1"), (:salt, "1/7")])
  expect glass.masses().map(entry => entry.0) == [:water, :sugar, :salt]
}

test "a mixture can be poured into itself, and nothing can be poured" {
  var glass = mix([(:water, "0.5")])
  glass.pour(glass)
  glass.pour(Mixture.new())
  expect glass == mix([(:water, "1")])
}

test "a blend doesn't depend on the order of pouring" {
  a = mix([(:water, "1/3")])
  b = mix([(:fat, "0.25"), (:water, "1/6")])
  c = mix([(:fat, "0.75")])
  expect Mixture.blend([a, b, c]) == mix([(:water, "0.5"), (:fat, "1")])
  expect Mixture.blend([c, b, a]) == Mixture.blend([a, b, c])
  expect Mixture<Part>.blend([]).is_empty()
}

test "a portion takes the same share of every component" {
  var jug = mix([(:water, "9"), (:sugar, "1")])
  glass = jug.take_share("1/3")
  expect glass == mix([(:water, "3"), (:sugar, "1/3")])
  expect jug == mix([(:water, "6"), (:sugar, "2/3")])
  jug.pour(glass)
  expect jug == mix([(:water, "9"), (:sugar, "1")])
}

test "a portion can be none of a mixture, or all of it" {
  full = mix([(:water, "0.9"), (:sugar, "0.1")])
  var jug = copy full
  expect jug.take_share("0%") == Mixture.new() and jug.take_mass("0") == Mixture.new()
  expect jug == full
  expect jug.take_mass("1") == full and jug == Mixture.new()
  expect jug.take_mass("0") == Mixture.new() and jug.take_share("50%") == Mixture.new()
  expect jug.take_mass("0.1") fails NotEnough { .. }
}

test "a portion can be weighed out, but not overdrawn" {
  var jug = mix([(:water, "9"), (:sugar, "1")])
  expect jug.take_mass("2.5") == mix([(:water, "2.25"), (:sugar, "0.25")])
  refusal = "{jug.take_mass("7.5000001")}" catch problem { "{problem}" }
  expect refusal == "can't take 7.5000001 from a mixture of 7.5"
  expect jug.total() == "7.5"
}

test "an overdraft is refused with what was wanted and what there is" {
  available: Mass = each("0", "1/3", "7.5")
  var jug = mix([(:water, available)])
  expect jug.take_mass("8") fails NotEnough(refusal)
    and refusal == NotEnough { wanted: "8", available }
}

test "a recipe can be scaled up" {
  expect mix([(:water, "2/3"), (:salt, "0.5")]).scaled("6") == mix([(:water, "4"), (:salt, "3")])
}

test "a separation recovers each component at its own rate" {
  var milk = mix([(:water, "87"), (:fat, "4"), (:sugar, "9")])
  cream = milk.separate(Map.of_pairs([(:fat, "98%"), (:sugar, "1/27")]), others: "5%")
  expect cream == mix([(:water, "4.35"), (:fat, "3.92"), (:sugar, "1/3")])
  expect milk == mix([(:water, "82.65"), (:fat, "0.08"), (:sugar, "26/3")])
}

test "a perfect separation leaves no trace, and a rate for what's absent does nothing" {
  var brine = mix([(:water, "0.9"), (:salt, "2")])
  steam = brine.separate(Map.of_pairs([(:water, "100%"), (:fat, "1/7")]), others: "0%")
  expect steam == mix([(:water, "0.9")]) and brine == mix([(:salt, "2")])
}

test "shares are of the whole, or of what isn't left out" {
  milk = mix([(:water, "88"), (:fat, "4"), (:sugar, "8")])
  expect milk.share_of(:fat) == "4%" and milk.share_of(:salt) == "0%"
  expect milk.share_of(:fat, leaving_out: [:water]) == "1/3"
  expect milk.shares() == [(:water, "88%"), (:fat, "4%"), (:sugar, "8%")]
  expect milk.shares(leaving_out: [:water]) == [(:fat, "1/3"), (:sugar, "2/3")]
}

test "what's left out may be repeated, absent, or the component that's asked about" {
  milk = mix([(:water, "88"), (:fat, "4"), (:sugar, "8")])
  expect milk.share_of(:fat, leaving_out: [:water, :salt, :water]) == "1/3"
  expect milk.share_of(:water, leaving_out: [:water]) == "0%"
}

type Label = Int where 0 <= it < 12

test "masses and shares keep the order that components were added in" (
  listed: List<Label>,
  leaving_out: List<Label>,
) {
  mixture = Mixture<Int>.of(listed.map(label => (Int(label), Fraction(1))))
  hidden = leaving_out.map(label => Int(label))
  var order = List<Int>()
  for label in listed { order.push_unique(label) }
  expect mixture.masses().map(entry => entry.0) == order
  expect mixture.shares(hidden).map(entry => entry.0)
    == order.filter(label => not hidden.has(label))
}

test "leaving out several components keeps the rest in order" {
  soil = Mixture<Int>.of([(5, "1"), (0, "9"), (4, "3"), (1, "9"), (2, "9"), (3, "4")])
  expect soil.shares(leaving_out: [2, 0, 1]) == [(5, "1/8"), (4, "3/8"), (3, "1/2")]
}

test "there are no shares of nothing" {
  water = mix([(:water, "1")])
  expect mix([]).share_of(:salt) is none and mix([]).shares().is_empty()
  expect water.share_of(:salt, leaving_out: [:water]) is none
  expect water.shares(leaving_out: [:water]).is_empty()
}

test "Pearson's square: 1000 of 3% milk takes 200/3 of 35% cream to reach 5%" {
  var milk = mix([(:water, "970"), (:fat, "30")])
  cream = mix([(:water, "6.5"), (:fat, "3.5")])
  addition = milk.addition_for(:fat, "5%", cream)
  expect addition.total() == "200/3" and addition.shares() == cream.shares()
  milk.pour(addition)
  expect milk.share_of(:fat) == "5%"
  expect milk.addition_for(:fat, "5%", cream).is_empty()
}

test "a target can be a share of the dry mass" {
  var dough = mix([(:water, "50"), (:fat, "9"), (:sugar, "1")])
  addition = dough.addition_for(:sugar, "25%", mix([(:water, "3"), (:sugar, "1")]), [:water])
  expect addition == mix([(:water, "6"), (:sugar, "2")])
  dough.pour(addition)
  expect dough.share_of(:sugar, leaving_out: [:water]) == "25%"
}

test "an unreachable target is refused with the range that can be reached" {
  tea = mix([(:water, "9"), (:sugar, "1")])
  syrup = mix([(:water, "5"), (:sugar, "5")])
  wanted: Share = each("5%", "50%", "60%")
  range = Reach { current: "10%", limit: "50%", includes_limit: false }
  expect tea.reach(:sugar, syrup) == range
  _ = tea.addition_for(:sugar, wanted, syrup) catch Unreachable(refusal) {
    expect refusal == Unreachable { target: wanted, reach: range }
    expect "{refusal}"
      == "can't reach {wanted}: the share can be from 10% up to, but not including, 50%"
    return
  }

  expect false
}

test "an addition can be limited to what's on hand" {
  tea = mix([(:water, "9"), (:sugar, "1")])
  syrup = mix([(:water, "5"), (:sugar, "5")])
  expect tea.addition_for(:sugar, "30%", syrup, supply: :on_hand) == syrup
  expect tea.addition_for(:sugar, "40%", syrup) == syrup.scaled("3")
  expect tea.addition_for(:sugar, "40%", syrup, supply: :on_hand) fails Unreachable { .. }
  expect tea.reach(:sugar, syrup, supply: :on_hand)
    == Reach { current: "10%", limit: "30%", includes_limit: true }
}

test "a mixture with nothing in view has no share to adjust" {
  syrup = mix([(:water, "5"), (:sugar, "5")])
  expect mix([]).addition_for(:sugar, "50%", syrup) fails NoShare(refusal)
    and refusal.reachable == "50%"
  expect mix([(:water, "1")]).addition_for(:sugar, "50%", syrup, [:water]) fails NoShare(refusal)
    and refusal.reachable == "100%"
  expect mix([]).reach(:sugar, syrup) is none
}

test "a mixture with nothing in view is told the one share that it can reach" {
  syrup = mix([(:water, "5"), (:sugar, "5")])
  refusal = "{mix([]).addition_for(:sugar, "30%", syrup)}" catch problem { "{problem}" }
  expect refusal == "there's nothing in the mixture to have a share of, so any addition gives 50%"
}

test "no share can be reached if the additive has nothing in view either" {
  water = mix([(:water, "1")])
  expect water.addition_for(:sugar, "0%", water, [:water]) fails NoShare(refusal)
    and "{refusal}" == "there's nothing in the mixture or the additive to have a share of"
}

test "diluting adds just the solvent, and says how much" {
  var brine = mix([(:water, "7"), (:salt, "2"), (:sugar, "1")])
  expect brine.dilute(:salt, "3%", solvent: :water) == "170/3"
  expect brine == mix([(:water, "191/3"), (:salt, "2"), (:sugar, "1")])
  expect brine.dilute(:salt, "3%", solvent: :water) == "0"
}

test "diluting can't strengthen a mixture, or remove every trace" {
  var brine = mix([(:water, "8"), (:salt, "2")])
  target: Share = each("21%", "100%", "0%")
  reach = Reach { current: "20%", limit: "0%", includes_limit: false }
  expect brine.dilute(:salt, target, solvent: :water) fails Unreachable(refusal)
    and refusal == Unreachable { target, reach }
  expect brine == mix([(:water, "8"), (:salt, "2")])
}

test "adding the component itself can't weaken a mixture, or make it pure" {
  var brine = mix([(:water, "8"), (:salt, "2")])
  target: Share = each("19%", "100%")
  reach = Reach { current: "20%", limit: "100%", includes_limit: false }
  expect brine.dilute(:salt, target, solvent: :salt) fails Unreachable(refusal)
    and refusal == Unreachable { target, reach }
}

test "diluting can't bring in a component that's absent, or start from nothing" {
  var water = mix([(:water, "8")]), nothing = mix([])
  reach = Reach { current: "0%", limit: "0%", includes_limit: true }
  expect water.dilute(:salt, "1%", solvent: :water) fails Unreachable(refusal)
    and refusal == Unreachable { target: "1%", reach }
  expect nothing.dilute(:salt, "0%", solvent: :water) fails NoShare(refusal)
    and refusal.reachable == "0%"
}

test "the solvent's own share can be the target" {
  var soil = mix([(:salt, "9")])
  expect soil.dilute(:water, "25%", solvent: :water) == "3"
}

test "mixtures are equal when their masses are, however they were made" {
  halves = Mixture.blend([mix([(:water, "0.5")]), mix([(:water, "0.5")])])
  expect halves == mix([(:water, "1")])
  other =
    each(mix([]), mix([(:water, "2")]), mix([(:salt, "1")]), mix([(:water, "1"), (:salt, "1")]))
  expect halves != other and other != halves
}

test "taking a portion and pouring it back doesn't make the numbers grow" {
  var jug = mix([(:water, "9"), (:sugar, "1")])
  for _ in 0..100 { jug.pour(jug.take_share("1/7")) }
  expect jug == mix([(:water, "9"), (:sugar, "1")]) and jug.scale.to_u64() == 1
}

test "separating and pouring back doesn't make the numbers grow" {
  var jug = mix([(:water, "9"), (:sugar, "1")])
  for _ in 0..100 {
    jug.pour(jug.separate(Map.of_pairs([(:sugar, "1/3")]), others: "1/7"))
  }

  expect jug == mix([(:water, "9"), (:sugar, "1")]) and jug.scale.to_u64() == 1
}

test "a tank that was drawn from 1,700 times can be saved as JSON" {
  var tank = Mixture<Text>.of([("water", "9"), ("sugar", "1")])
  for _ in 0..1700 { _ = tank.take_share("12.5%") }
  saved = json.encode(tank.masses())
  expect Mixture.of(json.decode<List<(Text, Mass)>>(saved)) == tank
}

test "masses of any length can be saved as bytes" {
  var tank = Mixture<Text>.of([("water", "9"), ("sugar", "1")])
  for _ in 0..60 {
    _ = tank.take_share(Share.read("1/" + "7".repeat(100)) else panic("it's a share"))
  }

  expect Fraction.read("{tank.total()}") is none
  saved = bytes.try_decode<List<(Text, Mass)>>(bytes.encode(tank.masses()))
  expect saved is some(masses) and Mixture.of(masses) == tank
}

// Ways to come by more or less of the same material.
type Handling = draw(Share) | scale(u32, u32) | sample(Share) | top_up(u32, u32)

fn Mixture.handle(edit self, handling: Handling) {
  match handling {
    :draw(part) => _ = @take_share(part)
    :scale(top, bottom) => self = @scaled(Fraction(top, Int(bottom) + 1))
    :sample(part) => @pour(@take_share(part))
    :top_up(top, bottom) => @pour(@scaled(Fraction(top, Int(bottom) + 1)))
  }
}

// The search's time goes by the length of these numbers.
test "a plan's search gets the same numbers from any amount of a stock, however it was come by" (
  masses: List<(Part, u16)>,
  history: List<Handling>,
  components: List<Part>,
  leaving_out: List<Part>,
) {
  fresh = mix(masses.map(((part, grams)) => (part, Fraction(grams, 1000))))
  targets = [Target<Part>.exactly(components, "10%")]
  expected = problem_for("1", [Stock(fresh)], targets, leaving_out)
  var bin = copy fresh
  for handling in history {
    bin.handle(handling)
    if bin.is_empty() { return }
    expect problem_for("1", [Stock(bin)], targets, leaving_out) == expected
  }
}

// Returns the smallest scale that a mixture's masses need.
fn Mixture.least_scale(self) -> Nat { Mixture.of(@masses()).scale }

// Every call's time goes by the length of a mixture's scale and counts.
test "portions that are poured back leave a mixture's numbers as they were" (
  masses: List<(Part, u16)>,
  shares: List<Share>,
) {
  fresh = mix(masses.map(((part, grams)) => (part, Fraction(grams, 1000))))
  var jug = copy fresh, portions = List<Mixture<Part>>()
  for part in shares { portions.push(jug.take_share(part)) }

  // What's left may be poured into a portion, too.
  portions.insert(each(0, portions.size), jug)
  var poured = copy portions[0]
  for portion in portions[1..] { poured.pour(portion) }
  back = each(poured, Mixture.blend(portions))
  expect back == fresh and back.scale == fresh.scale
}

// Something is taken out and put back, or a mass of 1 is brought in by two pours.
type Detour = sample(Share) | separate(Part, Share) | two_pours(Part, Share)

test "a lot brings no denominator that its masses don't have, whatever it's been through" (
  lots: List<(List<(Part, u16)>, List<Detour>)>,
) {
  var handled = List<Mixture<Part>>(), needed = Nat.from_u64(1)
  for (masses, detours) in lots {
    var lot = mix(masses.map(((part, grams)) => (part, Fraction(grams, 1000))))
    for detour in detours {
      match detour {
        :sample(size) => lot.pour(lot.take_share(size))
        :separate(part, rate) => lot.pour(lot.separate(Map.of_pairs([(part, rate)]), others: "0%"))
        :two_pours(part, first) => {
          for size in [first, first.complement()] { lot.pour(mix([(part, size.fraction)])) }
        }
      }
    }

    needed = common_multiple(needed, lot.least_scale())
    handled.push(lot)
  }

  var silo = mix([])
  for lot in handled { silo.pour(lot) }
  expect needed.div_rem(each(silo, Mixture.blend(handled)).scale)?.remainder == Nat.zero()
}

test "each refusal shows how much there can be of a trace component" {
  meal = Mixture<Text>.of([("selenium", "1"), ("meal", "2999999")])
  premix = Mixture<Text>.of([("selenium", "1"), ("meal", "29999")])
  (low, high) = ("1/3000000 (about 0.000033%)", "1/30000 (about 0.0033%)")
  dosing = "{meal.addition_for("selenium", "1%", premix)}" catch problem { "{problem}" }
  expect dosing == "can't reach 1%: the share can be from {low} up to, but not including, {high}"

  targets = [Target<Text>.exactly(["selenium"], "1%")]
  planning = "{plan_batch("1", [Stock(meal), Stock(premix)], targets).cost}" catch problem {
    "{problem}"
  }

  expect planning == "can't meet target number 1: its share can be from {low} up to {high}"

  starting = "{Mixture<Text>.new().addition_for("selenium", "1%", premix)}" catch problem {
    "{problem}"
  }

  expect starting.ends_with("any addition gives {high}")
  expect Share(1, 3_000_000).to_percent(2) == "0.00%"
}
