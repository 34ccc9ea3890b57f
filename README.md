# mixtures
This is a Stet package for amounts of mixed material, such as paint, feed, soil or drinks. It pours, portions, separates and dilutes them, works out how much of one mixture brings another to a target share, and plans the cheapest batch from several stocks. Masses are exact fractions of any size, so nothing is rounded until you ask to show it or to weigh it.

Add it to your project with `stet add PATH_TO_THIS_FOLDER local/mixtures`. This program works out how much cream brings some milk to 5% fat, and pours it in. In each example here, the comment after a `print` shows what it prints.

```stet
import local/mixtures { Mixture, Unreachable }

type Part = water | fat | solids  // Anything that can be a Map's key will do, such as Text.

fn main() {
  var milk = Mixture<Part>.of([(:water, "88"), (:fat, "3"), (:solids, "9")])
  var cream = Mixture<Part>.of([(:water, "12"), (:fat, "7"), (:solids, "1")])

  needed = milk.addition_for(:fat, "5%", cream).total()
  milk.pour(cream.take_mass(needed))
  Console.print("add {needed}, or about {needed.to_fixed(2)}")  // add 20/3, or about 6.67
  Console.print("{milk}")  // water: 92, fat: 16/3, solids: 28/3

  if milk.share_of(:fat, leaving_out: [:water]) is some(share) {
    Console.print("{share.to_percent(1)} of the dry mass")  // 36.4% of the dry mass
  }

  _ = milk.addition_for(:fat, "40%", cream) catch Unreachable(refusal) {
    Console.print("{refusal.reach}")  // from 5% up to, but not including, 35%
  }
}
```

demo/main.stet is a longer example, which `stet run demo/main.stet` builds and runs. Before you run a long simulation, save a mixture as JSON or plan from many stocks, read "Times and limits", which follows the guide.

## Calls
| Call | What it does |
|-|-|
| `Mixture.of(masses)`, `Mixture.new()` | Makes a mixture from `(component, mass)` pairs, or an empty one. |
| `mass_of(component)`, `masses()`, `total()`, `is_empty()` | Reads the masses. To save a mixture, save its `masses()` as bytes. |
| `share_of(component, leaving_out)`, `shares(leaving_out)` | Reads the shares, as if the components in `leaving_out` weren't there. |
| `pour(other)`, `Mixture.blend(mixtures)` | Adds one mixture to this one, or combines several into a new one. |
| `take_share(share)`, `take_mass(mass)` | Removes a portion and returns it. `take_mass` fails with `NotEnough`. |
| `scaled(factor)` | Returns the same recipe in another amount. |
| `separate(rates, others)` | Removes each component at its rate in a Map, or else at `others`, and returns what was recovered. |
| `addition_for(component, target, additive, leaving_out, supply)` | Returns the amount of `additive` that gives the target share, as a mixture to pour in. |
| `reach(component, additive, leaving_out, supply)` | Returns the range of targets that `addition_for` accepts. |
| `dilute(component, target, solvent)` | Adds a pure solvent until the component has the target share, and returns the mass added. |
| `plan_batch(mass, stocks, targets, leaving_out)` | Returns the cheapest way to make a batch that meets several targets. See below. |
| `plan_weighing(mass, stocks, targets, step, leaving_out)` | Returns that plan in masses that a scale can weigh, and the targets that they miss. See below. |

`leaving_out` and `supply` are optional. An additive counts as a recipe that you can have any amount of, unless you pass `supply: :on_hand`.

A target that can't be reached fails with `Unreachable`. Its `reach` runs from the `current` share to a `limit`, which may be higher or lower, and `includes_limit` says whether the limit itself can be reached. `reach.has(share)` says whether some addition gives exactly that share. A mixture that's empty, or all left out, has no share to adjust, and fails with `NoShare`. Any amount of the additive would give it the additive's own share, which is the refusal's `reachable`. That's none if the additive is empty or all left out too.

**A misspelled component isn't an error.** Like any component that's absent, it has a share of 0%, and so it meets any upper limit. A target of at most 1% "slat" is met by pure "salt". If your components are a variant, as in the example, the compiler catches a misspelling.

Mixtures are values, so `pour` doesn't empty its argument. To move material, pour in what you take, as the example does.

## Planning a batch
`plan_batch` finds the cheapest masses of your stocks that make a batch and meet all of its targets. This program plans 1,000 kg of feed.

```stet
import local/mixtures { Mixture, Stock, Target, UnmetTarget, plan_batch }

type Part = protein | fat | water | starch

fn main() {
  corn = Mixture<Part>.of([(:protein, "8"), (:fat, "4"), (:water, "12"), (:starch, "76")])
  soy = Mixture<Part>.of([(:protein, "48"), (:fat, "2"), (:water, "10"), (:starch, "40")])
  barley = Mixture<Part>.of([(:protein, "48"), (:fat, "8"), (:water, "48"), (:starch, "296")])

  // There's any amount of corn and soy, but only these 400 kg of barley.
  stocks = [Stock(corn, price: "0.2"), Stock(soy, price: "0.5"), Stock(barley, "0.21", :on_hand)]
  protein = Target<Part>.at_least([:protein], "16%")
  fat = Target<Part>.between([:fat], "2.5%", "5%")

  plan = plan_batch("1000", stocks, [protein, fat])
  Console.print("take {plan.masses} for {plan.cost}")  // take [440, 160, 400] for 252
  Console.print("{plan.batch}")  // protein: 160, fat: 28.8, water: 116.8, starch: 694.4

  rich = Target<Part>.exactly([:fat], "5%")
  _ = plan_batch("1000", stocks, [protein, rich]) catch UnmetTarget(refusal) {
    Console.print("fat can be {refusal.lowest} to {refusal.highest}")  // fat can be 2% to 3.6%
  }
}
```

- `Stock(mixture, price, supply)` has a price for a unit of its whole mass, which is 0 unless you give one. It's unlimited unless you pass `:on_hand`. A stock that's listed twice counts as two.
- `Target.between(components, lowest, highest)` allows both ends, and there are also `exactly`, `at_least` and `at_most`. The components' masses count together, and one that's named twice counts once. Targets may overlap or repeat, and there may be none.
- The components in `leaving_out` count neither in the batch's mass nor in any share, so `leaving_out: [:water]` plans on dry matter. They still come along with the stocks, and are paid for. A stock that's empty or wholly left out is never used.

The `Plan` has the whole `masses` to take, one for each stock in your order, the finished `batch` and its `cost`. Planning changes no stock. Among equally cheap plans, it takes as much as it can of the first stock, then of the second, and so on. So without prices, the list is an order of preference.

It fails with the first of these that applies:

| Refusal | Why | What it has |
|-|-|-|
| `NoMass` | The batch's mass is 0. | |
| `NotEnoughStock` | The stocks can't make up the mass. | The mass that's `wanted` and the mass that's `available`, without the left-out components. |
| `UnmetTarget` | A target can't be met together with those before it. That includes one whose lowest share is above its highest. | The first such target's `index`, which counts from 0, though the message counts from 1. The `lowest` and `highest` share that it can have while the earlier ones are met, both of which can be reached. |

## A weighing list
A plan's masses are exact, so a scale often can't weigh them. `plan_weighing` rounds them to the scale's step, and tells you which targets the batch then misses.

```stet
import local/mixtures { Mixture, Stock, Target, plan_weighing }

type Part = protein | fat | water | starch

fn main() {
  corn = Mixture<Part>.of([(:protein, "8"), (:fat, "4"), (:water, "12"), (:starch, "76")])
  soy = Mixture<Part>.of([(:protein, "48"), (:fat, "2"), (:water, "10"), (:starch, "40")])
  oil = Mixture<Part>.of([(:fat, "100")])
  stocks = [Stock(corn, price: "0.2"), Stock(soy, price: "0.5"), Stock(oil, price: "1")]
  targets = [Target<Part>.exactly([:protein], "16%"), Target<Part>.exactly([:fat], "5%")]

  // The exact plan takes 187000/239 of corn, but the scale reads in steps of 0.1.
  list = plan_weighing("1000", stocks, targets, step: "0.1")
  Console.print("weigh {list.masses} for {list.cost}")  // weigh [782.4, 202.9, 14.6] for 272.53
  Console.print("{list.batch.total()} in all")  // 999.9 in all

  for miss in list.missed {
    real = if miss.share is some(share) { share.to_percent(3) } else { "nothing" }
    Console.print("target number {miss.index + 1} gets {real}")  // target number 2 gets 4.996%
  }
}
```

`plan_weighing` starts from the plan that `plan_batch` gives. `step` is one mass for all the stocks, and needn't be a power of ten, so 25 means whole sacks. The `WeighingList` has:

- `masses`, with the plan's whole mass for each stock, rounded to the nearest whole number of steps. A half goes up, and a small mass may become 0. But a mass goes down if going up would take more than is on hand, so a plan to empty a bin of 390 takes 375 in steps of 25.
- The `batch` that those masses make, and their `cost`, both exact.
- `missed`, with a `MissedTarget` for each target that this batch misses, in order. That has the target's `index`, which counts from 0, and the `share` that it really has of the weighed batch, without the left-out components. If every mass becomes 0, the batch is empty, and misses every target with a `share` of none.

Each stock is rounded by itself, and no other makes up the difference. So the batch may be off your mass and your targets, and it isn't refused for that: look at `missed` and the batch's `total()`.

A step of 0 fails with `NoStep`, before anything else. Otherwise it fails just as `plan_batch` does.

## Numbers
A `Mass` is a `Fraction`, which is 0 or more, in any unit that you keep to. A `Share` runs from 0 to 1.

| | Mass | Share |
|-|-|-|
| A literal, which is checked when you build | `"12.5"`, `"1/3"` | `"12.5%"`, `"0.125"`, `"1/8"` |
| From input, or none if it isn't one | `Fraction.read(text)` | `Share.read(text)` |
| From Ints, with a panic if they're out of range | `Fraction(5)`, `Fraction(1, 3)` | `Share(1, 8)` |
| From other numbers | `Fraction.from_big(numerator, denominator)` takes `big`'s Nats, and is none if the denominator is 0. | `Share.from_fraction(number)` is none if the number is over 1. |
| Rounded, for showing | `to_fixed(places)`, `to_float()` | `to_percent(places)` |

Both print exactly, and have `==` and `compare`. A Fraction has `add`, `checked_sub`, `mul` and `checked_div`, and a share's `fraction` is one. `share.complement()` is the rest of the whole, so that of 12.5% is 87.5%. `fraction.finite_decimal()` returns all of a number's decimal digits, however many there are, or none if they never end, as for 1/3.

## Times and limits
### Numbers get longer
Exact numbers get longer as calls build on each other. While they're short, each call on a mixture of 200,000 components takes about 0.2 s at most, and so do 1,000 rounds of pouring and separating (test/large.stet). But `take_mass` and targets divide by a mixture's own masses, which can double the numbers' length each time. A loop that fed, separated and then weighed from one tank took 5 ms for its 10th round, and 10 s for its 16th. For a long simulation, use `take_share`, or start again from rounded masses now and then, as shown below.

### Long numbers don't load from text
`read` takes at most 5,000 digits in a row, and so do JSON and other text formats. So a number reads back from text if its numerator and denominator are no longer than that. A longer one is written without complaint, and then refused when you load it.

**An ordinary tank gets there in ten rounds.** The JSON of the tank below loads after its ninth round, but not after its tenth. Drawing off a share is much gentler, and takes about 2,500 draws of 1%. To save masses of any length exactly, use `bytes.encode`, or load their text with `read_saved`. Neither has a limit.

### Starting again from rounded masses
Round each mass with `to_fixed`, read it back, and make a new mixture of those.

```stet
import json
import local/mixtures { Fraction, Mass, Mixture }

fn rounded(mixture: Mixture<Text>, places: Size) -> Mixture<Text> {
  var masses = List<(Text, Mass)>()
  for (component, mass) in mixture.masses() {
    masses.push((component, Fraction.read(mass.to_fixed(places)) else panic("it's too long")))
  }

  Mixture.of(masses)
}

fn loads_from_json(mixture: Mixture<Text>) -> Bool {
  json.try_decode<List<(Text, Mass)>>(json.encode(mixture.masses())) is not none
}

fn main() {
  milk = Mixture<Text>.of([("water", "87.3"), ("fat", "3.9"), ("solids", "8.8")])
  var tank = milk.scaled("10")
  for _ in 0..10 {
    tank.pour(milk)
    _ = tank.separate(Map.of_pairs([("water", "2%")]), others: "0%")
    _ = tank.take_mass("95")
  }

  Console.print("it loads: {loads_from_json(tank)}")  // it loads: false
  tank = rounded(tank, 3)
  Console.print("{tank}")  // water: 745.96, fat: 38.1, solids: 85.97
  Console.print("{tank.total()} in all")  // 870.03 in all
  Console.print("it loads: {loads_from_json(tank)}")  // it loads: true
}
```

**This changes the masses slightly.** With three places, each one moves by up to 0.0005, and one that's smaller than that disappears. So the total and the shares change a little too, and nothing is conserved exactly across the rounding.

### Many denominators
A mixture keeps its masses over one denominator, so many different denominators make them all long. With masses of 1/1 to 1/16,000, `shares` took 10 s. Decimal masses don't have this cost. A `pour` that brings a new denominator visits every component, so `blend` is faster than a loop of them. Pouring a portion back restores the mixture's shortest numbers, so 100,000 lots blend in about 0.3 s whether or not each was sampled (test/lots.stet). A pour of under half of a mixture's components may leave it a denominator that no mass needs, but that isn't passed on to what it's poured into.

### Planning
With 40 stocks, 20 targets and decimal figures of up to four digits, a plan or a refusal takes at most 2 s. The slowest in test/mill.stet takes under 1 s. That also goes for a mill that takes each of 30 plans from its bins. In test/orders.stet each takes about 0.2 s at most, and with very uneven figures and half of the bins empty, a refusal takes about 1 s (slow/uneven_orders.stet). What's left in the bins gets longer with each plan, so the times keep growing after that. At a mill's size, a weighing list takes about as long as its plan.

Masses that are quotients take much longer, and **the time grows with the number of components** in a stock, even those that no target names. If each mass has its own four-digit denominator, then for 40 stocks and 20 targets, allow:

| Components in each stock | A plan | A refusal |
|-|-|-|
| 25 | 4 s | 15 s |
| 50 | 8 s | 30 s |
| 100 | 15 s | 60 s |
| 200 | 25 s | 100 s |

Those are about twice the slowest that were measured on a busy machine. The refusal in test/quotients.stet has 100 components, and takes about 10 s. To avoid this cost, enter the masses as decimals.

Memory grows with the square of the number of stocks, and time can grow with its cube. Emptying 300 bins took 0.2 s, and 1,000 took 10 s.

## If your release fails
`stet release` proves some of this package's claims again for your component type, even if your program has no claims of its own. Its search goes differently for each type, so it may still fail for one that hasn't been tried. It then says that a claim in deps/local.mixtures isn't proved, and names a call such as `plan_batch<YourType>`. That doesn't mean that your answers are wrong, since the package only ever copies, hashes, compares and prints a component.

If that happens, use Int or Text as the component type: number or name your components, and keep your own List or Map from those to your values. Please also report the type and the claim's line, so that the type can be added to proved.stet.

## What's proved
The compiler proves each of these for every input, within the bounds that "Where the proofs stop" gives.

Mixtures:
- Pouring and blending add each component's mass exactly. A portion or a separation, and what it leaves, add up to what was there. A mixture's total is the sum of its components, and no mass is negative.
- A portion has the share or the mass that was asked for, and the proportions of its mixture. A separation recovers each component at its rate.
- `take_mass` fails exactly when there's too little, and then reports the mass that was wanted and the mass that there is. A failed `take_mass` or `dilute` changes nothing.

Additions and diluting:
- Pouring in a suggested addition, or diluting, gives exactly the target. An addition is a multiple of the additive, and with `:on_hand` is no more than there is. Diluting adds only the solvent, in the mass that it returns. If the target is met already, both add nothing.
- `addition_for` and `dilute` fail with `NoShare` exactly when there's no share to adjust. Its `reachable` is the share that adding some would give, if there is one.
- Otherwise they refuse a target exactly when no amount that the supply allows gives it, and the refusal names that target.
- The range in that refusal, or from `reach`, starts at the mixture's own share and has exactly the shares that can be reached. `includes_limit` is true just when its limit can be.

Plans and weighing lists:
- A plan's batch is exactly what its masses of the stocks make. It has the mass that was asked for and meets every target, and the cost is the sum of those masses times their prices. The plan takes no more than is on hand, and nothing from a stock that's empty or wholly left out.
- No other way to meet the request costs less. If another costs the same, the plan takes more of the earliest stock on which the two differ.
- A plan is refused exactly when its mass is 0 or the stocks can't meet the request, and with the first refusal that applies. `NotEnoughStock` has the mass wanted and all that there is.
- `UnmetTarget` names the first target that can't be met with those before it. Its range has the lowest and the highest share that this target can have while those are met.
- Each mass on a weighing list is a whole number of steps, and less than one step from the plan's. It's the nearest, with a half going up, or one step less if the nearest is more than is on hand. The list takes no more than is on hand, and nothing from a stock that's empty or wholly left out. Its masses make exactly its batch, at exactly its cost.
- A weighing list reports just the targets that its batch misses, in order, each with its exact share. The batch is empty, and misses every target with no share, exactly when every mass is 0.
- A weighing list fails with `NoStep` exactly when the step is 0. Otherwise it's refused exactly when the plan is, and with the same refusal.

Reading a mixture, and numbers:
- `masses` lists each component that's present once, with its exact mass. `shares` lists the same ones in the same order, apart from those that are left out, each with its exact share.
- Two mixtures are `==` exactly when each component has the same mass in both. Fractions and shares are always in lowest terms, and are `==` exactly when their values are equal.
- `Mixture.of`, `mass_of`, `total`, `share_of` and the arithmetic on fractions are exact.
- No public call panics, apart from `Fraction(…)` or `Share(…)` on Ints that are out of range. That includes reading any text as a number, and printing.

### Where the proofs stop
- They rely on the claims of `big` and of Stet's standard library.
- They don't cover running out of memory or time, or of stack in `big`, which multiplies and divides long numbers by halving them recursively.
- "No more than is on hand" is proved for each `:on_hand` stock in your list by itself. If you list one bin twice, a plan or a weighing list may take all of it twice.
- A call is proved only for the component types that this folder makes it with. Each call in the table of calls is proved for Int, Text, Bool, Fraction, Share, two variants and a record. To rely on a claim for your type, put a claim on your function that makes the call, as test/imported.sh does. The prover then searches again for that type, and isn't certain to succeed. See "If your release fails".

### What's only tested
These things are checked by tests, and aren't proved:
- Planning ends, for a plan or a weighing list. The proofs say that whatever it returns is right. simplex.stet explains why repeats and ties can't make it go around in circles.
- The order of `masses` is the order in which the components were added.
- Text is read as the right number, which includes literals such as `"12.5"` and `"5%"`. The proofs start from the number that was read.
- Numbers, mixtures, ranges and refusals print as they should, and `to_fixed`, `to_percent`, `to_float` and `finite_decimal` give the right digits. That includes that a share above 0 is never shown as roughly zero.
- A number reads back from its text or its bytes.
- The calls are fast enough, on fresh stocks and on bins that up to 30 plans have been taken from.
- The numbers don't grow when a portion or a separation is poured back, and a lot passes on no denominator that its masses don't need.
- A program that imports the package still proves, and can be released. test/examples.sh tries the examples above and the demo, and compares what each example prints with its comments. test/imported.sh also releases a program whose components are fractions.

user_tests/model.tests compares the package with a plain model, on generated steps and on every small pair of mixtures. user_tests/planning_model.tests compares plans, weighing lists and refusals with a search of every corner.
