# Reviews

## 2027-01-07, of d7cf1ba
I found no wrong answer and no panic, and two bugs in speed.

### What I tried
All of it ran in optimized programs that import the package. Answers were compared with a separate model in Python's fractions.
- 6,000 small plans and weighing lists, against a search of every corner. They had tied prices, repeated components, empty and wholly left-out stocks, crossed targets, odd names, and masses and steps of 0. Masses, costs, the batch's order, missed targets, the kind of refusal and `UnmetTarget`'s range all agreed.
- 10,000 additions, with and without `:on_hand` and `leaving_out`. Each addition, and whether it was refused, agreed.
- 20,000 numbers of up to 3,000 bits, printed, rounded, made into floats, and read back from text, JSON and bytes. Also malformed text, runs of 5,000 digits and both ends of F64's range. All were right.
- Mills of 40 stocks and 20 targets, with grouped targets, no prices, very different magnitudes or 1,000 components. With decimal figures, none took much over 0.5 s.
- The same mills with quotients for masses, and with each plan taken out of the bins before the next. These gave the bugs below.

### Bug 1: planning takes over a minute once earlier plans have been taken from the bins
**Input.** A mill plans an order, takes the planned masses from its bins, and plans the next. It has 40 bins and 20 targets, and no figure that it enters has over four digits.

```stet
import random
import local/mixtures { Fraction, Mass, Mixture, Share, Stock, Target, plan_batch }

fn main() {
  var rng = random.new(1), bins = List<Stock<Int>>()
  for _ in 0..40 {
    masses: List<(Int, Mass)> = List.filled_by(25, c => (c, Fraction(1 + rng.below(9999))))
    bins.push(Stock(Mixture.of(masses), Fraction(1 + rng.below(9999), 1000), :on_hand))
  }

  full = copy bins
  for order in 1..=20 {
    sample = Mixture.blend(full.map(bin => bin.mixture.scaled(Fraction(1 + rng.below(9)))))
    targets = List.filled_by(20, c => {
      share = sample.share_of(c) else panic("it isn't empty")
      Target<Int>.exactly([c], Share.read(share.to_percent(2)) else panic("it's a share"))
    })

    start = Clock.monotonic()
    plan = plan_batch("1000", bins, targets)
    Log.line("order {order}: {(Clock.monotonic() - start).ms()} ms")
    for i in 0..40 { _ = bins[i].mixture.take_mass(plan.masses[i]) }
  }
}
```

**The right answer** is each plan within about 2 s. Taking a portion changes no bin's shares, and no bin comes near running out. So every order has the same masses and cost as it has from the `full` bins, which I checked, and those are planned in under 0.05 s. README.md warns that longer numbers take longer, but this is minutes of work that isn't needed: a throwaway build of the package planned 30 such orders exactly, in under 0.1 s each.

**What it did.** The answers were right, and these were the times:

| Order | From the full bins | From the drawn bins |
|-|-|-|
| 2 | 0.02 s | 0.5 s |
| 4 | 0.02 s | 2.5 s |
| 10 | 0.02 s | 16 s |
| 19 | 0.04 s | 79 s |
| Order 10's targets, once it's taken, with the last changed to exactly 99% and so refused | 0.13 s | 69 s |

The first 20 orders and that refusal took about 9 minutes in all. A mill that repeats one order, with ranges for its targets, slows too: from 0.04 s to 1.5 s for its second plan, and 21 s for its 30th.

### Bug 2, which is minor: a refusal takes up to 20 s if the masses are four-digit quotients
**Input.** 40 stocks on hand, in which each component's mass is a random 1 to 9,999 over a random 1,000 to 9,999, and prices run from 0 to 9.999. The batch is 70% of all that there is, to the nearest whole number. The first 19 targets are each exactly one component's share of all the stocks together, to 0.01%, and the 20th is exactly 99.99%.

**The right answer** is a refusal in about 2 s. That's README.md's figure for masses like these, and rule 13's limit if they count as "figures of up to four digits". Neither limits the number of components.

**What it did.** It refused in 3.4 to 4.4 s with 25 components, 7 to 12 s with 60, and 13 to 20 s with 100. With a 20th target that can be met, the plan took 2.5 to 3.6 s with 60 or 100 components. With decimal masses and 25 components, the refusal takes under 0.3 s on the same machine.

### For the owner to decide
These do what README.md or NOTES.md says, but could hurt a user.
- **A weighing list doesn't say when it rounded down for want of stock.** This is NOTES.md's open question. Asking for 390 from a bin of 390 in steps of 25 gives 375, and 24.9 from a bin of 24.9 gives 0. With no targets, `missed` is empty both times, even though the second batch is empty. Only `batch.total()` shows it.
- **One bin that's listed twice is spent twice.** A bin of 100 on hand, listed twice, gives a plan for 200 that takes 100 and 100.
- **A misspelled component meets any upper limit.** With Text components, "at most 1%" of a name that no stock has is met, with no warning, by a batch that's all of the component that was meant.
- **A crossed target's refusal doesn't say that it's crossed.** Between 60% and 40% gives "can't meet target number 1: its share can be from 0% up to 100%".

## 2027-01-07, of 9cd8295
This second review looked where the first didn't: pouring and separating, long loops, stocks made by other calls, and releasing a program that imports the package. I found no wrong answer and no panic, and two more bugs. Bugs 1 and 2 are still open, as the code hasn't changed.

### What I tried
Times are from optimized programs that import the package, on a machine that runs test/mill.stet at about half README.md's speed.
- 60,000 steps of pouring, blending, portioning, scaling, separating, diluting, and saving as JSON and bytes, against a separate model in Python's fractions. They had odd names, masses near 2^64, and tanks poured into themselves. Masses, their order, shares, `==` and the refusals' words all agreed, and bytes that were cut short were refused.
- `==` on equal mixtures inside lists, records, stocks and plans, a million-digit number saved as bytes, and the tests built as JavaScript. All were right.
- Ten loops of feeding, drawing from and adjusting a tank, and blends of up to 100,000 lots. These gave bug 3.
- `stet release` of a weighing list with each of 30 component types, and of a program that makes most of the calls with each of nine. One type gave bug 4.
- About 6,000 mills of 40 stocks and 20 targets, many of them graded sands with cumulative sieve targets, and then a search for the slowest. That was a refusal with four-digit stocks and targets, in 2.5 s. It's over rule 13's 2 s, but too close to call a bug on this machine.
- A mill whose 40 stocks are all batches from earlier plans or weighing lists. A plan took about 1 s and a refusal 4 to 5 s, against 0.04 s and 0.2 s from raw stocks. That's worth timing again once bug 1 is mended.

### Bug 3: blending takes minutes if each lot has had a sample taken and poured back
**Input.** A silo takes in 100,000 lots with decimal masses. A sample of 1 is taken from each lot, and poured back.

```stet
import random
import local/mixtures { Fraction, Mass, Mixture }

fn main() {
  for count in [10_000, 30_000, 100_000] {
    var rng = random.new(1), lots = List<Mixture<Int>>()
    for _ in 0..count {
      masses: List<(Int, Mass)> =
        List.filled_by(25, c => (c, Fraction(1 + rng.below(999_999), 1000)))
      lots.push(Mixture.of(masses))
    }

    var sampled = copy lots
    for edit lot in sampled { lot.pour(lot.take_mass("1")) }
    if sampled != lots { panic("they should be equal") }

    for group in [lots, sampled] {
      start = Clock.monotonic()
      silo = Mixture.blend(group)
      Log.line("{count} lots: {silo.total()} in {(Clock.monotonic() - start).ms()} ms")
    }
  }
}
```

**The right answer** is the same blend in about the same time, since each sampled lot is `==` to the original. README.md warns of many different denominators, but says that "decimal masses don't have this cost", and every mass here is a decimal of three places. The work isn't needed: the sampled lots blend in 0.3 s if each is first rebuilt by `Mixture.of(lot.masses())`.

**What it did.** The totals were right, and these were the times:

| Lots | As delivered | Sampled and poured back |
|-|-|-|
| 10,000 | 0.03 s | 2 s |
| 30,000 | 0.08 s | 19 s |
| 100,000 | 0.3 s | 171 s |

A loop of `pour` is much the same, at 13 s for 30,000 lots. With 4 components in place of 25, blending 100,000 takes 39 s.

### Bug 4: a program that asks for a weighing list can't be released if its components are Fractions
**Input.** A sand's components are its grain sizes in mm. This is src/main.stet of a new project that has added the package, and it has no claims of its own.

```stet
import local/mixtures { Fraction, Mixture, Stock, Target, plan_weighing }

fn main() {
  sand = Mixture<Fraction>.of([("0.5", "3"), ("2", "1")])
  plan = plan_weighing("10", [Stock(sand)], [Target<Fraction>.at_least(["2"], "20%")], step: "0.1")
  Console.print("{plan.masses}")
}
```

**The right answer** is that `stet release` builds it. README.md says of components that "anything that can be a Map's key will do". It warns that a proof may not be found for a new type, but only to someone who puts a claim on their own function. `stet run` prints `[10]`, which is right, and the same program with `plan_batch` is released.

**What it did.** `stet release` built nothing, and said "FAILED: the claim at deps/local.mixtures/planning.stet:175 isn't proved", for `plan_batch<Fraction>`. `stet prove --fresh --thorough` stops at the same claim on an idle machine. The other 29 types were released, including Share and a record that holds just a Fraction, so a user can get around it, but nothing tells them how.

### For the owner to decide
These do what README.md says, but could hurt a user.
- **Ten rounds of an ordinary tank can be saved as JSON that won't load.** Start with 1,000 of a feed that's 87.3 water, 3.9 fat and 8.8 solids. In each round, pour in 100 of it, separate 2% of the water, and `take_mass("95")`. From round 10, `json.encode(tank.masses())` succeeds, and decoding that text is refused for its length. README.md gives the limit, but its example of getting there is 2,500 draws.
- **The same tank stalls before round 20.** Round 16 takes 6 s and round 18 takes 100 s. The exact masses really are that long. README.md says to start again from rounded masses, but no call rounds a mixture.
- **A catalog of 10,000 stocks takes 3 GB and 11 s to plan from,** even with 4 components, 2 targets and a plan that uses 3 stocks. With 3,000, it's 280 MB and 1 s.
- **A refusal's rough percentages say nothing for a trace component.** One reads "from 1/3000000 (about 0.00%) up to, but not including, 1/30000 (about 0.00%)".
