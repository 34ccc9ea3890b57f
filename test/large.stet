// Runs each call on far more data than a recipe has, and checks the answers and the times.

import mixtures { Fraction, Mass, Mixture, Share, Stock, Target, plan_batch }
import ./helpers { confirm, timed }

const component_count = 200_000

// No call here should take more than about 0.2 s. The rest allows for a slow or busy machine.
const time_limit = 5s

fn main() {
  many_components()
  many_pours()
  many_denominators()
  many_doses()
  long_chain()
}

fn many_components() {
  masses: List<(Int, Mass)> = List.filled_by(component_count, i => (i, Fraction(i + 1, 1000)))
  start = report("of", () => Mixture.of(masses))
  rates = Map.of(masses, ((i, _)) => (i, Share(i % 101, 100)))
  hidden = List.filled_by(component_count / 2, i => 2 * i)
  var tank = copy start
  confirm(report("masses", () => start.masses()) == masses)
  confirm(report("==", () => tank == start))
  half = report("scaled", () => start.scaled("0.5"))
  tank.pour(start)
  confirm(report("take_share", () => tank.take_share("50%")) == Mixture.blend([half, half]))
  portion = report("take_mass", () => tank.take_mass("1000/7"))
  recovered = report("separate", () => tank.separate(rates, others: "0%"))
  confirm(report("blend", () => Mixture.blend([portion, recovered, tank])) == start)
  confirm(report("shares", () => tank.shares(hidden)).size > 0)
  addition = report(
    "addition_for",
    () => tank.addition_for(1, "1/3", Mixture.of([(1, "2"), (3, "1")]), hidden),
  )
  report("pour", () => tank.pour(addition))
  confirm(tank.share_of(1, hidden) == "1/3")
  _ = report("dilute", () => tank.dilute(1, "0.001%", solvent: -1))
  confirm(tank.share_of(1) == "0.001%")
  stocks = [Stock(start), Stock(Mixture<Int>.of([(1, "1")]), price: "1")]
  plan = report(
    "plan_batch",
    () => plan_batch("1000", stocks, [Target<Int>.at_least([1], "1/3")], hidden),
  )
  confirm(plan.batch.share_of(1, hidden) == "1/3")
}

// The only masses that aren't whole come last, so finding them takes the longest.
fn many_pours() {
  var tank = Mixture<Int>.new()
  report("a pour for each component", () => {
    for i in 0..component_count { tank.pour(Mixture.of([(i, "1")])) }
    tank.pour(Mixture.of([(-1, "0.5"), (-2, "0.5")]))
    for i in 0..component_count { tank.pour(Mixture.of([(i, "1")])) }
  })

  confirm(tank.total() == Fraction(2 * component_count + 1))
}

fn many_denominators() {
  masses: List<(Int, Mass)> = List.filled_by(3000, i => (i, Fraction(1, i + 1)))
  confirm(report("3,000 denominators", () => Mixture.of(masses).masses()) == masses)
}

// Each call that takes many numbers meets a large tank and 2,000 denominators, in either order.
fn many_doses() {
  masses: List<(Int, Mass)> = List.filled_by(component_count, i => (i, Fraction(1)))
  dosed: List<(Int, Mass)> = List.filled_by(2000, i => (i, Fraction(1, i + 1)))
  (tank, doses) = (Mixture.of(masses), dosed.map(dose => Mixture<Int>.of([dose])))
  all = report("of, with the doses last", () => Mixture.of(masses + dosed))
  confirm(all.mass_of(2) == "4/3" and all.mass_of(component_count - 1) == "1")
  confirm(report("of, with the doses first", () => Mixture.of(dosed + masses)) == all)
  confirm(report("blend, with the doses last", () => Mixture.blend([tank] + doses)) == all)
  confirm(report("blend, with the doses first", () => Mixture.blend(doses + [tank])) == all)

  rates = Map.of(dosed, ((i, _)) => (i, Share(1, i + 1)))
  var rest = copy tank
  confirm(report("2,000 rates", () => rest.separate(rates, others: "0%")) == Mixture.of(dosed))
}

// A tank is topped up and filtered, and the numbers get longer in every round.
fn long_chain() {
  feed = Mixture<Int>.of([(0, "9.7"), (1, "0.25"), (2, "0.05")])
  rates = Map<Int, Share>.of_pairs([(0, "93%"), (1, "1/7")])
  var tank = Mixture<Int>.new(), drain = Mixture<Int>.new()
  report("1,000 rounds of filtering", () => {
    for _ in 0..1000 {
      tank.pour(feed)
      drain.pour(tank.separate(rates, others: "1.5%"))
    }
  })

  confirm(Mixture.blend([tank, drain]) == feed.scaled("1000"))
}

// Returns the work's answer. Its time is printed first, to show which work was too slow.
fn report<R: Owned, E>(name: Str, work: fn() -> R fails E) -> R fails E {
  (answer, time) = timed(work)
  Console.print("{name}: {time.ms()} ms")
  if time > time_limit { panic("too slow") }
  answer
}
