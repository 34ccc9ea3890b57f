#!/bin/sh
# Adds this package to a new project, and proves a program whose own claims rest on the package's,
# with component types of its own. Then releases one whose components are fractions.
set -eu

package=$PWD
project=$(mktemp -d)
trap 'rm -rf "$project"' EXIT
cd "$project"
mkdir src
head -n 1 "$package/package.stet" > package.stet
stet add "$package" local/mixtures

cat > src/main.stet <<'PROGRAM'
import local/mixtures { Mass, Mixture, Share, Stock, Target, plan_batch, plan_weighing }

data Pigment { name: Text, lot: Int }

fn tint(edit paint: Mixture<Pigment>, pigment: Pigment, target: Share, paste: Mixture<Pigment>) {
  claim if succeeds { paint.has_share(pigment, target.value(), []) }

  paint.pour(paint.addition_for(pigment, target, paste))
}

fn fill_can(edit paint: Mixture<Pigment>, mass: Mass) -> Mixture<Pigment> {
  claim never panics except ["deep recursion"]
  claim if succeeds { (old paint).is_sum_of(result, paint) }

  paint.take_mass(mass)
}

fn label(can: Mixture<Pigment>) -> List<(Pigment, Share)> {
  claim every (pigment, share) in result { can.has_share(pigment, share.value(), []) }

  can.shares()
}

fn mix_to_order(mass: Mass, stocks: [Stock<Pigment>], target: Target<Pigment>) -> Mixture<Pigment> {
  claim if succeeds { result.meets(target, []) }

  plan_batch(mass, stocks, [target]).batch
}

fn mix_by_scale(mass: Mass, stocks: [Stock<Pigment>], target: Target<Pigment>) -> Mixture<Pigment>? {
  claim if succeeds and result is some(batch) { batch.meets(target, []) }

  list = plan_weighing(mass, stocks, [target], step: "0.5")
  if list.missed.is_empty() { list.batch } else { none }
}

// The prover searches differently for each component type. Here, true is active and false is inert.
fn top_up(edit tank: Mixture<Bool>, delivery: Mixture<Bool>) {
  claim tank.is_sum_of(old tank, delivery)

  tank.pour(delivery)
}

fn main() {
  var tank = Mixture<Bool>.new()
  top_up(edit tank, Mixture.of([(true, "1")]))
  (white, blue) = (Pigment { name: "white", lot: 1 }, Pigment { name: "blue", lot: 7 })
  var paint = Mixture<Pigment>.of([(white, "9")])
  tint(edit paint, blue, "10%", Mixture.of([(blue, "1")]))
  can = fill_can(edit paint, "5")
  order = mix_to_order("2", [Stock(can)], Target.at_least([blue], "10%"))
  weighed = mix_by_scale("2.3", [Stock(can)], Target.at_least([blue], "10%")) else Mixture.new()
  Console.print("{can.masses().size} {label(can).size} {can == paint} {order.total()}")
  Console.print("{weighed.total()}")
}
PROGRAM
stet prove
test "$(stet run src/main.stet)" = "2 2 true 2
2.5"

# A release proves some of the package's claims again for the program's component type, even if the
# program has none of its own.
cat > src/main.stet <<'PROGRAM'
import local/mixtures { Fraction, Mixture, Stock, Target, plan_weighing }

fn main() {
  sand = Mixture<Fraction>.of([("0.5", "3"), ("2", "1")])
  list = plan_weighing("10", [Stock(sand)], [Target<Fraction>.at_least(["2"], "20%")], step: "0.1")
  Console.print("{list.masses}")
}
PROGRAM
stet release -o out/sand
test "$(out/sand)" = "[10]"
