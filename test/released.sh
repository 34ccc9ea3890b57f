#!/bin/sh
# Releases a program that imports this package, and has no claims of its own. A release proves some
# of the package's claims again for the program's component type, which here is Fraction.
set -eu

package=$PWD
project=$(mktemp -d)
trap 'rm -rf "$project"' EXIT
cd "$project"
mkdir src
head -n 1 "$package/package.stet" > package.stet
stet add "$package" local/mixtures

cat > src/main.stet <<'PROGRAM'
import local/mixtures { Fraction, Mixture, Stock, Target, plan_weighing }

fn main() {
  sand = Mixture<Fraction>.of([("0.5", "3"), ("2", "1")])
  list = plan_weighing("10", [Stock(sand)], [Target<Fraction>.at_least(["2"], "20%")], step: "0.1")
  Console.print("{list.masses}")
}
PROGRAM
stet release -o out/sand
test "$(out/sand)" = "[10]"
