#!/bin/sh
# Adds this package to a new project, as a user would, and proves some programs there. A package's
# own proofs can pass while those of a program that imports it don't.
set -eu

package=$PWD
project=$(mktemp -d)
trap 'rm -rf "$project"' EXIT
cd "$project"
mkdir src
head -n 1 "$package/package.stet" > package.stet
stet add "$package" local/mixtures

echo "README.md's example, whose comments say what it prints"
sed -n '/^```stet$/,/^```$/p' "$package/README.md" | grep -v '^```' > src/main.stet
sed -n 's|.*Console\.print(.*)  // ||p' src/main.stet > expected.txt
test -s expected.txt
stet prove --thorough
stet run src/main.stet > printed.txt
diff expected.txt printed.txt

echo "The demo, which makes most of the calls"
sed 's|^import mixtures|import local/mixtures|' "$package/demo/main.stet" > src/main.stet
stet prove --thorough

echo "A program whose own claims rest on the package's, with a component type of its own"
cat > src/main.stet <<'PROGRAM'
import local/mixtures { Mass, Mixture, Share }

data Pigment { name: Text, lot: Int }

fn tint(edit paint: Mixture<Pigment>, pigment: Pigment, target: Share, paste: Mixture<Pigment>) {
  claim if succeeds { paint.has_share(pigment, target.value(), []) }

  paint.pour(paint.addition_for(pigment, target, paste))
}

fn fill_can(edit paint: Mixture<Pigment>, mass: Mass) -> Mixture<Pigment> {
  claim if succeeds { (old paint).is_sum_of(result, paint) }

  paint.take_mass(mass)
}

fn main() {
  (white, blue) = (Pigment { name: "white", lot: 1 }, Pigment { name: "blue", lot: 7 })
  var paint = Mixture<Pigment>.of([(white, "9")])
  tint(edit paint, blue, "10%", Mixture.of([(blue, "1")]))
  can = fill_can(edit paint, "5")
  Console.print("{can.masses().size} {can.shares().size} {can == paint}")
}
PROGRAM
stet prove --thorough
test "$(stet run src/main.stet)" = "2 2 true"
