#!/bin/sh
# Adds this package to a new project, as a user would, and proves its examples there. A package's
# own proofs can pass while those of a program that imports it don't.
set -eu

package=$PWD
project=$(mktemp -d)
trap 'rm -rf "$project"' EXIT
cd "$project"
mkdir src
head -n 1 "$package/package.stet" > package.stet
stet add "$package" local/mixtures

for example in $(seq "$(grep -c '^```stet$' "$package/README.md")"); do
  echo "README.md's example $example, whose comments say what it prints"
  awk -v wanted="$example" '/^```/ { inside = $0 == "```stet" && ++seen == wanted; next } inside' \
    "$package/README.md" > src/main.stet
  sed -n 's|.*Console\.print(.*)  // ||p' src/main.stet > expected.txt
  test -s expected.txt
  stet prove
  stet run src/main.stet > printed.txt
  diff expected.txt printed.txt
done

test "$example" -ge 4

echo "The demo, which makes most of the calls"
sed 's|^import mixtures|import local/mixtures|' "$package/demo/main.stet" > src/main.stet
stet prove
