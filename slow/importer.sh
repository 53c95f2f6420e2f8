#!/bin/sh
# A program that imports the package proves many of its claims again, and doesn't get proofs/found/.
# This checks that README.md's examples and the demo still pass. Run it from the package's folder.
set -e
package=$PWD
scratch=$(mktemp -d)
trap 'rm -rf "$scratch"' EXIT

stet new "$scratch/game" tool empty
cd "$scratch/game"
rm -f src/main.tests
stet add "$package" games/wordtiles

# Runs README.md's example of this number, and looks for a line that it prints.
try_example() {
  awk -v wanted="$1" '/^```/ { inside = $0 == "```stet" && ++seen == wanted; next } inside' \
    "$package/README.md" > src/main.stet
  stet run src/main.stet | grep -F "$2"
  stet prove --fresh
}

try_example 1 'LLONG scores 32'
try_example 2 'Final scores: [53, 1]'

sed 's|^import wordtiles|import games/wordtiles|' "$package/demo/main.stet" > src/main.stet
stet prove --fresh
