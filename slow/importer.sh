#!/bin/sh
# A program that imports the package proves many of its claims again, and doesn't get proofs/found/.
# This checks that README.md's example and the demo still pass. Run it from the package's folder.
set -e
package=$PWD
scratch=$(mktemp -d)
trap 'rm -rf "$scratch"' EXIT

stet new "$scratch/game" tool empty
cd "$scratch/game"
rm -f src/main.tests
stet add "$package" games/wordtiles
sed -n '/^```stet$/,/^```$/p' "$package/README.md" | grep -v '^```' > src/main.stet
stet run src/main.stet | grep 'LLONG scores 32'
stet prove --fresh

sed 's|^import wordtiles|import games/wordtiles|' "$package/demo/main.stet" > src/main.stet
stet prove --fresh
