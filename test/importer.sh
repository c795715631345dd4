#!/bin/sh
# A program that imports the package proves some of its claims again, and doesn't get its saved
# proofs. This checks that the README's example still proves there, and prints what it says.
set -eu
package=$PWD
folder=$(mktemp -d)
trap 'rm -rf "$folder"' EXIT

cd "$folder"
stet new . tool empty
stet add "$package" sim/columns
rm -f src/main.tests
awk '/^```/ { inside = /stet/; next } inside' "$package/README.md" > src/main.stet
stet prove
[ "$(stet run src/main.stet)" = "$(printf '1 is at 10\n3 is at 40')" ]
