#!/bin/sh
# A program that imports the package proves some of its claims again, and doesn't get its saved
# proofs. This checks that the README's examples still prove there, and print what they say.
. test/shared/setup.sh
enter_importer

expect_example() {
  awk -v wanted="$1" '/^```/ { inside = /stet/ && ++seen == wanted; next } inside' \
    "$package/README.md" > src/main.stet
  stet prove
  [ "$(stet run src/main.stet)" = "$(printf "$2")" ]
}

expect_example 1 '1 is at 10\n3 is at 40'
expect_example 2 'the rock is 0\nthe hare is dead\n1 has no health\n0 has no health\n2 were left'
