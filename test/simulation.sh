#!/bin/sh
# Tests run vector code a lane at a time, so this runs the real instructions, on large worlds. The
# summaries come from the package's first version. 100,000 entities need slots of four bytes.
. test/shared/setup.sh

expect() {
  actual=$("$folder/simulation" "$1" "$2" "$3")
  if [ "$actual" != "$4" ]; then
    echo "simulation $1 $2 $3 printed '$actual', and not '$4'" >&2
    exit 1
  fi
}

for option in "" --no-avx512; do
  stet build bench/simulation.stet -o "$folder/simulation" $option
  expect 50000 4000 reused \
    "37472 moving, 29013 with health, total 9374841527.375, order 17569263314792357402"
  expect 50000 4000 fresh \
    "37472 moving, 29013 with health, total 9386484579.375, order 13218855443196010183"
  expect 5000 40000 reused \
    "3706 moving, 2918 with health, total 9357994834.070312, order 13900075845831841800"
  expect 5000 40000 fresh \
    "3706 moving, 2918 with health, total 9344553424.335938, order 8160590751251570051"
  expect 100000 600 fresh \
    "75029 moving, 58140 with health, total 2799384314.8125, order 905653762146308187"
  expect 1000000 10 reused \
    "749607 moving, 599651 with health, total 478908625.25, order 16618733066334351164"

  # A world hands out the same numbers as `reused` does.
  expect 50000 4000 world \
    "37472 moving, 29013 with health, total 9374841527.375, order 17569263314792357402"
  expect 1000000 10 world \
    "749607 moving, 599651 with health, total 478908625.25, order 16618733066334351164"
done
