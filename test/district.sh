#!/bin/sh
# Packs 90,000 parcels with the built program, and checks the statement against areas that awk works
# out from the survey and from the unpacked map.
set -eu

awk -v size=300 'BEGIN {
  srand(1)
  for (row = 0; row <= size; row++) for (column = 0; column <= size; column++)
    printf "corner %d/%d %.3f %.3f%s\n", row, column, 500000 + 50 * column + 20 * rand(),
      4100000 + 50 * row + 20 * rand(), rand() < 0.02 ? " fixed" : ""
  for (row = 0; row < size; row++) for (column = 0; column < size; column++)
    printf "parcel %d: %d/%d %d/%d %d/%d %d/%d\n", row * size + column,
      row, column, row, column + 1, row + 1, column + 1, row + 1, column
}' > survey

"$PROGRAM" pack survey --out map > statement
"$PROGRAM" unpack map > unpacked

# Prints each parcel's area. Measured from the parcel's first corner, the products are exact.
areas() {
  awk '
    $1 == "corner" { x[$2] = sprintf("%.0f", $3 * 1000); y[$2] = sprintf("%.0f", $4 * 1000) }
    $1 == "parcel" {
      twice = 0
      for (i = 4; i < NF; i++)
        twice += (x[$i] - x[$3]) * (y[$(i + 1)] - y[$3]) - (x[$(i + 1)] - x[$3]) * (y[$i] - y[$3])
      printf "%.7f\n", twice / 2000000
    }' "$1"
}

areas survey > original
areas unpacked > decoded
paste -d , original decoded > expected
tail -n +2 statement | cut -d , -f 2,3 | cmp - expected
test "$(wc -l < expected)" -eq 90000
awk -F , '$2 - $1 > $1 / 1000 || $1 - $2 > $1 / 1000 { print "over its allowance: " $0; exit 1 }' expected

monuments() { awk '$5 == "fixed" { print $3, $4 }' "$1" | sort; }
monuments survey > fixed
test -s fixed
monuments unpacked | cmp - fixed

# Rounding has to save a fifth of the exact map's size.
"$PROGRAM" pack survey --out exact --max-shift 0 > /dev/null
test "$((5 * $(wc -c < map)))" -lt "$((4 * $(wc -c < exact)))"
