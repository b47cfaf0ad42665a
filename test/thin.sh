#!/bin/sh
# Thins 40,000 plots that are pegged every 10 m, with the built program. That has to give the map
# and the statement of the same scheme surveyed without its pegs.
set -eu

# Prints 40 m by 30 m plots on a slanting grid. Each row is 10 m along from the last, so every plot
# has corners on its straight sides where two others meet. $1 is 1 for the pegs, and 0 for none.
scheme() {
  awk -v size=200 -v pegs="$1" '
    function list(x, y) {
      is_corner = y % 3 == 0 &&
        ((y < 3 * size && starts_plot(x, y / 3)) || (y > 0 && starts_plot(x, y / 3 - 1)))
      if (pegs || is_corner) printf " %d/%d", x, y
    }
    function starts_plot(x, row) { x -= row % 2; return x >= 0 && x <= 4 * size && x % 4 == 0 }
    BEGIN {
      for (y = 0; y <= 3 * size; y++) for (x = 0; x <= 4 * size + 1; x++)
        printf "corner %d/%d %.3f %.3f\n", x, y,
          500000 + 9.601 * x - 2.803 * y, 4100000 + 2.803 * x + 9.601 * y
      for (row = 0; row < size; row++) for (column = 0; column < size; column++) {
        x = 4 * column + row % 2; y = 3 * row
        printf "parcel %d:", row * size + column
        for (i = 0; i < 4; i++) list(x + i, y)
        for (i = 0; i < 3; i++) list(x + 4, y + i)
        for (i = 4; i > 0; i--) list(x + i, y + 3)
        for (i = 3; i > 0; i--) list(x, y + i)
        printf "\n"
      }
    }'
}

scheme 1 > pegged
scheme 0 > bare
"$PROGRAM" pack pegged --out thinned.map --thin > thinned.csv 2> summary
"$PROGRAM" pack bare --out bare.map > bare.csv 2> /dev/null
cmp thinned.map bare.map
cmp thinned.csv bare.csv

# Of the 201 * 802 points along the rows, 2 are unused and 80,400 are corners. The rest are pegs,
# and so are two on each of the 200 * 201 sides that run across.
grep -q 'packed 40,000 parcels with 80,400 corners .*, and thinned out 161,200 corners$' summary
