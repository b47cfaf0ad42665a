#!/bin/sh
# Takes 62,500 staggered plots through import, pack, unpack --geojson and import again.
set -eu

# Each plot is 20 m square, lists only its own corners, and has them up to 3 mm out.
awk -v size=250 '
function position(x, y) { return sprintf("[%.4f,%.4f]", x + 0.003 * rand(), y + 0.003 * rand()) }
BEGIN {
  srand(1)
  print "{\"type\":\"FeatureCollection\",\"features\":["
  for (row = 0; row < size; row++) for (column = 0; column < size; column++) {
    x = 500000 + 20 * column + 10 * (row % 2)
    y = 4100000 + 20 * row
    first = position(x, y)
    printf "{\"type\":\"Feature\",\"properties\":{\"name\":%d},", row * size + column
    printf "\"geometry\":{\"type\":\"Polygon\",\"coordinates\":[[%s,%s,%s,%s,%s]]}},\n",
      first, position(x + 20, y), position(x + 20, y + 20), position(x, y + 20), first
  }
  print "{\"type\":\"Feature\",\"geometry\":{\"type\":\"Point\",\"coordinates\":[500015,4100020]}}]}"
}' > plots

"$PROGRAM" import plots > survey 2> summary

# The 249 lines between rows have 502 corners each, the outer two have 251, and there's a monument.
changed=$(grep -c '^# joining' survey)
tr -d , < summary | grep -qx "imported 62500 parcels with 125501 corners and joining changed $changed areas"

# Each plot gains a corner from each row beside it, and two gain the monument.
test "$(awk '$1 == "parcel" { total += NF - 2 } END { print total }' survey)" \
  -eq "$((4 * 62500 + 2 * 249 * 250 + 2))"

"$PROGRAM" pack survey --out map > statement
"$PROGRAM" unpack map --geojson > exported
"$PROGRAM" import exported --snap 0 > again
"$PROGRAM" pack again --out exact --max-shift 0 > /dev/null
"$PROGRAM" unpack exact --geojson | cmp - exported

# However many features are faulty, one run lists them all.
code=0
"$PROGRAM" import plots --name lot > out 2> faults || code=$?
test "$code" -eq 1
test ! -s out
test "$(grep -c 'property lot$' faults)" -eq 62500
