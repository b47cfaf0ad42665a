#!/bin/sh
# Refusing 62,500 plots in degrees mustn't take longer than importing them in meters.
set -eu

# Prints plots that are $3 across, from ($1, $2), with a monument at every corner.
district() {
  awk -v size=250 -v west="$1" -v south="$2" -v across="$3" '
  BEGIN {
    srand(1)
    print "{\"type\":\"FeatureCollection\",\"features\":["
    for (i = 0; i <= size; i++) for (j = 0; j <= size; j++) {
      at[i, j] = sprintf("[%.7f,%.7f]",
        west + across * (i + 0.4 * rand()), south + across * (j + 0.4 * rand()))
      if (i > 0 || j > 0) print ","
      printf "{\"type\":\"Feature\",\"geometry\":{\"type\":\"Point\",\"coordinates\":%s}}", at[i, j]
      if (i == 0 || j == 0) continue
      printf ",\n{\"type\":\"Feature\",\"properties\":{\"name\":\"Plot %d:%d\"},", i, j
      printf "\"geometry\":{\"type\":\"Polygon\",\"coordinates\":[[%s,%s,%s,%s]]}}",
        at[i - 1, j - 1], at[i, j - 1], at[i, j], at[i - 1, j]
    }
    print "]}"
  }'
}

district 255000 9856000 200 > meters
district 36.8 -1.3 0.0018 > degrees

# The clock counts whole seconds, and other scripts run beside this one, so there are 5 to spare.
start=$(date +%s)
"$PROGRAM" import meters --snap 0.5 > survey
limit=$(($(date +%s) - start + 5))

for snap in 0.5 1 0.1 0.01 0; do
  code=0
  timeout "$limit" "$PROGRAM" import degrees --snap "$snap" > out 2> message || code=$?
  echo "with --snap $snap, the exit code is $code"
  test "$code" -eq 1
  test ! -s out
  grep -q 'seems to be in degrees' message
done
