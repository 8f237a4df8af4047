#!/bin/sh
# Runs as many bulletins as there may be, and then one more. Only the last is an estimate.
set -eu
demo=$(dirname "$0")/../demo

run() {
  awk -v count="$1" 'BEGIN {
    print "time,kind,origin_time,latitude,longitude,depth_km,magnitude"
    for (time = 1; time < count; time++) print time ",end,,,,,"
    print count ",estimate,0,34,137,20,3"
  }' > bulletins.csv
  "$PROGRAM" "$demo/config.json" "$demo/grid.csv" bulletins.csv --out out > list
}

run 99999
test "$(echo $(ls -A out))" = "captions.vtt map-99999.png"

code=0
run 100000 2> error || code=$?
test $code = 1
test "$(cat error)" = \
  "quakedrill: bulletins.csv: there are more than 99,999 bulletins, on line 100001"
test "$(echo $(ls -A out))" = "captions.vtt map-99999.png"

run 1
test "$(echo $(ls -A out))" = "captions.vtt map-001.png"
