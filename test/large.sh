#!/bin/sh
# Runs 60 estimates over 6 million cells, as many as Japan's land has at 250 m. One very soft cell,
# the last of them all, has to be enough to announce its region.
set -eu

sed 's/: 150/: 7.5/; s/: 180/: 11.25/' "$(dirname "$0")/../demo/config.json" > config.json
awk 'BEGIN {
  print "row,column,softness,region"
  for (row = 0; row < 3000; row++)
    for (column = 0; column < 2001; column++)
      print row "," column "," (row == 2999 && column == 2000 ? 1000 : 1) ",r" int(row / 300)
}' > grid.csv
awk 'BEGIN {
  print "time,kind,origin_time,latitude,longitude,depth_km,magnitude"
  for (time = 1; time <= 60; time++) print time ",estimate,0,31,140,50,5.5"
  print "70,end,,,,,"
}' > bulletins.csv

"$PROGRAM" config.json grid.csv bulletins.csv --out out > list
test "$(grep -c '^  NEW .* r9$' list)" = 1
test "$(grep -c ' r9$' list)" = 60
test "$(grep -c ' r[0-8]$' list)" = 0
test "$(ls out | grep -c png)" = 60
