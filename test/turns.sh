#!/bin/sh
# Lets 100,000 regions take turns on one line, in an alert that's never ended.
set -eu

sed 's/: 150/: 0.5/; s/: 180/: 0.5/' "$(dirname "$0")/../demo/config.json" > config.json
awk 'BEGIN {
  print "row,column,softness,region"
  for (cell = 0; cell < 100000; cell++) print int(cell / 400) "," cell % 400 ",1,r" cell
}' > grid.csv
echo "time,kind,origin_time,latitude,longitude,depth_km,magnitude
1,estimate,0,35.4,136,10,8" > bulletins.csv

# The desk and the captions have the same regions in the same order.
run() {
  timeout 30 "$PROGRAM" config.json grid.csv bulletins.csv --out out --lines 1 --turn "$1" > list
  sed -n 's/^  on air at .* s: //p' list > desk
  awk '/^NEW/ { print $2 }' out/captions.vtt | uniq | cmp - desk
}

# Every region is named, and then the strongest stays up.
run 1
test "$(sort -u desk | wc -l)" = 100000
test "$(grep -e '-->' out/captions.vtt | tail -n 1)" = "27:46:41.000 --> 999:00:00.000"

# Turns of a minute run out of time first.
run 60
test "$(wc -l < desk)" = 59940
test "$(grep -e '-->' out/captions.vtt | tail -n 1)" = "998:59:01.000 --> 999:00:00.000"
