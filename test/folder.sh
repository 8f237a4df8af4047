#!/bin/sh
# Tries the --out folder on a real disk, where the limits in package.stet apply too.
set -eu
demo=$(dirname "$0")/../demo

awk 'BEGIN {
  print "time,kind,origin_time,latitude,longitude,depth_km,magnitude"
  for (time = 1; time <= 2000; time++) print time ",estimate,0,34,137,20,7"
  print "2001,end,,,,,"
}' > long.csv

run_demo() {
  "$PROGRAM" "$demo/config.json" "$demo/grid.csv" "$demo/bulletins.csv" --out "$1" > list
}

run_demo expected

# A run whose folder is renamed finishes there, and leaves alone the one that takes its place.
# The long drill's report is too big for the pipe, so that run can't end before it's stopped.
mkfifo report
"$PROGRAM" "$demo/config.json" "$demo/grid.csv" long.csv --out drill > report &
long=$!
exec 3< report
until [ -e drill/map-001.png ]; do kill -0 $long; done
kill -STOP $long
mv drill aside
run_demo drill || { kill -KILL $long; exit 1; }
kill -CONT $long
cat <&3 > /dev/null
wait $long
diff -rq expected drill
test "$(ls -A aside | wc -l)" = 2001

# An input under a result's name is refused, even if it's a link or a pipe.
mkdir named
cp "$demo/grid.csv" named
ln -s grid.csv named/map-001.png
mkfifo named/map-002.png
timeout 60 cp "$demo/grid.csv" named/map-002.png &
for grid in named/map-002.png named/map-001.png; do
  code=0
  "$PROGRAM" "$demo/config.json" $grid "$demo/bulletins.csv" --out named > list 2> error || code=$?
  test $code = 2
  test "$(cat error)" = "quakedrill: $grid: the results would replace this file"
  test -L named/map-001.png -a -p named/map-002.png
done
