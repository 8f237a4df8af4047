#!/bin/sh
# Runs the built program, $PROGRAM, on the demo.
set -eu
demo=$(dirname "$0")/../demo

"$PROGRAM" "$demo/config.json" "$demo/grid.csv" "$demo/bulletins.csv" --out drill > list
grep -q "NEW .* 潮見半島" list
grep -q "the alert has ended" drill/captions.vtt
"$PROGRAM" --help | grep -q usage

# A grid can come from a pipe, which can only be read once.
mkfifo pipe.csv
cat "$demo/grid.csv" > pipe.csv &
"$PROGRAM" "$demo/config.json" pipe.csv "$demo/bulletins.csv" --out piped | cmp - list
diff -r drill piped

# So can the bulletins. A link in a result's place is replaced, and what it leads to is left alone.
ln -sf ../list piped/map-001.png
ln -sf ../list piped/captions.vtt
cat "$demo/bulletins.csv" |
  "$PROGRAM" "$demo/config.json" "$demo/grid.csv" /dev/fd/3 --out piped 3<&0 > again
cmp again list
diff -r drill piped
