#!/bin/sh
# Runs the built program, $PROGRAM, on the demo.
set -eu
demo=$(dirname "$0")/../demo

"$PROGRAM" "$demo/config.json" "$demo/grid.csv" "$demo/bulletins.csv" --out drill > list
grep -q "NEW .* 潮見半島" list
grep -q "the alert has ended" drill/captions.vtt
"$PROGRAM" --help | grep -q usage

# A grid can come from a pipe, which can only be read once.
mkfifo pipe.csv
cat "$demo/grid.csv" > pipe.csv &
"$PROGRAM" "$demo/config.json" pipe.csv "$demo/bulletins.csv" --out piped | cmp - list
diff -r drill piped
