#!/bin/sh
# Runs the built program, $PROGRAM, on the demo.
set -eu
demo=$(dirname "$0")/../demo

"$PROGRAM" "$demo/config.json" "$demo/grid.csv" "$demo/bulletins.csv"
"$PROGRAM" --help | grep -q usage
