#!/bin/sh
# Gives inputs through links in the --out folder. Only the built program has package.stet's limits.
set -eu
cp -R "$(dirname "$0")/../demo" shared
mkdir drill
cd drill

advice="a link leads out of the --out folder. Give the path that the link leads to, or another --out"

ln -s ../shared/grid.csv grid.csv
code=0
"$PROGRAM" ../shared/config.json grid.csv ../shared/bulletins.csv --out . 2> ../error || code=$?
test $code = 2
test "$(tail -n 1 ../error)" = "quakedrill: grid.csv: $advice"
