#!/bin/sh
# Times two builds on a folder that make_day.py wrote, and checks that they write the same bytes:
# compare.sh OLD NEW FOLDER
set -eu
drill=$3
out=$(mktemp -d)
trap 'rm -r "$out"' EXIT

run() {
  mkdir "$out/$2"
  env time -f "$2: %e s, %M KB" \
    "$1" "$drill/config.json" "$drill/grid.csv" "$drill/bulletins.csv" --out "$out/$2" > "$out/$2/list"
}

run "$1" old
run "$2" new
diff -rq "$out/old" "$out/new"
