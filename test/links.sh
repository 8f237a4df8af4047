#!/bin/sh
# Gives inputs through links in the --out folder. Only the built program has package.stet's limits.
set -eu
cp -R "$(dirname "$0")/../demo" shared
mkdir drill
cd drill

advice="a link leads out of the --out folder. Give the path that the link leads to, or another --out"

# Runs the demo with the path $1 for the file $name, and $2 for --out.
run() {
  config=../shared/config.json grid=../shared/grid.csv bulletins=../shared/bulletins.csv
  case $name in
    config.json) config=$1 ;;
    grid.csv) grid=$1 ;;
    bulletins.csv) bulletins=$1 ;;
  esac
  "$PROGRAM" "$config" "$grid" "$bulletins" --out "$2" > ../list 2> ../error
}

expect_results() {
  run "$1" "$2"
  cmp ../list ../expected-list
  for result in $(ls ../expected); do cmp "../expected/$result" "$2/$result"; done
}

name=none
run none ../expected
mv ../list ../expected-list
ln -s ../shared inputs

for name in config.json grid.csv bulletins.csv; do
  ln -s ../shared/$name $name
  ln -s "$PWD/../shared/$name" absolute-$name
  ln -s drill/$name ../through-$name

  # Each way out of the folder is refused with advice, and either piece of advice works.
  for given in $name absolute-$name inputs/$name "$PWD/inputs/$name" ../through-$name; do
    before=$(ls -Ai)
    code=0
    run "$given" . || code=$?
    test $code = 2
    test "$(tail -n 1 ../error)" = "quakedrill: $given: $advice"
    test "$(ls -Ai)" = "$before"
    expect_results "$given" maps
    expect_results "$(realpath "$given")" .
  done

  # A link that ends inside the folder is followed.
  cp ../shared/$name own-$name
  ln -s ../drill/own-$name back-$name
  expect_results back-$name .
done
