#!/bin/sh
# Runs the built program, $PROGRAM, on the demo.
set -eu
demo=$(dirname "$0")/../demo

"$PROGRAM" "$demo/config.json" "$demo/grid.csv" "$demo/bulletins.csv" --out drill > list
grep -q "NEW .* 潮見半島" list
grep -q "the alert has ended" drill/captions.vtt
"$PROGRAM" --help | grep -q usage
"$PROGRAM" --help | grep -q -e "--heading TEXT .*訓練 and DRILL"

# A grid can come from a pipe, which can only be read once.
mkfifo pipe.csv
cat "$demo/grid.csv" > pipe.csv &
"$PROGRAM" "$demo/config.json" pipe.csv "$demo/bulletins.csv" --out piped | cmp - list
diff -r drill piped

# So can the bulletins. A link in a result's place is replaced, and what it leads to is left alone.
ln -sf ../list piped/map-001.png
ln -sf ../list piped/captions.vtt
cat "$demo/bulletins.csv" |
  "$PROGRAM" "$demo/config.json" "$demo/grid.csv" /dev/fd/3 --out piped 3<&0 > again
cmp again list
diff -r drill piped

# The demo's grid as Japanese Excel saves it is a mistake, from a file or from a pipe.
python3 -c 'import sys; sys.stdout.buffer.write(sys.stdin.buffer.read().decode().encode("cp932"))' \
  < "$demo/grid.csv" > excel.csv
cat excel.csv > pipe.csv &
for grid in pipe.csv excel.csv; do
  code=0
  "$PROGRAM" "$demo/config.json" $grid "$demo/bulletins.csv" --out refused 2> error || code=$?
  test $code = 1
  grep -q "$grid: .* line 2\. .*\"CSV UTF-8\"" error
  test ! -e refused
done

# So that the captions stay UTF-8, a heading that's typed in Shift JIS is a wrong option.
code=0
"$PROGRAM" "$demo/config.json" "$demo/grid.csv" "$demo/bulletins.csv" --out refused \
  --heading "$(printf '訓練 DRILL \222n\220k')" 2> error || code=$?
test $code = 2
grep -q -e "--heading: must be UTF-8" error
test ! -e refused
