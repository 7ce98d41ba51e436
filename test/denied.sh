#!/bin/sh
# Runs the built program, $PROGRAM, on a copy of the demo whose tape CEL01 is denied or linked.
set -eu

cp -R "$(dirname "$0")/../demo/." .
image=archive/tapes/CEL01

recall() {
  code=0
  "$PROGRAM" archive shots.csv --staging disk --space 100 --out out > report 2> errors || code=$?
}

expect_refusal() {
  recall
  diff /dev/null report
  # Stet's runtime adds a line of advice about links, which names no tape.
  test "$(grep -v '^A link that points outside' errors)" = "recall: $image: access is denied"
  test "$code" = 2
  test ! -e disk
  test ! -e out
}

# A link out of tapes/ is denied, even if it stays in the archive or nothing is at its end.
mkdir elsewhere
cp "$image" archive
mv "$image" elsewhere
for target in "$PWD/elsewhere/CEL01" ../../elsewhere/CEL01 ../CEL01 "$PWD/gone/CEL01" ../gone; do
  ln -s "$target" "$image"
  expect_refusal
  rm "$image"
done

# Root may read any file, so src/main.tests tries this on a simulated disk too.
mv elsewhere/CEL01 "$image"
chmod 000 "$image"
if [ ! -r "$image" ]; then expect_refusal; fi
chmod 644 "$image"

# A link that stays inside tapes/ works.
mkdir archive/tapes/box
mv "$image" archive/tapes/box
ln -s box/CEL01 "$image"
recall
test "$code" = 1
test "$(tail -n 1 report)" = '3 of 4 shots delivered, 4 tape loads, 3 failed copies'
