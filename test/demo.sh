#!/bin/sh
# Runs the built program, $PROGRAM, on the demo archive.
set -eu

demo=$(dirname "$0")/../demo
code=0
"$PROGRAM" "$demo/archive" "$demo/shots.csv" --staging disk --space 100 --out out \
  > report || code=$?

diff - report <<'END'
delivered ep1-c01
delivered ep1-c02
blocked ep1-c03
  lost: c03/ren.txt
    CEL02 at 0: wrong checksum
    DUP01 at 32: the tape ends too soon
delivered ep1-c04
3 of 4 shots delivered, 4 tape loads, 3 failed copies
END
test "$code" = 1
test "$(ls -A out | tr '\n' ' ')" = 'ep1-c01 ep1-c02 ep1-c04 '
test "$(cat out/ep1-c02/bg/harbor.txt)" = 'The harbor at dusk, in gouache.'
test -z "$(ls -A disk/.recall-staging)"

# A report that can't be written has an exit code of its own.
if [ -w /dev/full ]; then
  code=0
  "$PROGRAM" "$demo/archive" "$demo/shots.csv" --staging disk --space 100 --out out \
    > /dev/full || code=$?
  test "$code" = 3
fi
