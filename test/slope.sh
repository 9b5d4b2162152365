#!/bin/sh
set -eu
# Runs the built program, $PROGRAM, on a slope that's drawn a column at a time. Each run should take
# a second or two, and the limit leaves room for a slow machine.
run() { timeout 30 "$PROGRAM" run -; }

start='grid 10800x5400
nodes ann
field h 100'
awk 'BEGIN { for (x = 0; x < 10800; x++) print "ann: set h " x ",0 1x" 5400 - int(x / 2), 0 }' > edits

{ echo "$start"; tac edits; echo "ann: show h"; } | run > expected
{ echo "$start"; cat edits; echo "ann: show h"; } | run > out
cmp expected out

{ echo "$start"; tac edits; echo "ann: set h 0,0 10800x5400 1"; echo "ann: pieces h"; } | run > out
grep -qx 'h at ann, 0,0 10800x5400: 1 piece' out
