#!/bin/sh
set -eu
# Runs the built program, $PROGRAM, with crashes after large edits. It should give the same pieces as
# a run with no crashes, in about the same time. The limit leaves room for a busy machine.

# Reads the script's edits from standard input.
check() {
  echo "$1"
  cat > edits
  for chance in 0 5; do
    { cat edits; printf 'faults crash=%d\nrun 1000\nsync\ncy: pieces h\n' $chance; } > "$chance.txt"
  done

  start=$(date +%s)
  "$PROGRAM" run 0.txt > calm
  timeout $((3 * ($(date +%s) - start) + 10)) "$PROGRAM" run 5.txt > out
  tail -1 out | grep -q ' [0-9][0-9][0-9] crashes: the nodes are in step$'
  sed '$d' calm > expected
  sed '$d' out | cmp expected -
}

earth() {
  awk 'BEGIN {
    print "grid 43200x21600\nnodes ann bob cy\nfield h 100"
    for (i = 0; i < 10010; i++) print "ann: set h " i * 7919 % 42000 "," i * i % 20999, "250x250 1"
  }'
}

{ earth; yes 'ann: add h 0,0 43200x21600 1' | head -60; } | check 'adjustments of everything'

awk 'BEGIN {
  srand(1)
  print "ncols 4320\nnrows 2160"
  for (y = 0; y < 2160; y++) {
    if (y < 101) for (x = 0; x < 4320; x++) rows[y] = rows[y] " " 1 + int(rand() * 16)
    print rows[y % 101]
  }
}' > cover.asc

check 'land cover' <<END
grid 4320x2160
nodes ann bob cy
field h from cover.asc
ann: add h 0,0 4320x2160 1
bob: set h 0,0 4320x2160 5
bob: send ann
ann: pick h 0,0 4320x2160 1
END
