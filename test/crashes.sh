#!/bin/sh
set -eu
# Runs the built program, $PROGRAM, with crashes after large edits. It should give the same pieces as
# a run with no crashes, in about the same time. The limit leaves room for a busy machine.

# Reads the script's edits from standard input.
check() {
  echo "$1"
  { cat; printf 'faults crash=5\nrun 1000\nsync\ncy: pieces h\n'; } > crashes.txt
  grep -v crash crashes.txt > calm.txt

  start=$(date +%s)
  "$PROGRAM" run calm.txt > calm
  timeout $((3 * ($(date +%s) - start) + 10)) "$PROGRAM" run crashes.txt > out
  tail -1 out | grep -q ' [0-9][0-9][0-9] crashes: the nodes are in step$'
  sed '$d' calm > expected
  sed '$d' out | cmp expected -
}

earth() {
  awk 'BEGIN {
    print "grid 43200x21600\nnodes ann bob cy\nfield h 100"
    for (i = 0; i < 10010; i++) print "ann: set h " i * 7919 % 42000 "," i * i % 20999, "250x250 1"
  }'
}

{ earth; yes 'ann: add h 0,0 43200x21600 1' | head -60; } | check 'adjustments of everything'

# Here each of ann's crashes loses news that she hadn't saved.
{
  earth
  yes 'ann: settle h 0,0 43200x21600 1' | head -50
  echo 'sync'
  for x in $(seq 60); do
    printf 'bob: add h %d,0 1x1 1\nbob: send ann\nann: crash\nann: restart\n' "$x"
  done
} | check 'news that is lost'

awk 'BEGIN {
  srand(1)
  print "ncols 4320\nnrows 2160"
  for (y = 0; y < 2160; y++) {
    if (y < 101) for (x = 0; x < 4320; x++) rows[y] = rows[y] " " 1 + int(rand() * 16)
    print rows[y % 101]
  }
}' > cover.asc

check 'land cover' <<END
grid 4320x2160
nodes ann bob cy
field h from cover.asc
ann: add h 0,0 4320x2160 1
bob: set h 0,0 4320x2160 5
bob: send ann
ann: pick h 0,0 4320x2160 1
END
