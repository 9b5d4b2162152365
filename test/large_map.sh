#!/bin/sh
set -eu
# Runs the built program, $PROGRAM, from file to file on a map of the Earth at 5 arc minutes.

# Neighboring cells all differ, and a few are holes. Two nodes adjust and a third replaces, 1,000
# times in all. Disputes are picked in the west and settled in the east, and awk works out every
# 40th row by itself, a cell at a time.
awk 'function below(n) { return int(rand() * n) % n }
function first(x, y) { return (7 * x + 13 * y) % 101 }
BEGIN {
  srand(1)
  split("ann bob cy", names)
  print "grid 4320x2160\nnodes ann bob cy\nfield height from in.asc"
  for (i = 0; i < 1000; i++) {
    width[i] = 1 + below(200); left[i] = below(4320 - width[i])
    height[i] = 1 + below(200); top[i] = below(2160 - height[i])
    number[i] = i % 3 == 2 ? below(101) : below(21) - 10
    printf "%s: %s height %d,%d %dx%d %d\n", names[i % 3 + 1], i % 3 == 2 ? "set" : "add",
      left[i], top[i], width[i], height[i], number[i]
  }

  print "faults loss=30 repeat=20 delay=3 crash=5\nrun 10\nsync"
  print "ann: pick height 0,0 2160x2160 1\nbob: settle height 2160,0 2160x2160 777\nsync"
  print "cy: write height out.asc"

  print "ncols 4320\nnrows 2160\nNODATA_value 0" > "in.asc"
  for (y = 0; y < 2160; y++) {
    if (y < 101) for (x = 0; x < 4320; x++) rows[y] = rows[y] " " first(x, y)
    print rows[y % 101] > "in.asc"
    if (y % 40 != 0) continue

    split("", added); split("", replacement)
    for (i = 0; i < 1000; i++) {
      if (y < top[i] || y >= top[i] + height[i]) continue
      for (x = left[i]; x < left[i] + width[i]; x++) {
        if (i % 3 == 2) replacement[x] = number[i]; else added[x] += number[i]
      }
    }

    for (x = 0; x < 4320; x++) {
      value = first(x, y)
      if ((x in added) && value != 0) value += added[x]
      if ((x in replacement) && !(x in added)) value = replacement[x]
      if ((x in replacement) && value != replacement[x] && x >= 2160) value = 777
      printf "%d%s", value, (x < 4319 ? " " : "\n") > "expected_rows"
    }
  }
}' > job.txt

"$PROGRAM" run job.txt > printed
grep -qx 'height at cy: wrote out.asc' printed
grep -q 777 expected_rows
awk 'NR > 3 && (NR - 4) % 40 == 0' out.asc | cmp expected_rows -

# The map reads back as it was written. With a copy of it for each node, this would need 75 GB.
"$PROGRAM" run - > again.asc <<END
grid 4320x2160
nodes $(seq -s ' ' 1000)
field height from out.asc
1000: write height -
END
cmp out.asc again.asc
