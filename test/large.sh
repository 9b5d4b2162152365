#!/bin/sh
set -eu
# Runs the built program, $PROGRAM, at full size.

# On a map of the Earth at 30 arc seconds, two nodes adjust and a third replaces, 15,000 times in
# all, before any of them hears from another. awk works out some cells by itself, one at a time.
awk 'function below(n) { return int(rand() * n) % n }
BEGIN {
  srand(1)
  split("ann bob cy", names)
  print "grid 43200x21600\nnodes ann bob cy\nfield height 100"
  for (i = 0; i < 15000; i++) {
    width[i] = 1 + below(600); left[i] = below(43200 - width[i])
    height[i] = 1 + below(600); top[i] = below(21600 - height[i])
    number[i] = below(200) - 50
    printf "%s: %s height %d,%d %dx%d %d\n", names[i % 3 + 1], i % 3 == 2 ? "set" : "add",
      left[i], top[i], width[i], height[i], number[i]
  }

  print "faults loss=30 repeat=20 delay=3 crash=5\nrun 10\nsync"
  for (sample = 0; sample < 300; sample++) {
    x = below(43200); y = below(21600)
    sum = 100; is_adjusted = 0; is_replaced = 0
    for (i = 0; i < 15000; i++) {
      if (x < left[i] || x >= left[i] + width[i] || y < top[i] || y >= top[i] + height[i]) continue
      if (i % 3 == 2) { is_replaced = 1; replacement = number[i] }
      else { is_adjusted = 1; sum += number[i] }
    }

    printf "%s: show height %d,%d 1x1\n", names[sample % 3 + 1], x, y
    if (is_replaced && is_adjusted && sum != replacement) {
      printf "  %d*\n  disputed %d,%d 1x1: %d or %d\n", sum, x, y, sum, replacement > "expected"
    } else {
      printf "  %d\n", (is_replaced ? replacement : sum) > "expected"
    }
  }
}' > earth.txt

"$PROGRAM" run earth.txt > out
grep -q disputed expected
grep '^  ' out | diff expected -

# Slips that are undone change none of that. A small one follows every third edit, and the last
# flattens the whole map, and is undone only after ann has heard all that the others did.
awk '/^faults/ { print "ann: set height 0,0 43200x21600 0\nbob: send ann\ncy: send ann\nann: undo" }
{ print }
/^cy: set/ { print "bob: set height", $4, $5, "0\nbob: undo" }' earth.txt > slips.txt

"$PROGRAM" run slips.txt > out
grep '^  ' out | diff expected -

# The largest grid, with the largest numbers.
max=9223372036854775807
"$PROGRAM" run - > out <<END
grid ${max}x$max
nodes ann bob
field height $max
ann: add height 0,0 ${max}x$max $max
bob: set height 0,0 ${max}x$max -$max
ann: send bob
bob: show height
END

cells=85070591730234615847396907784232501249
diff - out <<END
height at bob, 0,0 ${max}x$max: $cells of $cells cells disputed
  disputed 0,0 ${max}x$max: 18446744073709551614 or -$max
END
