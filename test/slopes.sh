#!/bin/sh
set -eu
# Runs the built program, $PROGRAM, on shapes that are drawn a column at a time. Whatever the shape
# and the order, each line should take a second or two. The limit leaves room for a slow machine.

# Takes awk's expressions for the top and the height of column x.
check() {
  echo "columns from $1, of height $2"
  awk "BEGIN {
    srand(1)
    for (x = 0; x < 10800; x++) printf \"ann: set h %d,%d 1x%d 0\n\", x, $1, $2
  }" > forward
  tac forward > backward
  awk '{ print NR * 7919 % 10800, $0 }' forward | sort -n | cut -d ' ' -f 2- > scattered

  for order in forward backward scattered; do
    timeout 60 "$PROGRAM" run - > "$order.out" <<END
grid 10800x5400
nodes ann
field h 100
$(cat $order)
ann: show h
ann: set h 0,0 10800x5400 1
ann: pieces h
END
    cmp forward.out "$order.out"
  done

  grep -qx 'h at ann, 0,0 10800x5400: 1 piece' forward.out
  drawn=$(awk -F '[ x]' '{ cells += $6 } END { print cells }' forward)
  shown=$(awk -F '[ x:]+' '$5 == "0" { cells += $3 * $4 } END { print cells }' forward.out)
  test "$drawn" = "$shown"
}

check 0 '5400 - int(x / 2)'
check 0 '1 + int(x / 2)'
check 'int(x / 2)' '5400 - int(x / 2)'
check 'int(x / 4)' 2700
check 0 '(x < 5400 ? 5400 - x : x - 5399)'
check 'rand() * 2700' '1 + rand() * 2699'
